import ./advice { Advice }
import ./helpers { advice_on, read_job }
import ./report

// Both servers take the router's output, and VT2 takes it through a shuffler, which also has the
// desk.
const equipment = """
  route RTR.out from one
  source SRC
  router RTR
  shuffler SH
  server VT1
  server VT2
  picture SRC.one cam1
  picture SRC.two cam2
  sound SRC.one:1 crowd crowd mono
  sound SRC.two:1 commentary english mono
  sound SRC.desk:1 crowd crowd mono
  cable SRC.one to RTR.one
  cable SRC.two to RTR.two
  cable SRC.desk to SH.desk
  cable RTR.out to VT1.a
  cable RTR.out to SH.in
  cable SH.out to VT2.a
  shuffle SH.out:1 from in:1
  """

const picture_held_back = """
  NO SAFE FIX FOUND
  route RTR.out (dump line 1) is shared with other channels
      VT1.a:picture  WRONG PICTURE: cam1 at 0 ms; promised cam2
          fixing it there could spoil VT2.a:1

  Checked 1 channel on VT1: 1 wrong, of which the suggested changes fix 0.

  """

test "another server's correct row is protected, and named" {
  expect advice_on(equipment, "VT2,a,1,crowd,,0,0\nVT1,a,picture,cam2,,,", "VT1")
    == picture_held_back
}

test "a picture isn't fixed if only another server's change would give a row its sound back" {
  rows = "VT2,a,1,crowd,,40,0\nVT1,a,picture,cam2,,,"
  expect advice_on(equipment, rows, none)
    .ends_with("2 wrong, of which the suggested changes fix 2.\n")
  expect advice_on(equipment, rows, "VT1") == picture_held_back
}

test "a change that does nothing for a server isn't suggested, though it's on a wrong row's path" {
  rows = "VT2,a,1,welsh,,0,0\nVT1,a,picture,cam2,,,"
  expect advice_on(equipment, rows, none).contains("after the changes, UNWANTED COMMENTARY")
  expect advice_on(equipment, rows, "VT2") == """
    NO SAFE FIX FOUND
    No source in the dump has welsh
        VT2.a:1  WRONG SOUND: crowd at 0 ms; promised welsh at 0 ms

    Checked 1 channel on VT2: 1 wrong, of which the suggested changes fix 0.

    """
}

test "a server's own row keeps its sound by a second change, though it stays out of step" {
  (job, requests) = read_job(
    equipment.replace("SH.out to VT2.a", "SH.out to VT1.b delay 9"),
    "VT1,b,1,crowd,,0,0\nVT1,a,picture,cam2,,,",
  )
  expect Advice(job, requests, "VT1").changes.size == 2
  expect Advice(job, requests, "VT1").changes == Advice(job, requests).changes
}

// VT1 only needs R.out. That leaves VT2.a:2 silent without HUB.feed, which is only on VT1's path by
// way of a shuffle that's changed for VT2.b.
test "a fix is held back if it's only safe with a change that none of the server's rows then pass" {
  (job, requests) = read_job(
    """
      route R.out from old
      source SRC
      router R
      router HUB
      shuffler SH
      server VT1
      server VT2
      sound SRC.old:2 crowd crowd mono
      sound SRC.new:1 camera cam1 mono
      sound SRC.new:2 crowd crowd mono
      cable SRC.old to R.old delay 9
      cable SRC.new to HUB.new delay 1
      cable SRC.new to SH.slow delay 5
      cable HUB.feed to SH.fast
      cable SH.out to R.mix
      cable SH.out to VT2.b
      cable R.out to VT1.a
      cable R.out to VT2.a
      shuffle SH.out:1 from slow:1
      shuffle SH.out:2 from fast:2 delay 3
      """,
    "VT2,b,1,cam1,,1,0\nVT1,a,1,cam1,,3,2\nVT2,a,2,crowd,,4,0",
  )
  expect Advice(job, requests).problems[1].needs.size == 3
  expect report.write(job, Advice(job, requests, "VT1")).ends_with("""

    NO SAFE FIX FOUND
    route R.out (dump line 1) is shared with other channels
        VT1.a:1  SILENCE: no sound; promised cam1 at 3 +/- 2 ms
            fixing it there could spoil VT2.a:2

    Checked 1 channel on VT1: 1 wrong, of which the suggested changes fix 0.

    """)
}
