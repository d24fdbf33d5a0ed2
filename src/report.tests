import random
import ./checks { check_missing_cables, report_on }
import ./helpers { advice_on }
import ./slips { truck_with_pictures }

const dump_text = """
  route RTR.out from one
  source SRC
  router RTR
  server VT
  sound SRC.one:1 camera cam1 mono
  sound SRC.one:2 crowd crowd mono
  sound SRC.two:1 camera cam2 mono
  sound SRC.two:3 other tone mono
  picture SRC.one cam1
  picture SRC.two cam2
  cable SRC.one to RTR.one
  cable SRC.two to RTR.two
  cable RTR.out to VT.a
  cable SRC.one to VT.direct
  """

test "a shared setting is named, with the channels that depend on it" {
  expect advice_on(dump_text, "VT,a,1,cam2,,0,0\nVT,a,2,crowd,,0,0") == """
    NO SAFE FIX FOUND
    route RTR.out (dump line 1) is shared with other channels
        VT.a:1  WRONG SOUND: cam1 at 0 ms; promised cam2 at 0 ms
            fixing it there could spoil VT.a:2

    Checked 2 channels: 1 wrong, of which the suggested changes fix 0.

    """
}

test "a channel that a change affects but doesn't fix says what it will record" {
  expect advice_on(dump_text, "VT,a,1,cam2,,0,0\nVT,a,3,welsh,,0,0") == """
    SUGGESTED CHANGES
    1. route RTR.out (dump line 1)
        now:     route RTR.out from one
        make it: route RTR.out from two
        VT.a:1  WRONG SOUND: cam1 at 0 ms; promised cam2 at 0 ms
        VT.a:3  SILENCE: no sound; promised welsh at 0 ms
            after the changes, WRONG SOUND: tone at 0 ms; promised welsh at 0 ms

    NO SAFE FIX FOUND
    No source in the dump has welsh
        VT.a:3  SILENCE: no sound; promised welsh at 0 ms
            after the changes, WRONG SOUND: tone at 0 ms; promised welsh at 0 ms

    Checked 2 channels: 2 wrong, of which the suggested changes fix 1.

    """
}

test "a picture isn't fixed by taking the right sound from a row that it leaves not timed" {
  expect advice_on(dump_text, "VT,a,2,crowd,,picture,0\nVT,a,picture,cam2,,,") == """
    NO SAFE FIX FOUND
    route RTR.out (dump line 1) is shared with other channels
        VT.a:2  NOT TIMED: crowd at 0 ms; promised crowd with the picture
        VT.a:picture  WRONG PICTURE: cam1 at 0 ms; promised cam2
            fixing it there could spoil VT.a:2

    Checked 2 channels: 2 wrong, of which the suggested changes fix 0.

    """
}

test "a channel that no setting can fix says why" {
  (row, heading) = each(
    ("EVS,a,1,cam1,,0,0", "The dump has no server named EVS"),
    ("VT,b,1,cam1,,0,0", "VT.b has no cable"),
    ("VT,b,1,welsh,,0,0", "No source in the dump has welsh"),
    ("VT,b,1,silence,,,", "The dump has no input named VT.b"),
    ("VT,direct,1,cam1,,40,0", "No delay setting on the path can make up the difference"),
    ("VT,direct,1,silence,,,", "No setting is on the path"),
    ("VT,a,1,crowd,,0,0", "No free routes or shuffles were found to bring crowd here"),
  )
  expect advice_on(dump_text, row).starts_with("NO SAFE FIX FOUND\n{heading}\n")
}

test "a change can't be typed if its line would be read as another, or not at all" {
  dump = dump.read("""
    router A
    router B
    shuffler SH
    route A.out from in
    route B.out from in
    shuffle SH.out:1 from in:2 delay 7
    """)

  [a, b, shuffle] = dump.settings.map((setting, choice) => Change { setting, choice })
    else panic("the dump has three settings")
  expect can_be_typed(dump, [a, b, shuffle, Change { ..shuffle, choice: :off }])
  expect not can_be_typed(dump, [b, Change { ..a, choice: each(b.choice, shuffle.choice) }])
  expect not can_be_typed(dump, [Change { ..shuffle, choice: a.choice }])
}

test "whichever cable is out, the rows that it cuts off are put down to it" {
  var rng = random.new(1)
  intended = truck_with_pictures(edit rng, 2)
  wishes = each(
    slips.sheet_of(edit rng, intended, 2, [1, 2, 3, 4, 5]),
    slips.timed_sheet(edit rng, intended, 2, [1, 2, 3, 4, 5]),
  )
  for input in intended.cables.keys() {
    var truck = copy intended
    _ = truck.cables.swap_remove(input)
    check_missing_cables(truck, wishes, report_on(truck, wishes))
  }
}
