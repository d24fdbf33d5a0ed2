import ./helpers { read_job }

const equipment = """
  route RTR.out from one
  source SRC
  router RTR
  server VT
  sound SRC.one:1 camera cam1 mono
  sound SRC.one:2 crowd crowd mono
  sound SRC.two:1 camera cam2 mono
  sound SRC.two:3 other tone mono
  cable SRC.one to RTR.one
  cable SRC.two to RTR.two
  cable RTR.out to VT.a
  cable SRC.one to VT.direct
  """

// Returns what follows the paths.
fn advice(rows: Str) -> Text {
  (job, requests) = read_job(equipment, rows)
  text = write(job, requests, plan.make(job, requests)).text
  text.cut_text("\n\n").1 else panic("a blank line ends the paths")
}

test "a shared setting is named, with the channels that depend on it" {
  expect advice("VT,a,1,cam2,,0,0\nVT,a,2,crowd,,0,0") == """
    NO SAFE FIX FOUND
    route RTR.out (dump line 1) is shared with other channels
        VT.a:1  WRONG SOUND: cam1 at 0 ms; promised cam2 at 0 ms
            fixing it there could spoil VT.a:2

    Checked 2 channels: 1 wrong, of which the suggested changes fix 0.

    """
}

test "a channel that a change affects but doesn't fix says what it will record" {
  expect advice("VT,a,1,cam2,,0,0\nVT,a,3,welsh,,0,0") == """
    SUGGESTED CHANGES
    1. route RTR.out (dump line 1)
        now:     route RTR.out from one
        make it: route RTR.out from two
        VT.a:1  WRONG SOUND: cam1 at 0 ms; promised cam2 at 0 ms
        VT.a:3  SILENCE: no sound; promised welsh at 0 ms
            after the changes, WRONG SOUND: tone at 0 ms; promised welsh at 0 ms

    NO SAFE FIX FOUND
    No source in the dump has welsh
        VT.a:3  SILENCE: no sound; promised welsh at 0 ms
            after the changes, WRONG SOUND: tone at 0 ms; promised welsh at 0 ms

    Checked 2 channels: 2 wrong, of which the suggested changes fix 1.

    """
}

test "a channel that no setting can fix says why" {
  (row, heading) = each(
    ("EVS,a,1,cam1,,0,0", "The dump has no server named EVS"),
    ("VT,b,1,cam1,,0,0", "VT.b has no cable"),
    ("VT,direct,1,cam1,,40,0", "No delay setting on the path can make up the difference"),
    ("VT,direct,1,silence,,,", "No setting is on the path"),
    ("VT,a,1,crowd,,0,0", "No free routes or shuffles were found to bring crowd here"),
  )
  expect advice(row).starts_with("NO SAFE FIX FOUND\n{heading}\n")
}
