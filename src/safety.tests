import ./helpers { read_files }

// The crowd reaches router A's three inputs, two of them late. Router B feeds the server, and can
// take A's output directly or 5 ms late.
const dump_text = """
  source MIC
  router A
  router B
  server VT
  sound MIC.out:1 crowd crowd mono
  picture MIC.out wide
  cable MIC.out to A.direct
  cable MIC.out to A.late delay 5
  cable MIC.out to A.later delay 10
  cable A.out to B.direct
  cable A.out to B.late delay 5
  cable B.out to A.back
  cable B.out to VT.a
  cable MIC.out to B.mic
  """

// Each pair is what A and B select.
fn is_safe(row: Str, before: (Str, Str), after: (Str, Str)) -> Bool {
  (dump, requests) = read_files(routed(before.0, before.1), row)
  (changed, _) = read_files(routed(after.0, after.1), row)
  spoils_nothing(dump, requests, changed.settings)
}

fn routed(a: Str, b: Str) -> Text { "{dump_text}\nroute A.out from {a}\nroute B.out from {b}" }

test "a correct channel may be moved, if it stays within its tolerance" {
  expect is_safe("VT,a,1,crowd,,0,5", ("direct", "direct"), ("late", "direct"))
  expect not is_safe("VT,a,1,crowd,,0,5", ("direct", "direct"), ("later", "direct"))
}

test "two changes that are each safe may not be safe together" {
  expect not is_safe("VT,a,1,crowd,,0,5", ("direct", "direct"), ("late", "late"))
  expect is_safe("VT,a,1,crowd,,0,10", ("direct", "direct"), ("late", "late"))
}

test "two changes that are only safe together aren't safe" {
  expect not is_safe("VT,a,1,crowd,,5,0", ("late", "direct"), ("direct", "late"))
}

test "a loop spoils a channel, even a silent one, and even if it's only there halfway" {
  row = each("VT,a,1,crowd,,0,99", "VT,a,2,silence,,,")
  expect not is_safe(row, ("direct", "direct"), ("back", "mic"))
  expect not is_safe(row, ("direct", "late"), ("back", "late"))
}

test "a channel that's already wrong isn't protected" {
  expect is_safe("VT,a,1,crowd,,77,0", ("direct", "direct"), ("back", "direct"))
}

test "a sound stays with its picture if they're delayed alike, however many changes they pass" {
  rows = "VT,a,picture,wide,,,\nVT,a,1,crowd,,picture,0"
  expect is_safe(rows, ("direct", "direct"), ("later", "late"))
  expect not is_safe(rows, ("direct", "direct"), ("back", "mic"))
}

fn settings_in(text: Str) -> Settings { dump.read(text).settings }

// The picture and the sound each have their own route into a shuffler, and can be 5 ms late.
fn stay_together(tolerance: Int, picture: Str, sound: Str) -> Bool {
  apart = """
    source S
    router R
    shuffler SH
    server VT
    picture S.out wide
    picture S.other close
    sound S.out:1 crowd crowd mono
    cable S.out to R.direct
    cable S.out to R.late delay 5
    cable S.other to R.other
    cable R.picture to SH.picture
    cable R.sound to SH.sound
    cable SH.out to VT.a
    pass SH.out from picture
    shuffle SH.out:1 from sound:1
    """

  (dump, requests) = read_files(
    "{apart}\nroute R.picture from direct\nroute R.sound from direct",
    "VT,a,1,crowd,,picture,{tolerance}\nVT,a,picture,wide,,,",
  )
  changed = settings_in("{apart}\nroute R.picture from {picture}\nroute R.sound from {sound}")
  stays_correct(dump.wiring, dump.settings, changed, requests[0])
}

test "a sound is spoiled by moving its picture, even if another change would move it as well" {
  sound = each("direct", "late")
  expect not stay_together(4, "late", sound) and stay_together(5, "late", sound)
  expect not stay_together(99, "other", sound)
}

test "a route that's passed twice is changed for both passes, or for neither" {
  reentry = """
    source MIC
    router R
    shuffler SH
    server VT
    sound MIC.crowd:2 crowd crowd mono
    cable MIC.crowd to R.crowd
    cable R.out to SH.in
    cable SH.out to R.back
    cable R.out to VT.a
    shuffle SH.out:1 from in:2
    """

  // Channel 1 is silent either way. It would only get the crowd by going back, and then not.
  (dump, requests) = read_files("{reentry}\nroute R.out from back", "VT,a,1,silence,,,")
  expect spoils_nothing(dump, requests, settings_in("{reentry}\nroute R.out from crowd"))
}

// The server is promised the left side at 0 ms. Each of the router's inputs is named for what it
// has.
fn is_no_worse_on(before: Str, after: Str) -> Bool {
  choices = """
    source S
    router R
    server VT
    sound S.left:1 camera cam1 left
    sound S.right:1 camera cam1 right
    sound S.mono:1 camera cam1 mono
    sound S.other:1 camera cam2 left
    cable S.left to R.correct
    cable S.left to R.late delay 5
    cable S.right to R.swapped
    cable S.mono to R.mono
    cable S.other to R.other
    cable S.unused to R.silent
    cable R.out to R.loop
    cable R.out to VT.a
    """

  (dump, requests) = read_files("{choices}\nroute R.out from {before}", "VT,a,1,cam1,left,0,0")
  worsens_nothing(dump, requests, settings_in("{choices}\nroute R.out from {after}"))
}

test "a late channel has to keep its sound, and a swapped one its source" {
  lost = each("mono", "other", "silent", "loop")
  expect not is_no_worse_on(each("correct", "late", "swapped"), lost)
  expect not is_no_worse_on("late", "swapped") and not is_no_worse_on("correct", "late")
  expect is_no_worse_on("swapped", "late") and is_no_worse_on("late", "correct")
  expect is_no_worse_on(lost, each("correct", "late", "swapped", "silent"))
}
