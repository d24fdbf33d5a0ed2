import ./helpers { read_files }
import ./wording

// The router feeds input a of the server directly, and input b through two shufflers in a row.
const dump_text = """
  source SRC
  router RTR
  shuffler UP
  shuffler DOWN
  server VT
  sound SRC.one:1 camera cam1 left
  sound SRC.one:2 camera cam1 right
  sound SRC.one:3 crowd crowd mono
  sound SRC.two:1 camera cam2 left
  sound SRC.two:2 camera cam2 right
  sound SRC.two:3 crowd crowd mono
  sound SRC.booth:1 commentary english mono
  picture SRC.one cam1
  picture SRC.two cam2
  cable SRC.one to RTR.one
  cable SRC.two to RTR.two
  cable SRC.booth to RTR.booth
  cable RTR.a to VT.a
  cable RTR.up to UP.in
  cable UP.out to DOWN.in
  cable DOWN.b to VT.b
  cable DOWN.c to VT.c
  """

// Returns the changed lines, and then the conflicts. Lines and rows are separated by "; ".
fn suggested(settings: Str, rows: Str, work_allowed: Int = usual_work) -> List<Text> {
  (dump, requests) =
    read_files("{dump_text}\n{settings.replace("; ", "\n")}", rows.replace("; ", "\n"))
  plan = make(dump, requests, work_allowed: work_allowed)
  changed = plan.settings.filter((setting, choice) => dump.settings.get(setting) != choice)
  changed.map((setting, choice) => wording.setting_line(dump.wiring, setting, choice))
    + plan.conflicts.map((row, conflict) => {
      "row {row}: {wording.setting_name(dump.wiring, conflict.setting)} spoils {conflict.spoiled}"
    })
}

test "a route that a correct channel uses is changed, if that channel stays correct" {
  expect suggested("route RTR.a from two", "VT,a,1,cam1,left,0,0; VT,a,3,crowd,,0,0")
    == ["route RTR.a from one"]
}

test "a route isn't changed at the cost of a correct channel" {
  expect suggested("route RTR.a from two", "VT,a,1,english,,0,0; VT,a,3,crowd,,0,0")
    == ["row 0: route RTR.a spoils [1]"]
}

test "of two rows that want one route set differently, the first gets it" {
  expect suggested("", "VT,a,1,cam1,left,0,0; VT,a,2,cam2,right,0,0")
    == ["route RTR.a from one", "row 1: route RTR.a spoils [0]"]
}

test "a row that comes first keeps its route against more rows that come after it" {
  expect suggested("", "VT,a,1,english,,0,0; VT,a,2,cam2,right,0,0; VT,a,3,crowd,,0,0")[0]
    == "route RTR.a from booth"
}

test "a row that comes first gets a route, though its repair takes more changes" {
  settings = "shuffle UP.out:1 from in:1; shuffle DOWN.b:1 from in:1; shuffle DOWN.c:1 off"
  expect suggested(settings, "VT,c,1,english,,0,0; VT,b,1,cam1,left,0,0").sorted()
    == ["route RTR.up from booth", "row 1: route RTR.up spoils [0]", "shuffle DOWN.c:1 from in:1"]
}

const upstream = "route RTR.up from one; shuffle UP.out:1 from in:2; shuffle UP.out:2 from in:1"
const both_servers = "{upstream}; shuffle DOWN.b:1 from in:1; shuffle DOWN.c:1 from in:1"

test "the setting that explains the most channels is blamed" {
  expect suggested(both_servers, "VT,b,1,cam1,left,0,0; VT,c,1,cam1,left,0,0")
    == ["shuffle UP.out:1 from in:1"]
}

test "a setting isn't nearer to the server for being near to a correct channel's" {
  cables = "cable SRC.one to UP.one; cable RTR.up to VT.d"
  settings = "route RTR.up from two; shuffle UP.out:1 from in:1; shuffle DOWN.b:1 from in:1"
  expect suggested("{cables}; {settings}", "VT,b,1,cam1,left,0,0; VT,d,3,crowd,,0,0")
    == ["shuffle UP.out:1 from one:1"]
}

test "a shared setting is left alone, and the channel is fixed further down" {
  expect suggested(both_servers, "VT,b,1,cam1,left,0,0; VT,c,1,cam1,right,0,0")
    == ["shuffle DOWN.b:1 from in:2"]
}

test "a channel that should be silent is switched off, unless its route is wrong anyway" {
  expect suggested(both_servers, "VT,b,1,silence,,,") == ["shuffle DOWN.b:1 off"]
  expect suggested("route RTR.a from one", "VT,a,2,silence,,,; VT,a,1,english,,0,0")
    == ["route RTR.a from booth"]
}

test "a loop is broken" {
  expect suggested("cable RTR.a to RTR.back; route RTR.a from back", "VT,a,3,crowd,,0,0")
    == ["route RTR.a from one"]
}

// Both servers get cam1's left side, through these delays.
fn delayed(up: Int, down: Int) -> Text {
  "route RTR.up from one; shuffle UP.out:1 from in:1 delay {up}; "
    + "shuffle DOWN.b:1 from in:1 delay {down}; shuffle DOWN.c:1 from in:1"
}

test "a delay is set to exactly what was promised" {
  expect suggested(delayed(0, 0), "VT,b,1,cam1,left,40,5")
    == ["shuffle DOWN.b:1 from in:1 delay 40"]
  expect suggested(delayed(60, 10), "VT,b,1,cam1,left,40,5")
    == ["shuffle UP.out:1 from in:1 delay 30"]
}

test "a delay doesn't settle for the edge of the tolerance just to be nearer to the server" {
  expect suggested(delayed(42, 10), "VT,b,1,cam1,left,40,5")
    == ["shuffle UP.out:1 from in:1 delay 30"]
}

test "a route is blamed before a delay behind it, whichever of its inputs is listed first" {
  (early, late) = ("cable UP.out to RTR.early", "cable SRC.one to RTR.late delay 5")
  cables = each("{early}; {late}", "{late}; {early}")
  settings = "route RTR.up from one; shuffle UP.out:1 from in:1; route RTR.a from early"
  expect suggested("{cables}; {settings}", "VT,a,1,cam1,left,5,0") == ["route RTR.a from late"]
}

test "a delay that one shuffle can't lose is taken from several" {
  expect suggested(delayed(20, 20), "VT,b,1,cam1,left,5,0")
    == ["shuffle UP.out:1 from in:1 delay 5", "shuffle DOWN.b:1 from in:1"]
}

test "a shared delay moves only as far as a correct channel allows" {
  expect suggested(delayed(50, 0), "VT,b,1,cam1,left,40,5; VT,c,1,cam1,left,50,5")
    == ["shuffle UP.out:1 from in:1 delay 45"]
  expect suggested(delayed(50, 0), "VT,b,1,cam1,left,40,5; VT,c,1,cam1,left,50,4")
    == ["row 0: shuffle UP.out:1 spoils [1]"]
}

test "a new selection comes with the delay that it needs" {
  expect suggested(delayed(0, 7), "VT,b,1,cam2,left,40,0")
    == ["route RTR.up from two", "shuffle DOWN.b:1 from in:1 delay 40"]
}

test "the largest delay can be suggested" {
  most = Int.max_value()
  expect suggested(delayed(most, most), "VT,b,1,cam1,left,{most},0")
    == ["shuffle DOWN.b:1 from in:1"]
  expect suggested(delayed(0, 0), "VT,b,1,cam1,left,{most},1")
    == ["shuffle DOWN.b:1 from in:1 delay {most}"]
}

test "several faults on one path are all found" {
  expect suggested(
    "route RTR.up from two; shuffle UP.out:1 from in:2; shuffle DOWN.b:1 off",
    "VT,b,1,cam1,left,40,0",
  ).sorted()
    == [
      "route RTR.up from one",
      "shuffle DOWN.b:1 from in:1 delay 40",
      "shuffle UP.out:1 from in:1",
    ]
}

test "a wrong route is found behind a swapped pair, though a correct channel uses it" {
  expect suggested(
    "route RTR.up from two; shuffle UP.out:1 from in:2; shuffle UP.out:3 from in:3; "
      + "shuffle DOWN.b:1 from in:1; shuffle DOWN.b:3 from in:3",
    "VT,b,1,cam1,left,0,0; VT,b,3,crowd,,0,0",
  ) == ["route RTR.up from one", "shuffle UP.out:1 from in:1"]
}

test "a detour takes a spare channel, and not one that's in use or that the dump doesn't list" {
  settings = "route RTR.up from one; shuffle UP.out:1 from in:1; "
    + "shuffle DOWN.b:1 from in:1; shuffle DOWN.c:1 from in:1"
  rows = "VT,b,1,crowd,,0,0; VT,c,1,cam1,left,0,0"
  expect suggested(settings, rows) == ["row 0: shuffle UP.out:1 spoils [1]"]
  expect suggested("{settings}; shuffle UP.out:7 off", rows)
    == ["shuffle DOWN.b:1 from in:7", "shuffle UP.out:7 from in:3"]
}

test "the right sound is suggested even if nothing can bring it into step" {
  expect suggested("route RTR.a from booth", "VT,a,1,cam1,left,40,0") == ["route RTR.a from one"]
}

test "a wrong channel isn't left worse for the sake of another" {
  expect suggested("route RTR.a from one", "VT,a,1,english,,0,0; VT,a,2,cam1,right,40,0")
    == ["row 0: route RTR.a spoils [1]"]
}

test "a repair doesn't borrow the shuffler that another wrong channel needs" {
  spare = "shuffler OWN; cable RTR.own to OWN.in; cable OWN.out to VT.d; cable DOWN.b to RTR.down"
  settings = "route RTR.own from booth; shuffle OWN.out:1 from in:1; route RTR.up from two; "
    + "shuffle UP.out:1 from in:2; shuffle DOWN.b:1 from in:1"
  expect suggested("{spare}; {settings}", "VT,d,1,cam2,right,40,0; VT,b,1,cam1,left,0,0").sorted()
    == [
      "route RTR.own from two",
      "route RTR.up from one",
      "shuffle OWN.out:1 from in:2 delay 40",
      "shuffle UP.out:1 from in:1",
    ]
}

test "a picture gets a route before a sound on an earlier row" {
  expect suggested("", "VT,a,1,cam1,left,0,0; VT,a,picture,cam2,,,")
    == ["route RTR.a from two", "row 0: route RTR.a spoils [1]"]
}

test "a picture isn't fixed at the cost of a sound that's correct, or only late" {
  expect suggested("route RTR.a from one", "VT,a,picture,cam2,,,; VT,a,1,cam1,left,{each(0, 9)},0")
    == ["row 0: route RTR.a spoils [1]"]
}

test "a picture's detour goes through a pass, and never through a shuffle" {
  settings = "source FAR; router HUB; picture FAR.out far; cable FAR.out to HUB.far; "
    + "cable HUB.out to UP.hub; cable UP.hub-out to RTR.hub; shuffle UP.hub-out:1 off"
  expect suggested(settings, "VT,a,picture,far,,,") == []
  expect suggested("{settings}; pass UP.hub-out from hub", "VT,a,picture,far,,,").sorted()
    == ["route HUB.out from far", "route RTR.a from hub"]
}

// Input b gets the router's picture through both shufflers, with these delays.
fn passed(up: Int, down: Int) -> Text {
  "pass UP.out from in delay {up}; pass DOWN.b from in delay {down}"
}

test "a picture that's later than the largest delay is met by several shuffles" {
  most = Int.max_value()
  rows = "VT,b,picture,cam1,,,; VT,b,1,cam1,left,picture,0"
  expect suggested("{delayed(0, 0)}; {passed(most, 7)}", rows)
    == ["shuffle UP.out:1 from in:1 delay 7", "shuffle DOWN.b:1 from in:1 delay {most}"]
}

test "the right sound is suggested, with its delay left alone, though its picture can't be fixed" {
  expect suggested(
    "{both_servers.replace("DOWN.b:1 from in:1", "DOWN.b:1 from in:1 delay 9")}; {passed(40, 0)}",
    "VT,b,picture,cam9,,,; VT,b,1,cam1,left,picture,0",
  ) == ["shuffle DOWN.b:1 from in:2 delay 9"]
}

// The router gives DOWN its picture, and can take it 40 ms late. Commentary gets there in 30.
const own_picture = "cable SRC.one to RTR.late delay 40; cable RTR.down to DOWN.picture; "
  + "pass DOWN.b from picture; cable SRC.booth to DOWN.booth delay 30; shuffle DOWN.b:1 from booth:1"

test "a picture is sent a slower way to meet a sound that can't be made earlier" {
  settings = "{own_picture}; route RTR.down from one"
  rows = "VT,b,picture,cam1,,,; VT,b,1,english,,picture"
  expect suggested(settings, "{rows},10") == ["route RTR.down from late"]
  expect suggested(settings, "{rows},0").sorted()
    == ["route RTR.down from late", "shuffle DOWN.b:1 from booth:1 delay 10"]
}

test "a picture isn't sent a slower way if that puts a correct sound out of step" {
  expect suggested(
    "{own_picture}; route RTR.down from one; "
      + "cable SRC.two to DOWN.two; shuffle DOWN.b:3 from two:1",
    "VT,b,picture,cam1,,,; VT,b,1,english,,picture,10; VT,b,3,cam2,left,picture,0",
  ) == ["row 1: route RTR.down spoils [2]"]
}

// The router can send the server a camera directly, or through UP, which has the commentary.
const embedder = "cable UP.back to RTR.back; pass UP.back from in; cable SRC.booth to UP.booth; "
  + "shuffle UP.back:1 from booth:1"

test "a picture only takes more changes to pass a shuffler if that fixes a sound" {
  expect suggested(embedder, "VT,a,picture,cam2,,,; VT,a,1,english,,picture,0").sorted()
    == ["route RTR.a from back", "route RTR.up from two"]
  expect suggested(embedder, "VT,a,picture,cam2,,,; VT,a,1,welsh,,picture,0")
    == ["route RTR.a from two"]
}

test "a picture that takes two changes gets a route before a sound that takes one" {
  far = "source FAR; router HUB; picture FAR.out far; cable FAR.out to HUB.far; cable HUB.out to RTR.hub"
  work_allowed = each(0, usual_work)
  expect suggested(far, "VT,a,1,english,,0,0; VT,a,picture,far,,,", work_allowed).sorted()
    == ["route HUB.out from far", "route RTR.a from hub", "row 0: route RTR.a spoils [1]"]
}
