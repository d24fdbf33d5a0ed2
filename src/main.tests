// These tests run the real main on a simulated machine.
import server/scenarios { CommandResult, run_command, start_command, write_file }

const example_sheet: [u8] = embed "../example/sheet.csv"
const example_dump: [u8] = embed "../example/truck.txt"
const example_report: [u8] = embed "../example/report.txt"
const picture_sheet: [u8] = embed "../example/pictures.csv"
const picture_dump: [u8] = embed "../example/pictures.txt"
const picture_report: [u8] = embed "../example/pictures-report.txt"
const cases = embed "../cases/"
const header = "server,input,channel,sound,side,delay_ms\n"

fn with_example(scene: fn()) {
  scenarios.run(main, autostart: false, () => {
    write_file("sheet", example_sheet)
    write_file("dump", example_dump)
    scene()
  })
}

test "the example's report" with scenarios {
  with_example(() => {
    expect run_command("sheet dump")
      == CommandResult { exit_code: 1, stdout: example_report.utf8_lossy() }
  })
}

test "the report on the example with pictures" with scenarios {
  with_example(() => {
    write_file("sheet", picture_sheet)
    write_file("dump", picture_dump)
    expect run_command("sheet dump")
      == CommandResult { exit_code: 1, stdout: picture_report.utf8_lossy() }
  })
}

fn case_file(name: Str) -> Text {
  (_, contents) = cases.first_where(file => file.0 == name) else panic("the case has this file")
  contents.utf8_lossy()
}

fn expect_result(case: Str, expected: CommandResult, arguments: Str = "sheet dump") {
  scenarios.run(main, autostart: false, () => {
    write_file("sheet", case_file("{case}.csv"))
    write_file("dump", case_file("{case}.dump"))
    expect run_command(arguments) == expected
  })
}

fn expect_report(case: Str, exit_code: u8 = 1, arguments: Str = "sheet dump") {
  expect_result(case, CommandResult { exit_code, stdout: case_file("{case}.report") }, arguments)
}

test "a swapped crowd pair is put right at its source, despite another slip" with scenarios {
  expect_report(each("bed-and-commentary", "bed-and-silence"))
}

test "a swapped crowd pair is left alone if a correct channel swaps it back" with scenarios {
  expect_report("bed-swapped-back")
}

test "crossed server routes are put back, and not crossed again upstream" with scenarios {
  expect_report(each("two-crossed-routes", "three-crossed-routes"))
}

test "a bypassed shuffler is put back, though its pair is swapped" with scenarios {
  expect_report("bypass")
}

test "a silent channel isn't mended with the shuffler that another camera needs" with scenarios {
  expect_report(each("wrong-camera-and-silence", "bypass-and-silence"))
}

test "a shuffler that's fed from another is put back, though its pair is swapped" with scenarios {
  expect_report("chained-shufflers")
}

test "a wrong route is found behind a shuffle that's off, though the crowd uses it" with scenarios {
  expect_report("embedded-crowd")
}

test "crossed servers and crossed cameras are put back, and commentary isn't moved" with scenarios {
  expect_report(each("two-crossings", "two-crossings-elsewhere"))
}

test "two wrong routes are put back on either side of a tie line" with scenarios {
  expect_report("tie-lines")
}

const camera_pairs: List<(Int, Int)> = [(0, 1), (0, 2), (0, 3), (1, 2), (1, 3), (2, 3)]

fn partner(camera: Int, crossed: (Int, Int)) -> Int {
  if camera == crossed.0 { crossed.1 } else if camera == crossed.1 { crossed.0 } else { camera }
}

test "no two crossings on that truck take more than four changes" with scenarios {
  (servers, cameras) = (each(camera_pairs), each(camera_pairs))
  if servers == cameras { return }  // These cancel out, so undoing them would spoil the cameras.
  var lines = case_file("two-crossings.dump").lines().map(line => "{line}")
  for n in 0..4 {
    for edit line in lines {
      if line.starts_with("route R.s{n} ") { line = "route R.s{n} from e{partner(n, servers)}" }
      if line.starts_with("route R.e{n}v ") { line = "route R.e{n}v from c{partner(n, cameras)}" }
    }
  }

  scenarios.run(main, autostart: false, () => {
    write_file("sheet", case_file("two-crossings.csv"))
    write_file("dump", lines.join("\n"))
    printed = run_command("sheet dump").stdout
    expect 0 < printed.count("make it:") <= 4 and not printed.contains("NO SAFE FIX FOUND")
  })
}

test "stray commentary is switched off nearest to the server, though it's delayed there"
    with scenarios {
  expect_report("delayed-commentary")
}

test "silence isn't correct on an input that the dump never names" with scenarios {
  expect_report(each("misspelled-input", "inputs-without-cables"))
}

test "silence is correct on a spare input" with scenarios {
  expect_report("spare-input", exit_code: 0)
}

test "an input that has a cable can't be spare" with scenarios {
  expect_result("spare-with-cable", refusal("dump:6: VT1.a already has a cable"))
}

test "a # inside a word doesn't hide the cable's delay" with scenarios {
  expect_result(
    "hash-in-a-word",
    refusal("dump:6: 'VT1.b#1' has a '#' in it; a comment needs a space before its '#'"),
  )
}

test "a missing cable is named, and not a route that's right" with scenarios {
  expect_report(each("missing-cable", "missing-cable-bypassed"))
}

test "a loop is broken at its route, for a silent channel too" with scenarios {
  expect_report("loop")
}

test "a route that the dump doesn't list is off, and can be suggested" with scenarios {
  expect_report("unlisted-route")
}

test "channels with no setting on their paths each say why they can't be fixed" with scenarios {
  expect_report("no-settings-on-paths")
}

test "a shared delay settles for the edge of its tolerance" with scenarios {
  expect_report("edge-of-tolerance")
}

test "a row that's correct by accident is protected, though it blocks a fix" with scenarios {
  expect_report("correct-by-accident")
}

test "a spreadsheet's export is checked as it comes" with scenarios {
  expect_report("spreadsheet-export", exit_code: 0)
}

test "a route can't be set twice" with scenarios {
  expect_result("route-set-twice", refusal("dump:5: this output was already set on line 4"))
}

test "ditto marks in the notes don't hide the row between them" with scenarios {
  expect_result(
    "ditto-marks",
    refusal(
      "sheet:3: a quoted cell runs over several lines, and may hide a row; remove any lone \""
    ),
  )
}

test "a note may have a line break, or enough commas for a row" with scenarios {
  expect_report("long-notes", exit_code: 0)
}

test "sound is in step with a picture that's delayed on its way" with scenarios {
  expect_report("pictures-correct", exit_code: 0)
}

test "the wrong camera is found, and delays aim at the right one's picture" with scenarios {
  expect_report(each("wrong-picture", "slower-camera"))
}

test "a route that makes a correct picture late is blamed for its sounds" with scenarios {
  expect_report("needless-synchronizer")
}

test "a picture isn't moved from under a sound that's in step with it" with scenarios {
  expect_report("synchronizer-in-use")
}

test "a right picture isn't taken away to fetch the crowd" with scenarios {
  expect_report("picture-or-crowd")
}

test "a sound that's left not timed goes under its picture's heading" with scenarios {
  expect_report("pictures-without-fixes")
}

test "a sound can't be timed by a picture that has no row" with scenarios {
  expect_result(
    "no-picture-row",
    refusal("sheet:6: this row is timed by the picture, but VT.b has no picture row"),
  )
}

test "a picture's path is shown as far as its loop or its end" with scenarios {
  with_example(() => {
    rows = ["VT,a", "VT,b", "VT,c", "VT,d", "EVS,a"].map(input => "{input},picture,cam1,,")
    write_file("sheet", header + rows.join("\n"))
    write_file(
      "dump",
      "server VT\nrouter R\nshuffler SH\nsource CAM\npicture CAM.out cam1\ncable SH.out to VT.a\n"
        + "cable SH.out to SH.in\npass SH.out from in\ncable CAM.mic to VT.b\ncable R.out to VT.c",
    )
    expect run_command("sheet dump").stdout == """
      PATHS
      VT.a:picture  LOOP: no source; promised cam1
          VT.a:picture <- SH.out:picture <- SH.in:picture <- loops back to SH.out:picture
      VT.b:picture  NO PICTURE: no picture; promised cam1
          VT.b:picture <- CAM.mic:picture, which carries no picture
      VT.c:picture  NO PICTURE: no picture; promised cam1
          VT.c:picture <- R.out:picture, which is switched off
      VT.d:picture  NO PICTURE: no picture; promised cam1
          VT.d:picture, which has no cable
      EVS.a:picture  NO SUCH SERVER: no picture; promised cam1
          EVS.a:picture, which isn't on a server in the dump

      NO SAFE FIX FOUND
      No free routes or shuffles were found to bring the picture cam1 here
          VT.a:picture  LOOP: no source; promised cam1
          VT.b:picture  NO PICTURE: no picture; promised cam1
          VT.c:picture  NO PICTURE: no picture; promised cam1
      VT.d has no cable
          VT.d:picture  NO PICTURE: no picture; promised cam1
      The dump has no server named EVS
          EVS.a:picture  NO SUCH SERVER: no picture; promised cam1

      Checked 5 channels: 5 wrong, of which the suggested changes fix 0.

      """
  })
}

test "a truck with nothing wrong exits with 0" with scenarios {
  with_example(() => {
    write_file("sheet", "{header}VT2,a,1,cam1,left,3")
    expect run_command("sheet dump") == CommandResult {
      stdout: """
        PATHS
        VT2.a:1  ok: cam1 left at 3 ms
            VT2.a:1 (+1 ms) <- RTR.vt2:1 <- RTR.cam1:1 <- CAM1.out:1 (+2 ms)

        Checked 1 channel: all correct.

        """,
    }
  })
}

test "a path is shown as far as its loop or its end" with scenarios {
  with_example(() => {
    write_file("sheet", "{header}VT,a,1,silence,,\nVT,b,1,silence,,\nEVS,a,1,silence,,")
    write_file(
      "dump",
      "server VT\nrouter R\nsource MIC\ncable R.out to VT.a\ncable R.out to R.in\n"
        + "route R.out from in\ncable MIC.out to VT.b",
    )
    expect run_command("sheet dump").stdout.starts_with("""
      PATHS
      VT.a:1  LOOP: no source; promised silence
          VT.a:1 <- R.out:1 <- R.in:1 <- loops back to R.out:1
      VT.b:1  ok: no sound
          VT.b:1 <- MIC.out:1, which carries no sound
      EVS.a:1  NO SUCH SERVER: no sound; promised silence
          EVS.a:1, which isn't on a server in the dump

      """)
  })
}

fn refusal(message: Str) -> CommandResult {
  CommandResult { exit_code: 2, stderr: "audiotrace: {message}\n" }
}

test "bad input names its file and line, and exits with 2" with scenarios {
  with_example(() => {
    expect run_command("sheet other") == refusal("other: no such file or folder")
    expect run_command("dump dump") == refusal("dump:1: there's no column named server")
    write_file("dump", "\nserver VT\nserver VT")
    expect run_command("sheet dump") == refusal("dump:3: there's already a device named VT")
    expect run_command("sheet").exit_code == 2
  })
}

test "a server is ready though another isn't, wherever the option comes" with scenarios {
  arguments = each("--server VT1 sheet dump", "sheet --server VT1 dump", "sheet dump --server=VT1")
  expect_report("server-ready", 0, arguments)
}

test "a server gets just its own changes and rows, numbered from 1" with scenarios {
  expect_report("server-without-picture", arguments: "sheet dump --server VT10")
  expect_report("server-with-shared-bed", arguments: "sheet --server VT1 dump")
}

test "a server isn't given a delay that only another server wants" with scenarios {
  case = each("others-delay", "others-delay-on-slow-cable")
  expect_report(case, arguments: "--server VT2 sheet dump")
}

test "a server's report says that its change puts commentary on another" with scenarios {
  expect_report("commentary-elsewhere", arguments: "--server VT1 sheet dump")
}

test "a server that has rows but isn't in the dump is reported" with scenarios {
  expect_report("server-not-in-dump", arguments: "--server VT3 sheet dump")
}

fn with_two_servers(sheet_text: Str, scene: fn()) {
  with_example(() => {
    write_file("sheet", sheet_text)
    write_file("dump", case_file("server-ready.dump").replace("R.e2 from cam1", "R.e2 from cam2"))
    scene()
  })
}

test "a name that no row has is refused, even if the dump has that server" with scenarios {
  name = each("VT10", "vt1", "VT", "VT1.a", "VT1 ", "R", "", "--help")
  rows = case_file("server-ready.csv").lines().filter(row => not row.starts_with("VT10,"))
  with_two_servers(rows.join("\n"), () => {
    expect run_command("--server '{name}' sheet dump")
      == refusal("the sheet has no rows for a server named '{name}'")
  })
}

test "a mistake in another server's row is refused as ever, and before the name" with scenarios {
  with_two_servers(case_file("server-ready.csv") + "VT10,a,1,crowd,right,picture,2\n", () => {
    expect run_command("{each("", "--server VT1", "--server EVS")} sheet dump")
      == refusal("sheet:8: VT10.a:1 is already on line 6")
  })
}

test "the option can't be given twice" with scenarios {
  with_two_servers(case_file("server-ready.csv"), () => {
    ran = run_command("--server VT1 --server {each("VT10", "VT1")} sheet dump")
    expect ran.exit_code == 2
      and ran.stdout == ""
      and ran.stderr.contains("--server was given twice")
  })
}

// Changes one byte of one file, or cuts the file short there.
test "damaged input is reported or refused" (is_sheet: Bool, position: u16, new_byte: u8?)
    with scenarios {
  var input = copy if is_sheet { example_sheet } else { example_dump }
  index = Int(position) % input.size
  if new_byte is some(byte) { input[index] = byte } else { input.truncate(index) }
  with_example(() => {
    write_file(if is_sheet { "sheet" } else { "dump" }, input)
    ran = run_command("sheet dump")
    expect ran.exit_code <= 2 and ran.stdout.is_empty() == (ran.exit_code == 2)
  })
}

test "a reader that goes away ends the tool with 141" with scenarios {
  with_example(() => {
    process = start_command("sheet dump")
    process.close_output()
    expect process.wait_for_exit(1m) == 141
  })
}
