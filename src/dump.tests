import ./tracing

const devices = "source MIC latency 1\nrouter RTR latency 20\nshuffler SH latency 300\nserver VT\n"

test "lines can come in any order, with comments, CR LF and a byte-order mark" {
  dump = read(
    "\u{feff}cable SH.out to VT.a delay 4000  # the long fibre\r\n\r\n"
      + "shuffle SH.out:1 from in:2 delay 50000\ncable RTR.out to SH.in\nroute RTR.out from in\n"
      + "cable MIC.out to RTR.in\nsound MIC.out:2 commentary english mono\n{devices}"
  )

  (input, _) = dump.port_ids[Port { device: "VT", name: "a" }]
  found = tracing.follow(dump.wiring, dump.settings, Point { port: input, channel: 1 })
  english = Sound { name: "english", side: :mono }
  expect found.outcome == :ends(:sound(english)) and found.delay == 54_321
  expect dump.is_commentary(english) and dump.setting_lines.values() == [3, 5]
}

// Expects the last of these lines to be refused.
fn expect_refusal(lines: Str, message: Str) {
  text = devices + lines
  _ = read(text) catch bad {
    expect bad == BadLine { line: text.lines().size, message }
    return
  }

  panic("the dump was accepted")
}

test "a dump that contradicts itself is refused" {
  expect_refusal("router MIC", "there's already a device named MIC")
  expect_refusal("cable MIC.a to VT.a\ncable MIC.b to VT.a", "VT.a already has a cable")
  expect_refusal("route RTR.a off\nroute RTR.a from b", "this output was already set on line 5")
  expect_refusal("shuffle SH.a:1 off\nshuffle SH.a:01 off", "this output was already set on line 5")
  expect_refusal("route RTR.a from b\ncable RTR.b to VT.a", "RTR.b is an input, not an output")
  expect_refusal(
    "sound MIC.a:1 crowd x left\nsound MIC.a:1 crowd x right",
    "MIC.a:1 already has a sound",
  )
  expect_refusal(
    "sound MIC.a:1 crowd x left\nsound MIC.a:2 commentary x right",
    "an earlier line says that x is crowd sound",
  )
}

test "equipment can't do another kind's job" {
  expect_refusal("cable VT.a to RTR.a", "VT is a server, so it has no outputs")
  expect_refusal("cable RTR.a to MIC.a", "MIC is a source, so it has no inputs")
  expect_refusal("route SH.a from b", "SH is a shuffler, not a router")
  expect_refusal("shuffle RTR.a:1 off", "RTR is a router, not a shuffler")
  expect_refusal("sound SH.a:1 crowd x mono", "SH is a shuffler, not a source")
  expect_refusal("cable MIC.a to EVS.a", "no device is named 'EVS'")
}

test "a malformed line says what was expected" {
  expect_refusal("server EVS latency 1", "write this line as: server NAME")
  expect_refusal("router", "write this line as: router NAME [latency MS]")
  expect_refusal("route RTR.a b", "write this line as: route ROUTER.OUTPUT (from INPUT | off)")
  expect_refusal("cable MIC to VT.a", "expected DEVICE.PORT, but found 'MIC'")
  expect_refusal("shuffle SH.a:1 from b", "expected PORT:CHANNEL, but found 'b'")
  expect_refusal("sound MIC.a:1 crowd silence mono", "a sound can't be named silence")
  expect_refusal("sound MIC.a:1 crowd x L", "expected left, right or mono, but found 'L'")
  expect_refusal(
    "cable MIC.a to VT.a delay 0.5",
    "expected whole milliseconds from 0 up, but found '0.5'",
  )
}
