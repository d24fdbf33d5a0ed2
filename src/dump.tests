import random
import ./model
import ./tracing

const devices = "source MIC latency 1\nrouter RTR latency 20\nshuffler SH latency 300\nserver VT\n"

test "lines can come in any order, with comments, CR LF and a byte-order mark" {
  dump = read(
    "\u{feff}cable SH.out to VT.a delay 4000  # the long fibre\r\n\r\n"
      + "shuffle SH.out:1 from in:2 delay 50000\ncable RTR.out to SH.in\nroute RTR.out from in\n"
      + "cable MIC.out to RTR.in\nsound MIC.out:2 commentary english mono\n{devices}"
  )

  (input, _) = dump.port_ids[Port { device: "VT", name: "a" }]
  found = tracing.follow(dump.wiring, dump.settings, Point { port: input, channel: :audio(1) })
  english = Sound { name: "english", side: :mono }
  expect found.outcome == :ends(:sound(english)) and found.delay == 54_321
  expect dump.is_commentary(english) and dump.setting_lines.values() == [3, 5]
}

// Expects the last of these lines to be refused.
fn expect_refusal(lines: Str, message: Str) {
  text = devices + lines
  _ = read(text) catch bad {
    expect bad == BadLine { line: text.lines().size, message }
    return
  }

  panic("the dump was accepted")
}

test "a dump that contradicts itself is refused" {
  expect_refusal("router MIC", "there's already a device named MIC")
  expect_refusal("cable MIC.a to VT.a\ncable MIC.b to VT.a", "VT.a already has a cable")
  expect_refusal("route RTR.a off\nroute RTR.a from b", "this output was already set on line 5")
  expect_refusal("shuffle SH.a:1 off\nshuffle SH.a:01 off", "this output was already set on line 5")
  expect_refusal("route RTR.a from b\ncable RTR.b to VT.a", "RTR.b is an input, not an output")
  expect_refusal(
    "sound MIC.a:1 crowd x left\nsound MIC.a:1 crowd x right",
    "MIC.a:1 already has a sound",
  )
  expect_refusal(
    "sound MIC.a:1 crowd x left\nsound MIC.a:2 commentary x right",
    "an earlier line says that x is crowd sound",
  )
}

test "an input can't be spare twice, or be spare and have a cable" {
  expect_refusal("spare VT.a\nspare VT.a", "VT.a is already spare")
  expect_refusal("spare VT.a\ncable MIC.a to VT.a", "VT.a is already spare")
  expect_refusal("cable MIC.a to VT.a\nspare VT.a", "VT.a already has a cable")
}

test "only a declared server's input can be spare" {
  expect_refusal("spare MIC.a", "MIC is a source, not a server")
  expect_refusal("spare RTR.a", "RTR is a router, not a server")
  expect_refusal("spare SH.a", "SH is a shuffler, not a server")
  expect_refusal("spare EVS.a", "no device is named 'EVS'")
  expect_refusal("spare VT", "expected DEVICE.PORT, but found 'VT'")
  expect_refusal("spare VT.a:1", "expected a name without spaces, '.', ':' or '#', but found 'a:1'")
  expect_refusal(each("spare", "spare VT.a VT.b"), "write this line as: spare SERVER.INPUT")
}

test "a picture is named apart from sounds, and several outputs may show it" {
  dump = read(
    devices + """
      picture MIC.a cam1 delay 4000
      picture MIC.b cam1
      sound MIC.a:1 commentary cam1 mono
      cable MIC.a to RTR.in
      route RTR.out from in
      cable RTR.out to SH.in
      pass SH.out from in delay 50000
      cable SH.out to VT.a
      """
  )

  (input, _) = dump.port_ids[Port { device: "VT", name: "a" }]
  found = tracing.follow(dump.wiring, dump.settings, truck.picture_on(input))
  expect found.outcome == :ends(:picture("cam1")) and found.delay == 54_321
}

test "an output has one picture, from the right kind of line" {
  expect_refusal("picture MIC.a x\npicture MIC.a {each("x", "y")}", "MIC.a already has a picture")
  expect_refusal(
    "pass SH.a from b\npass SH.a from {each("b", "c")}",
    "SH.a already passes a picture",
  )
  expect_refusal("picture SH.a x", "SH is a shuffler, not a source")
  expect_refusal("pass RTR.a from b", "RTR is a router, not a shuffler")
  expect_refusal("pass SH.a from a", "SH.a is an output, not an input")
  expect_refusal("picture MIC.a silence", "a picture can't be named silence")
  expect_refusal("picture MIC.a x 40", "write this line as: picture SOURCE.OUTPUT NAME [delay MS]")
  expect_refusal("pass SH.a off", "write this line as: pass SHUFFLER.OUTPUT from INPUT [delay MS]")
}

test "a shuffle can't touch the picture" {
  expect_refusal(
    each("shuffle SH.a:picture off", "shuffle SH.a:1 from b:picture"),
    "expected a channel number from 1 up, but found 'picture'",
  )
}

test "a comment that ends in a lone CR doesn't swallow the next statement" {
  expect_refusal("# the feed\rcable MIC.a to VT.a", "end each line with LF or CR LF")
}

test "equipment can't do another kind's job" {
  expect_refusal("cable VT.a to RTR.a", "VT is a server, so it has no outputs")
  expect_refusal("cable RTR.a to MIC.a", "MIC is a source, so it has no inputs")
  expect_refusal("route SH.a from b", "SH is a shuffler, not a router")
  expect_refusal("shuffle RTR.a:1 off", "RTR is a router, not a shuffler")
  expect_refusal("sound SH.a:1 crowd x mono", "SH is a shuffler, not a source")
  expect_refusal("cable MIC.a to EVS.a", "no device is named 'EVS'")
}

test "a malformed line says what was expected" {
  expect_refusal("server EVS latency 1", "write this line as: server NAME")
  expect_refusal("router", "write this line as: router NAME [latency MS]")
  expect_refusal("route RTR.a b", "write this line as: route ROUTER.OUTPUT (from INPUT | off)")
  expect_refusal("cable MIC to VT.a", "expected DEVICE.PORT, but found 'MIC'")
  expect_refusal("shuffle SH.a:1 from b", "expected PORT:CHANNEL, but found 'b'")
  expect_refusal("sound MIC.a:1 crowd silence mono", "a sound can't be named silence")
  expect_refusal("sound MIC.a:1 crowd x L", "expected left, right or mono, but found 'L'")
  expect_refusal(
    "cable MIC.a to VT.a delay 0.5",
    "expected whole milliseconds from 0 up, but found '0.5'",
  )
}

// A line that can't be added to a dump, and the index of the first one that it contradicts.
type Contradiction { line: Text, rival: Int }

// Returns the ports that a line of the model's dump uses.
fn ports_in(line: Str) -> List<Text> {
  match line.words().map(word => word.cut(':').0) {
    ["cable", output, _, input, ..] => [output, input]
    ["route" | "shuffle", output, "from", input, ..] => [output, "{output.cut('.').0}.{input}"]
    ["route" | "shuffle" | "sound", output, ..] => [output]
    _ => []
  }
}

// Returns lines that would be fine, were it not for the one at this index.
fn contradictions(edit rng: random.Rng, lines: [Text], index: Int) -> List<Contradiction> {
  words = lines[index].words().list()
  restated: List<Text> = match words[0] {
    "cable" => ["cable S.spare to {words[3]}", "cable {words[1]} to {words[3]} delay 9"]
    "spare" => ["cable S.spare to {words[1]}"]
    "route" | "shuffle" => [
      "{words[0]} {words[1]} {model.pick(edit rng, model.choices(words[0]))}",
      "{words[0]} {words[1].replace(":", ":0")} off",
    ]
    "sound" => ["sound {words[1]} other tone mono"]
    _ => ["server {words[1]}", "source {words[1]}", "router {words[1]} latency 9"]
  }

  var found = (restated + [lines[index]]).map(line => Contradiction { line, rival: index })
  if words[0] == "cable" and words[3].starts_with("V.") {
    found.push(Contradiction { line: "spare {words[3]}", rival: index })
  }

  if words[0] == "sound" {
    rival =
      first_index(lines, line => line.starts_with("sound") and line.words().get(3) == words[3])
    found.push(Contradiction { line: "sound S.spare:1 crowd {words[3]} left", rival })
  }

  // Only routers and shufflers have both inputs and outputs.
  for port in ports_in(lines[index]).filter(port => port[0] is 'R' | 'H') {
    line = if port.contains(".o") { "cable S.spare to {port}" } else { "cable {port} to V.spare" }
    found.push(Contradiction {
      line,
      rival: first_index(lines, other => ports_in(other).has(port)),
    })
  }

  found
}

fn first_index(lines: [Text], is_wanted: fn(Text) -> Bool) -> Int {
  lines.find_where(is_wanted) else panic("the line that's contradicted is one of them")
}

fn refused_line(lines: [Text]) -> Int? {
  _ = read(lines.join("\n")) catch bad { return bad.line }
  none
}

test "a line that contradicts a good dump is refused, wherever it's put" (seed: u64) {
  var rng = random.new(seed)
  var lines = model.random_truck(edit rng).dump_text().lines().map(line => "{line}")
  rng.shuffle(edit lines)
  expect refused_line(lines) is none
  for _ in 0..5 {
    for Contradiction { line, rival } in contradictions(edit rng, lines, rng.below(lines.size)) {
      var spoiled = copy lines
      position = rng.below(lines.size + 1)
      spoiled.insert(position, line)

      // The later of the two is blamed.
      expect refused_line(spoiled) == if position > rival { position + 1 } else { rival + 2 }
    }
  }
}

test "however a line ends, the dump is read whole or refused" (seed: u64) {
  var rng = random.new(seed)
  plain = model.random_truck(edit rng).dump_text()
  lines = plain.lines().map(line => line + model.pick(edit rng, ["", " # checked", " #"]))
  at = 1 + rng.below(lines.size - 1)
  for ending in [
    "\n",
    "\r\n",
    "\r\r\n",
    "\n\r",
    "\r",
    "\u{b}",
    "\u{c}",
    "\u{85}",
    "\u{2028}",
    "\u{2029}",
  ] {
    for text in [lines.join(ending), lines[..at].join("\n") + ending + lines[at..].join("\n")] {
      found = read(text) catch _ {
        expect not ending.has('\n')
        continue
      }

      expect found == read(plain)
    }
  }
}

test "a # that follows white space or starts a line is a comment, and any other is refused" (
  seed: u64,
) {
  var rng = random.new(seed)
  var lines = model.random_truck(edit rng).dump_text().lines().map(line => "{line}")
  rng.shuffle(edit lines)
  index = rng.below(lines.size)
  line = copy lines[index].replace(" ", model.pick(edit rng, [" ", "\t", "  "]))
  comment = model.pick(edit rng, ["#", "##", "#1", "# was cam#4 #"])
  for at in 0..=line.size {
    lines[index] = "{line[..at]}{comment}{line[at..]}"
    if at > 0 and not line[at - 1].is_space() {
      expect refused_line(lines) == index + 1
      continue
    }

    // The dump reads just as it would without the comment.
    commented = reading_of(lines)
    lines[index] = line[..at]
    expect commented == reading_of(lines)
  }
}

fn reading_of(lines: [Text]) -> (Dump?, BadLine?) {
  found = read(lines.join("\n")) catch bad { return (none, bad) }
  (found, none)
}
