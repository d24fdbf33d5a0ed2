import random
import ./model
import ./tracing

const header = "server,input,channel,sound,side,delay_ms\n"

fn promises(text: Str) -> List<Promise> {
  var dump = dump.read("server VT")
  read(text, edit dump).map(request => request.promise)
}

test "a row promises a sound at a time, or silence" {
  expect promises("{header}VT,a,1,cam1,left,40\nVT,a,2,english,,0\nVT,a,3,silence,,\n") == [
    :sound(Sound { name: "cam1", side: :left }, Timing { due: :at(40), tolerance: 0 }),
    :sound(Sound { name: "english", side: :mono }, Timing { due: :at(0), tolerance: 0 }),
    :silence,
  ]
}

test "a picture row promises just a name, and an input has only one" {
  expect promises(
    "{header.trim()},tolerance_ms\nVT,a,picture,cam1,up,soon,-1\nVT,b,picture,cam1,,,"
  ) == [:picture("cam1"), :picture("cam1")]
  expect promises(
    "{header}VT,a,picture,cam1,,\nVT,a,1,silence,,\nVT,a,picture,cam1,,"
  ) fails BadLine { line: 4, message: "VT.a:picture is already on line 2" }

  expect promises("{header}VT,a,picture,silence,,") fails BadLine {
    line: 2,
    message: "a picture can't be named silence",
  }
}

test "a sound is timed by its own input's picture, wherever that row is" {
  rows = "VT,a,picture,cam1,,\nVT,b,1,crowd,,picture\nVT,a,1,crowd,,picture\nVT,b,picture,cam2,,"
  expect promises(header + rows).map(promise => "{promise.timed_by() else ""}")
    == ["", "cam2", "cam1", ""]
}

test "the first row that's timed by a picture with no row is refused, unless it's silence" {
  rows =
    "VT,b,1,silence,,picture\nVT,a,picture,cam1,,\nEVS,a,1,crowd,,picture\nVT,b,2,crowd,,picture"
  expect promises(header + rows) fails BadLine {
    line: 4,
    message: "this row is timed by the picture, but EVS.a has no picture row",
  }
}

test "a spreadsheet's export is read as it comes" {
  text = "\u{feff}Notes;Server;Input;Channel;Sound;Side; Delay_ms;Tolerance_ms\r\n"
    + ";;;;;;;\r\n\"wide; high\"; VT ;a;1;cam1;right;40;2\r\n"
  expect promises(text)
    == [:sound(Sound { name: "cam1", side: :right }, Timing { due: :at(40), tolerance: 2 })]
}

test "a row that the dump knows nothing of still has a path" {
  var dump = dump.read("server VT\nrouter RTR\nroute RTR.a off")
  requests = read("{header}VT,a,1,silence,,\nEVS,a,1,silence,,\nRTR,a,1,silence,,", edit dump)
  expect requests.map(request => tracing.follow(dump.wiring, dump.settings, request.point).outcome)
    == [:ends(:missing_input), :ends(:missing_server), :ends(:missing_server)]
}

test "a sheet that's unclear is refused" {
  expect promises("{header}VT,a,1,silence,,\nVT,a,01,cam1,left,0") fails BadLine {
    line: 3,
    message: "VT.a:1 is already on line 2",
  }

  expect promises("{header}VT,a,1,cam1,left,") fails BadLine {
    line: 2,
    message: "expected whole milliseconds from 0 up, but found ''",
  }

  expect promises("server,input,channel,sound,side\n") fails BadLine {
    line: 1,
    message: "there's no column named delay_ms",
  }

  expect promises(header) fails BadLine { line: 1, message: "the sheet lists no channels" }
  expect promises("") fails BadLine { line: 1, .. }
  expect promises("{header}VT,a,1,cam1") fails BadLine { line: 2, .. }
  expect promises("Sound,{header}cam2,VT,a,1,cam1,left,0") fails BadLine { line: 1, .. }
}

test "a mistake in the header is reported on the header's own line" {
  blank_count = each(0..3)
  columns = each("server,input\n", "Sound,{header}", header)
  _ = promises("\n".repeat(blank_count) + columns) catch bad {
    expect bad.line == blank_count + 1
    return
  }

  panic("the sheet was accepted")
}

// The dump has no server named W, whose rows are checked like any others.
fn good_rows(edit rng: random.Rng) -> List<Text> {
  var rows = List<Text>()
  for server in ["V", "W"] {
    for input in ["a", "b"] {
      for channel in [1, 2, 12] {
        rows.push("{server},{input},{channel},{any_promise(edit rng)}")
      }
    }
  }

  rng.shuffle(edit rows)
  rows.truncate(1 + rng.below(rows.size))
  rows
}

fn any_promise(edit rng: random.Rng) -> Text {
  model.pick(edit rng, ["silence,,", "cam1,left,40", "cam1,right,40", "crowd,,0"])
}

// Returns the name of each channel that was read.
fn channels(text: Str) -> List<Text> {
  var dump = dump.read("server V")
  read(text, edit dump).map(request => {
    port = dump.wiring.ports[request.point.port]
    "{port.device},{port.name},{channel_name(request.point.channel)}"
  })
}

fn channel_of(row: Str) -> Text { row.split(',').list()[..3].join(",") }

test "every row of a good sheet is read, in order, past any blank ones" (seed: u64) {
  var rng = random.new(seed)
  rows = good_rows(edit rng)
  var text = copy header
  for row in rows {
    text.add(model.pick(edit rng, ["", "", "\n", ",,,,,\n"]) + row + "\n")
  }

  expect channels(text) == rows.map(row => channel_of(row))
}

// Types the rows up with more columns, anywhere, and with ditto marks in some of the cells that
// aren't read.
fn with_ditto_marks(edit rng: random.Rng, rows: [Text]) -> Text {
  var lines = ([header.trim().text()] + rows).map(row => row.split(',').map(word => "{word}"))
  for note in 0..1 + rng.below(3) {
    column = if rng.below(2) == 0 { lines[0].size } else { rng.below(lines[0].size) }
    for index, edit cells in lines {
      cells.insert(column, if index == 0 { "n{note}" } else { "" })
    }
  }

  separator = model.pick(edit rng, [",", ";", "\t", "|"])
  ending = model.pick(edit rng, ["\n", "\r\n"])
  var text = ""
  for edit cells in lines {
    for edit word in cells {
      if word.is_empty() and rng.below(3) == 0 { word = model.pick(edit rng, ["\"", "\"", "\" "]) }
    }

    text.add(cells.join(separator) + ending)
  }

  text
}

test "ditto marks never hide a row: it's read, or the sheet is refused" (seed: u64) {
  var rng = random.new(seed)
  for _ in 0..100 {
    rows = copy good_rows(edit rng).first_items(2 + rng.below(3))
    read_back = channels(with_ditto_marks(edit rng, rows)) catch _ { continue }
    expect read_back == rows.map(row => channel_of(row))
  }
}

test "a cell with a line break may hold one separator too few for a row, and no more" {
  (separator, line_break) = (each(",", ";", "\t", "|"), each("\n", "\r\n", "\r"))
  note_count = each(1..=3)
  columns = header.trim() + List.filled_by(note_count, index => ",n{index}").join("")
  note = "see{",".repeat(note_count)}{line_break}1,2,3,4,5"
  text = "{columns}\n\nV,a,1,crowd,,0{",".repeat(note_count)}\"{note}\"".replace(",", separator)
  expect channels(text.replace("see", "see{separator}")) fails BadLine { line: 3, .. }
  expect channels(text) == ["V,a,1"]
}

test "ditto marks don't hide a row from the header, or by sharing out its commas" {
  expect channels("{header.trim()},\"\nV,a,1,crowd,,0,\"\nV,a,2,crowd,,0,") fails BadLine {
    line: 1,
    ..,
  }

  expect channels(
    "{header.trim()},notes\nV,a,1,silence,\",\",\"\nV,a,2,silence,,\",x"
  ) fails BadLine { line: 2, .. }
}

test "commas in a row's other notes don't count against an ordinary note" {
  expect channels("{header.trim()},a,b\nV,a,1,crowd,,0,\"1,2,3,\n4,5\",\"1,2,3,4,5\"") == ["V,a,1"]
}

test "a second row for a channel is refused, however it's spelled and wherever it's put" (
  seed: u64,
) {
  var rng = random.new(seed)
  var rows = good_rows(edit rng)
  rival = rng.below(rows.size)
  [server, input, channel, ..] =
    copy rows[rival].split(',').map(word => "{word}") else panic("a row has six cells")
  cells = [
    model.pick(edit rng, [server, " {server} ", "\"{server}\""]),
    model.pick(edit rng, [input, "{input}\t", "\"{input}\""]),
    model.pick(edit rng, [channel, "0{channel}", "+{channel}", " {channel}"]),
    any_promise(edit rng),
  ]

  position = rng.below(rows.size + 1)
  rows.insert(position, cells.join(","))
  (first, second) = if position > rival { (rival, position) } else { (position, rival + 1) }
  _ = channels(header + rows.join("\n")) catch bad {
    message = "{server}.{input}:{channel} is already on line {first + 2}"
    expect bad == BadLine { line: second + 2, message }
    return
  }

  panic("the sheet was accepted")
}

test "a second column of one name is refused, however it's spelled" {
  name = each("server", "input", "channel", "sound", "side", "delay_ms", "tolerance_ms")
  spelled = each("{name}", " {name} ", name.upper_ascii())
  expect promises("{header.trim()},tolerance_ms,{spelled}\nVT,a,1,cam1,left,0,0,0") fails BadLine {
    line: 1,
    ..,
  }
}
