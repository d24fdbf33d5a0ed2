// Reads the production's recording sheet, which is CSV with a row for each recorded channel.
import csv
import ./dump { Dump }
import ./faults { keeps }
import ./names {
  BadLine, Mistake, read_audio_channel, read_milliseconds, read_name, read_picture_name, read_side,
}
import ./truck { Channel, Milliseconds, Point, Port, Settings, Sound, Wiring }
import ./wording { channel_name }

// A sound is due after a fixed delay, or with the picture that's promised on its input.
pub type Due = at(Milliseconds) | with_picture(Text)

// A sound is in step if it's no further from when it's due than `tolerance`.
pub data Timing { due: Due, tolerance: Milliseconds }
pub type Promise = silence | sound(Sound, Timing) | picture(Text)
pub data Request { point: Point, promise: Promise }

// Returns the name of the picture that a sound is timed by, if it is.
pub fn Promise.timed_by(self) -> Str? {
  if self is :sound(_, Timing { due: :with_picture(name), .. }) { name } else { none }
}

// With no server to report on, every row is wanted.
pub fn Request.is_wanted(self, wiring: Wiring, server: Str?) -> Bool {
  claim if server is some(name) {
    result == (wiring.ports.get(Int(@point.port))?.device == name)
  } else {
    result
  }

  server is none or server == wiring.ports[@point.port].device
}

// What one row says by itself. An input's picture row may come after the sounds that it times, so
// this only becomes a Promise once the whole sheet has been read.
type Asked =
  | silence
  | picture(Text)
  | sound_at(Sound, delay: Milliseconds, tolerance: Milliseconds)
  | sound_with_picture(Sound, tolerance: Milliseconds)

type Entry { line: Int, point: Point, asked: Asked }

const required_columns: List<Text> = ["server", "input", "channel", "sound", "side", "delay_ms"]

// True if the dump names the row's input, or else the row's path ends at once and breaks its
// promise, whatever is set.
spec fn is_named_or_wrong(dump: Dump, wiring: Wiring, request: Request) -> Bool {
  port = wiring.ports.get(Int(request.point.port)) else return false
  dump.names(port) or every settings: Settings {
    hop = wiring.hop(settings, request.point)
    hop.upstream is :end(end)
      and every picture_delay: i128? { not keeps(request.promise, end, hop.delay, picture_delay) }
  }
}

// True if each sound that's timed by a picture names the one on its own input's picture row.
spec fn are_timed_by_their_rows(requests: [Request], wiring: Wiring) -> Bool {
  every sound in requests {
    if sound.promise is :sound(_, Timing { due: :with_picture(name), .. }) {
      wiring.ports.get(Int(sound.point.port)) is some(port)
        and promises_picture(requests, wiring, port, name)
    }
  }
}

spec fn promises_picture(requests: [Request], wiring: Wiring, port: Port, name: Text) -> Bool {
  any row in requests {
    row.promise == :picture(name) and wiring.ports.get(Int(row.point.port)) == port
  }
}

// Server inputs that only the sheet names are added to the dump.
pub fn read(text: Str, edit dump: Dump) -> List<Request> {
  // A channel is never correct on an input that the dump doesn't name.
  claim if succeeds {
    every request in result { is_named_or_wrong(old dump, dump.wiring, request) }
  }

  claim if succeeds { are_timed_by_their_rows(result, dump.wiring) }

  read_rows(text, edit dump) catch csv.ParseError(e) {
    fail BadLine { line: e.line, message: "{e.kind.message()}" }
  }
}

fn read_rows(text: Str, edit dump: Dump) -> List<Request> {
  claim if succeeds {
    every request in result { is_named_or_wrong(old dump, dump.wiring, request) }
  }

  claim if succeeds { are_timed_by_their_rows(result, dump.wiring) }

  separator = csv.guess_separator(text)
  var rows = csv.named_reader(text, separator)
  header_line = rows.line
  refuse_hidden_row(rows.names, separator, header_line)
  rows.rename_columns(name => name.trim().lower_ascii())
  if required_columns.first_where(name => not rows.names.has(name)) is some(name) {
    fail BadLine { line: header_line, message: "there's no column named {name}" }
  }

  var entries = List<Entry>(), lines = Map<(Text, Text, Channel), Int>()
  while rows.next() {
    invariant every port: Port { dump.names(port) == (old dump).names(port) }
    invariant every entry in entries {
      every promise: Promise {
        is_named_or_wrong(old dump, dump.wiring, Request { point: entry.point, promise })
      }
    }

    refuse_hidden_row(rows.row, separator, rows.line)
    if rows.row.all(word => word.is_blank()) { continue }
    {
      server = read_name(cell(rows, "server"))
      input = read_name(cell(rows, "input"))
      channel = read_channel(cell(rows, "channel"))
      if lines.get((server, input, channel)) is some(earlier) {
        fail Mistake {
          message: "{server}.{input}:{channel_name(channel)} is already on line {earlier}",
        }
      }

      lines[(server, input, channel)] = rows.line
      point = Point { port: dump.server_input(server, input), channel }
      entries.push(Entry { line: rows.line, point, asked: read_asked(rows, channel) })
    } catch mistake {
      fail BadLine { line: rows.line, message: mistake.message }
    }
  }

  // Otherwise an export that lost its rows would pass as a truck with nothing wrong.
  if entries.is_empty() {
    fail BadLine { line: header_line, message: "the sheet lists no channels" }
  }

  requests_from(entries, dump.wiring)
}

// To CSV, a lone `"` opens a cell that runs on to the next one, over any rows in between.
fn refuse_hidden_row(cells: [Text], separator: csv.Separator, line: Int) {
  held = cells.map(contents => contents.bytes.count(byte => byte == separator))
  needed_for_row = cells.size - 1
  for index, contents in cells {
    if not contents.has('\n') and not contents.has('\r') { continue }
    holds_a_row = held[index] >= needed_for_row

    // Other lone marks on those lines may have paired up, and taken some of the separators.
    shares_a_row = opens_with_lone_mark(contents, separator) and held.sum() >= needed_for_row
    if holds_a_row or shares_a_row {
      message = "a quoted cell runs over several lines, and may hide a row; remove any lone \""
      fail BadLine { line, message }
    }
  }
}

// True if the quote that opened this cell had nothing after it, as far as a separator or a new
// line.
fn opens_with_lone_mark(contents: Str, separator: csv.Separator) -> Bool {
  contents.cut(separator).0.cut('\n').0.is_blank()
}

// Gives each sound that's timed by the picture the name on its input's picture row.
fn requests_from(entries: [Entry], wiring: Wiring) -> List<Request> {
  claim if succeeds {
    every request in result {
      any entry in entries { entry.point == request.point }
    }
  }

  claim if succeeds { are_timed_by_their_rows(result, wiring) }

  // Ports are compared by name, since each row has its own port for an input that isn't in the
  // dump.
  var pictures = Map<Port, Text>()
  for Entry { point, asked, .. } in entries {
    invariant every port, name in pictures {
      any entry in entries {
        entry.asked == :picture(name) and wiring.ports.get(Int(entry.point.port)) == port
      }
    }

    if asked is :picture(name) { pictures[wiring.ports[point.port]] = name }
  }

  var requests = List<Request>()
  for index, entry in entries {
    invariant requests.size == index
    invariant every done in 0..index {
      requests[done].point == entries[done].point
        and (entries[done].asked is not :picture(name) or requests[done].promise == :picture(name))
    }

    invariant every request in requests {
      if request.promise is :sound(_, Timing { due: :with_picture(name), .. }) {
        wiring.ports.get(Int(request.point.port)) is some(port) and pictures.get(port) == name
      }
    }

    promise = promise_of(entry, wiring.ports[entry.point.port], pictures)
    requests.push(Request { point: entry.point, promise })
  }

  requests
}

fn promise_of(entry: Entry, port: Port, pictures: Map<Port, Text>) -> Promise {
  match entry.asked {
    :silence => :silence
    :picture(name) => :picture(name)
    :sound_at(sound, delay, tolerance) => :sound(sound, Timing { due: :at(delay), tolerance })
    :sound_with_picture(sound, tolerance) => {
      name = pictures.get(port) else fail BadLine {
        line: entry.line,
        message: "this row is timed by the picture, but {port.device}.{port.name} has no picture row",
      }

      :sound(sound, Timing { due: :with_picture(name), tolerance })
    }
  }
}

fn read_channel(word: Str) -> Channel {
  if word == names.picture { :picture } else { read_audio_channel(word) }
}

fn read_asked(rows: csv.Reader, channel: Channel) -> Asked {
  if channel is :picture { return :picture(read_picture_name(cell(rows, "sound"))) }
  name = read_name(cell(rows, "sound"))
  if name == names.silence { return :silence }
  side = cell(rows, "side")
  sound = Sound { name, side: if side.is_empty() { :mono } else { read_side(side) } }
  delay = cell(rows, "delay_ms")
  if delay == names.picture { return :sound_with_picture(sound, read_tolerance(rows)) }
  :sound_at(sound, read_milliseconds(delay), read_tolerance(rows))
}

fn read_tolerance(rows: csv.Reader) -> Milliseconds {
  tolerance = cell(rows, "tolerance_ms")
  if tolerance.is_empty() { 0 } else { read_milliseconds(tolerance) }
}

// An optional column that's left out reads as blank.
fn cell(rows: csv.Reader, column: Str) -> Text { (rows.get(column) else "").trim() }
