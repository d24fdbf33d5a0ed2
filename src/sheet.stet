// Reads the production's recording sheet, which is CSV with a row for each recorded channel.
import csv
import ./dump { Dump }
import ./faults { keeps }
import ./names {
  BadLine, Mistake, read_audio_channel, read_milliseconds, read_name, read_picture_name, read_side,
}
import ./truck { Channel, Milliseconds, Point, Port, Settings, Sound, Wiring }
import ./wording { channel_name }

// A sound is in step if its delay is no further from `delay` than `tolerance`.
pub data Timing { delay: Milliseconds, tolerance: Milliseconds }
pub type Promise = silence | sound(Sound, Timing) | picture(Text)
pub data Request { point: Point, promise: Promise }

const required_columns: List<Text> = ["server", "input", "channel", "sound", "side", "delay_ms"]

// True if the dump names the row's input, or else the row's path ends at once and breaks its
// promise, whatever is set.
spec fn is_named_or_wrong(dump: Dump, wiring: Wiring, request: Request) -> Bool {
  port = wiring.ports.get(Int(request.point.port)) else return false
  dump.names(port) or every settings: Settings {
    hop = wiring.hop(settings, request.point)
    hop.upstream is :end(end) and not keeps(request.promise, end, hop.delay)
  }
}

// Server inputs that only the sheet names are added to the dump.
pub fn read(text: Str, edit dump: Dump) -> List<Request> {
  // A channel is never correct on an input that the dump doesn't name.
  claim if succeeds {
    every request in result { is_named_or_wrong(old dump, dump.wiring, request) }
  }

  read_rows(text, edit dump) catch csv.ParseError(e) {
    fail BadLine { line: e.line, message: "{e.kind.message()}" }
  }
}

fn read_rows(text: Str, edit dump: Dump) -> List<Request> {
  claim if succeeds {
    every request in result { is_named_or_wrong(old dump, dump.wiring, request) }
  }

  var rows = csv.named_reader(text, csv.guess_separator(text))
  header_line = rows.line
  rows.rename_columns(name => name.trim().lower_ascii())
  if required_columns.first_where(name => not rows.names.has(name)) is some(name) {
    fail BadLine { line: header_line, message: "there's no column named {name}" }
  }

  var requests = List<Request>(), lines = Map<(Text, Text, Channel), Int>()
  while rows.next() {
    invariant every port: Port { dump.names(port) == (old dump).names(port) }
    invariant every request in requests { is_named_or_wrong(old dump, dump.wiring, request) }

    if rows.row.all(entry => entry.is_blank()) { continue }
    {
      server = read_name(cell(rows, "server"))
      input = read_name(cell(rows, "input"))
      channel = read_channel(cell(rows, "channel"))
      if lines.get((server, input, channel)) is some(earlier) {
        fail Mistake {
          message: "{server}.{input}:{channel_name(channel)} is already on line {earlier}",
        }
      }

      lines[(server, input, channel)] = rows.line
      point = Point { port: dump.server_input(server, input), channel }
      requests.push(Request { point, promise: read_promise(rows, channel) })
    } catch mistake {
      fail BadLine { line: rows.line, message: mistake.message }
    }
  }

  // Otherwise an export that lost its rows would pass as a truck with nothing wrong.
  if requests.is_empty() {
    fail BadLine { line: header_line, message: "the sheet lists no channels" }
  }

  requests
}

fn read_channel(word: Str) -> Channel {
  if word == names.picture { :picture } else { read_audio_channel(word) }
}

fn read_promise(rows: csv.Reader, channel: Channel) -> Promise {
  if channel is :picture { return :picture(read_picture_name(cell(rows, "sound"))) }
  name = read_name(cell(rows, "sound"))
  if name == names.silence { return :silence }
  side = cell(rows, "side")
  tolerance = cell(rows, "tolerance_ms")
  :sound(
    Sound { name, side: if side.is_empty() { :mono } else { read_side(side) } },
    Timing {
      delay: read_milliseconds(cell(rows, "delay_ms")),
      tolerance: if tolerance.is_empty() { 0 } else { read_milliseconds(tolerance) },
    },
  )
}

// An optional column that's left out reads as blank.
fn cell(rows: csv.Reader, column: Str) -> Text { (rows.get(column) else "").trim() }
