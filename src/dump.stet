// Reads a dump of a truck's devices, cables, router selections and channel shuffles.
import ./names {
  BadLine, Mistake, expected, quoted, read_audio_channel, read_milliseconds, read_name,
  read_picture_name, read_side,
}
import ./truck {
  Change, Choice, Feed, Milliseconds, Pass, Picture, Point, Port, PortId, Setting, Settings, Sound,
  Supply, Wiring,
}

type DeviceKind = source | router | shuffler | server
type Device { kind: DeviceKind, latency: Milliseconds }
type Direction = input | output
type SoundKind = camera | commentary | crowd | other

pub type Dump {
  pub readonly wiring: Wiring = Wiring {},
  pub readonly settings: Settings = Map(),
  pub readonly setting_lines: Map<Setting, Int> = Map(),
  devices: Map<Text, Device> = Map(),
  port_ids: Map<Port, (PortId, Direction)> = Map(),
  sound_kinds: Map<Text, SoundKind> = Map(),
}
  claim every setting, _ in @settings { @setting_lines.has(setting) }
  claim every port, _ in @wiring.feeds { Int(port) < @wiring.ports.size }
  claim every port, known in @port_ids { @wiring.ports.get(Int(known.0)) == port }

  // Nothing that a line has said is ever replaced or dropped for the sake of a later one.
  claim every method {
    keeps_all(old @devices, @devices)
      and keeps_all(old @port_ids, @port_ids)
      and keeps_all(old @wiring.feeds, @wiring.feeds)
      and keeps_all(old @wiring.sounds, @wiring.sounds)
      and keeps_all(old @wiring.pictures, @wiring.pictures)
      and keeps_all(old @wiring.passes, @wiring.passes)
      and keeps_all(old @sound_kinds, @sound_kinds)
      and keeps_all(old @settings, @settings)
  }

spec fn keeps_all<K: Key, V: Equal + Copy>(before: Map<K, V>, after: Map<K, V>) -> Bool {
  every key, value in before { after.get(key) == value }
}

pub fn read(text: Str) -> Dump {
  var dump = Dump {}
  raw_lines = text.trim_prefix("\u{feff}").lines()
  if raw_lines.find_where(has_other_line_break) is some(index) {
    fail BadLine { line: index + 1, message: "end each line with LF or CR LF" }
  }

  lines = raw_lines.map(line => words_before_comment(line))
  for index, words in lines {
    word = words.first_where(word => word.has('#')) else continue
    message = "{quoted(word)} has a '#' in it; a comment needs a space before its '#'"
    fail BadLine { line: index + 1, message }
  }

  // Devices are read first, so that the lines can come in any order.
  for is_reading_devices in [true, false] {
    for index, words in lines {
      keyword = words.first() else continue
      line = index + 1
      {
        match DeviceKind.from_name(keyword) {
          some(kind) => if is_reading_devices { dump.add_device(kind, words[1..]) }
          none => if not is_reading_devices { dump.add_statement(keyword, words[1..], line) }
        }
      } catch mistake {
        fail BadLine { line, message: mistake.message }
      }
    }
  }

  dump
}

fn words_before_comment(line: Str) -> List<Str> {
  var words = line.words().list()
  if words.find_where(word => word.starts_with("#")) is some(index) { words.truncate(index) }
  words
}

// An editor may show what follows such a break as a statement, though it's inside a comment.
fn has_other_line_break(line: Str) -> Bool {
  line.trim().chars.any(c => c is '\r' | '\u{b}' | '\u{c}' | '\u{85}' | '\u{2028}' | '\u{2029}')
}

pub fn Dump.is_commentary(self, sound: Sound) -> Bool {
  @sound_kinds.get(sound.name) == :commentary
}

// True if a line of the dump mentions this port.
pub spec fn Dump.names(self, port: Port) -> Bool { @port_ids.has(port) }

pub fn Dump.has_sound(self, sound: Sound) -> Bool { @wiring.sounds.any((_, made) => made == sound) }

pub fn Dump.has_picture(self, name: Str) -> Bool {
  @wiring.pictures.any((_, shown) => shown.name == name)
}

// Returns the input that a row of the sheet names. If the dump doesn't have it, a port is added
// that's marked as missing, so that the row is still traced and reported.
pub fn Dump.server_input(edit self, server: Str, input: Str) -> PortId {
  // A row is never taken for one on an input that's spelled another way.
  claim @wiring.ports.get(Int(result)) == Port { device: server, name: input }

  port = Port { device: server, name: input }
  has_server = @devices.get(server)?.kind == :server
  if has_server and @port_ids.get(port) is some((known, _)) { return known }
  @wiring.ports.push(port)
  id = PortId.at(@wiring.ports, @wiring.ports.size - 1)
  @wiring.feeds[id] = Feed { supply: if has_server { :missing_input } else { :missing_server } }
  id
}

// Returns the change that an engineer would make by typing each line, or none if it makes no sense.
pub fn Dump.changes_made_by(self, lines: [Text]) -> List<Change?> {
  var scratch = copy self  // Reading a line adds any port that's new.
  var changes = List<Change?>()
  for line in lines {
    words = line.words().list()
    change: Change? = {
      match words {
        ["route", ..] => scratch.read_route(words[1..])
        ["shuffle", ..] => scratch.read_shuffle(words[1..])
        _ => none
      }
    } catch _ {
      none
    }

    changes.push(change)
  }

  changes
}

fn Dump.add_device(edit self, kind: DeviceKind, words: [Str]) {
  latency = match words {
    [_] => 0
    [_, "latency", amount] if kind != :server => read_milliseconds(amount)
    _ if kind == :server => fail usage("server NAME")
    _ => fail usage("{kind.name} NAME [latency MS]")
  }

  name = read_name(words[0])
  if @devices.has(name) {
    fail Mistake { message: "there's already a device named {name}" }
  }

  @devices[name] = Device { kind, latency }
}

fn Dump.add_statement(edit self, keyword: Str, words: [Str], line: Int) {
  match keyword {
    "sound" => @add_sound(words)
    "picture" => @add_picture(words)
    "pass" => @add_pass(words)
    "cable" => @add_cable(words)
    "spare" => @add_spare(words)
    "route" => @set(@read_route(words), line)
    "shuffle" => @set(@read_shuffle(words), line)
    _ => fail expected(
      "source, router, shuffler, server, sound, picture, pass, cable, spare, route or shuffle",
      keyword,
    )
  }
}

fn Dump.add_sound(edit self, words: [Str]) {
  [place, kind_word, name_word, side] =
    words else fail usage("sound SOURCE.OUTPUT:CHANNEL KIND NAME SIDE")

  (device, channel) = @split_device(place, :source)
  point = @read_point(device, channel, :output)
  kind = SoundKind.from_name(kind_word)
    else fail expected("camera, commentary, crowd or other", kind_word)
  name = read_name(name_word)
  if name == names.silence { fail Mistake { message: "a sound can't be named {name}" } }
  if @wiring.sounds.has(point) { fail Mistake { message: "{place} already has a sound" } }
  if @sound_kinds.get(name) is some(earlier) and earlier != kind {
    fail Mistake { message: "an earlier line says that {name} is {earlier.name} sound" }
  }

  @sound_kinds[name] = kind
  @wiring.sounds[point] = Sound { name, side: read_side(side) }
}

fn Dump.add_picture(edit self, words: [Str]) {
  delay = match words {
    [_, _] => 0
    [_, _, "delay", amount] => read_milliseconds(amount)
    _ => fail usage("picture SOURCE.OUTPUT NAME [delay MS]")
  }

  (source, name) = @split_device(words[0], :source)
  output = @add_port(source, name, :output)
  if @wiring.pictures.has(output) { fail Mistake { message: "{words[0]} already has a picture" } }
  @wiring.pictures[output] = Picture { name: read_picture_name(words[1]), delay }
}

fn Dump.add_pass(edit self, words: [Str]) {
  delay = match words {
    [_, "from", _] => 0
    [_, "from", _, "delay", amount] => read_milliseconds(amount)
    _ => fail usage("pass SHUFFLER.OUTPUT from INPUT [delay MS]")
  }

  (shuffler, name) = @split_device(words[0], :shuffler)
  output = @add_port(shuffler, name, :output)
  input = @add_port(shuffler, words[2], :input)
  if @wiring.passes.has(output) {
    fail Mistake { message: "{words[0]} already passes a picture" }
  }

  @wiring.passes[output] = Pass { input, delay }
}

fn Dump.add_cable(edit self, words: [Str]) {
  delay = match words {
    [_, "to", _] => 0
    [_, "to", _, "delay", amount] => read_milliseconds(amount)
    _ => fail usage("cable DEVICE.OUTPUT to DEVICE.INPUT [delay MS]")
  }

  output = @read_port(words[0], :output)
  @feed_input(words[2], Feed { supply: :cable(output), delay })
}

fn Dump.add_spare(edit self, words: [Str]) {
  [place] = words else fail usage("spare SERVER.INPUT")
  _ = @split_device(place, :server)
  @feed_input(place, Feed { supply: :spare })
}

fn Dump.feed_input(edit self, place: Str, feed: Feed) {
  input = @read_port(place, :input)
  if @wiring.feeds.get(input) is some(earlier) {
    state = if earlier.supply == :spare { "is already spare" } else { "already has a cable" }
    fail Mistake { message: "{place} {state}" }
  }

  @wiring.feeds[input] = feed
}

fn Dump.read_route(edit self, words: [Str]) -> Change {
  form = "route ROUTER.OUTPUT (from INPUT | off)"
  (router, output) = @split_device(words.first() else fail usage(form), :router)
  setting = Setting.route(@add_port(router, output, :output))
  choice: Choice = match words[1..] {
    ["off"] => :off
    ["from", input] => :whole_port(@add_port(router, input, :input))
    _ => fail usage(form)
  }

  Change { setting, choice }
}

fn Dump.read_shuffle(edit self, words: [Str]) -> Change {
  form = "shuffle SHUFFLER.OUTPUT:CHANNEL (from INPUT:CHANNEL [delay MS] | off)"
  (shuffler, output) = @split_device(words.first() else fail usage(form), :shuffler)
  setting = Setting.shuffle(@read_point(shuffler, output, :output))
  choice: Choice = match words[1..] {
    ["off"] => :off
    ["from", input] => :one_channel(@read_point(shuffler, input, :input), 0)
    ["from", input, "delay", amount] => {
      :one_channel(@read_point(shuffler, input, :input), read_milliseconds(amount))
    }
    _ => fail usage(form)
  }

  Change { setting, choice }
}

fn Dump.set(edit self, change: Change, line: Int) {
  Change { setting, choice } = change
  if @setting_lines.get(setting) is some(earlier) {
    fail Mistake { message: "this output was already set on line {earlier}" }
  }

  @settings[setting] = choice
  @setting_lines[setting] = line
}

// Splits "DEVICE.REST", where the device has to be of this kind.
fn Dump.split_device(self, word: Str, kind: DeviceKind) -> (Text, Text) {
  (name, some(rest)) = word.cut('.') else fail expected("DEVICE.PORT", word)
  actual = @device(name).kind
  if actual != kind {
    fail Mistake { message: "{name} is a {actual.name}, not a {kind.name}" }
  }

  (name, rest)
}

fn Dump.device(self, name: Str) -> Device {
  @devices.get(name) else fail Mistake { message: "no device is named {quoted(name)}" }
}

fn Dump.read_port(edit self, word: Str, direction: Direction) -> PortId {
  (device, some(name)) = word.cut('.') else fail expected("DEVICE.PORT", word)
  @add_port(device, name, direction)
}

fn Dump.read_point(edit self, device: Str, word: Str, direction: Direction) -> Point {
  (name, some(channel)) = word.cut(':') else fail expected("PORT:CHANNEL", word)
  Point { port: @add_port(device, name, direction), channel: read_audio_channel(channel) }
}

// Ports aren't declared. The first line that uses one settles whether it's an input or an output.
fn Dump.add_port(edit self, device_name: Str, name: Str, direction: Direction) -> PortId {
  Device { kind, latency } = @device(device_name)
  port = Port { device: device_name, name: read_name(name) }
  if @port_ids.get(port) is some((id, earlier)) {
    if earlier == direction { return id }
    fail Mistake { message: "{device_name}.{name} is an {earlier.name}, not an {direction.name}" }
  }

  supply: Supply? = match (kind, direction) {
    (:source, :input) | (:server, :output) => {
      fail Mistake { message: "{device_name} is a {kind.name}, so it has no {direction.name}s" }
    }
    (_, :input) => none
    (:source, :output) => :source
    (:router, :output) => :router
    (:shuffler, :output) => :shuffler
  }

  @wiring.ports.push(port)
  id = PortId.at(@wiring.ports, @wiring.ports.size - 1)
  @port_ids[port] = (id, direction)
  if supply is some(own) { @wiring.feeds[id] = Feed { supply: own, delay: latency } }
  id
}

fn usage(form: Str) -> Mistake { Mistake { message: "write this line as: {form}" } }
