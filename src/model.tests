// A slow, plain model of a small truck, which works on the dump's words and shares no code with the
// program.
import random { Rng }

pub data Truck {
  cables: Map<Text, (Text, Int)>,  // the output and the delay behind each input
  settings: Map<Text, Text>,       // such as "route R1.o1" and "from i2"
  latencies: Map<Text, Int>,
  sounds: Map<Text, Text>,
  servers: List<Text> = ["V"],
  spares: List<Text> = [],                   // the server inputs that the dump says have no cable
  pictures: Map<Text, (Text, Int)> = Map(),  // the name and the delay on each source output
  passes: Map<Text, (Text, Int)> = Map(),    // the input and the delay behind each shuffler output
}

// The picture is channel 0 here, and what it shows is written as "picture NAME".
pub const picture = 0

pub data Heard { sound: Text, delay: Int, path: Text }

pub data Wish {
  input: Text,
  channel: Int,
  sound: Text,
  delay: Int,
  tolerance: Int,
  timed_by: Text? = none,
}

const latencies = Map<Text, Int>.of_pairs([("S", 2), ("R1", 0), ("R2", 1), ("H1", 0), ("H2", 3)])
const switches: List<Text> = ["R1", "H1", "R2", "H2"]
pub const server_inputs: List<Text> = ["V.i1", "V.i2", "V.i3"]

pub const sounds = Map<Text, Text>.of_pairs([
  ("S.o1:1", "cam left"),
  ("S.o1:2", "cam right"),
  ("S.o2:1", "english mono"),
  ("S.o2:2", "crowd mono"),
  ("S.o3:2", "crowd mono"),
])

pub fn pick(edit rng: Rng, options: [Text]) -> Text { options[rng.below(options.size)] }

// Most cables come from earlier equipment. A few are missing, or go backward and can make loops.
pub fn random_truck(edit rng: Rng) -> Truck {
  var truck = Truck { cables: Map(), settings: Map(), latencies, sounds }
  var outputs: List<Text> = ["S.o1", "S.o2", "S.o3"]
  for device in switches + ["V"] {
    for input in 1..=3 {
      roll = rng.below(12)
      if roll == 0 { continue }
      from = if roll == 1 {
        "{pick(edit rng, switches)}.o1"
      } else {
        pick(edit rng, outputs.last_items(4))
      }

      truck.cables["{device}.i{input}"] = (from, max(rng.below(8) - 5, 0))
    }

    if device == "V" { continue }
    for output in ["{device}.o1", "{device}.o2"] {
      outputs.push(output)
      names: List<Text> = if device.starts_with("R") {
        ["route {output}"]
      } else {
        ["shuffle {output}:1", "shuffle {output}:2"]
      }

      for name in names { truck.settings[name] = pick(edit rng, choices(name)) }
    }
  }

  truck.spares = server_inputs.filter(input => not truck.cables.has(input))
  truck
}

// One picture has a sound's name and is shown twice, and a few outputs have none.
pub fn with_pictures(edit rng: Rng, take truck: Truck) -> Truck {
  for (output, name) in [("S.o1", "cam"), ("S.o2", "wide"), ("S.o3", "cam")] {
    if rng.below(12) > 0 { truck.pictures[output] = (name, rng.below(2) * rng.below(6)) }
  }

  for output in ["H1.o1", "H1.o2", "H2.o1", "H2.o2"] {
    if rng.below(12) > 0 {
      truck.passes[output] = ("i{1 + rng.below(3)}", rng.below(2) * rng.below(6))
    }
  }

  truck
}

pub fn choices(setting: Str) -> List<Text> {
  var all: List<Text> = ["off"]
  for input in 1..=3 {
    if setting.starts_with("route") {
      all.push("from i{input}")
      continue
    }

    for rest in ["1", "2", "1 delay 2", "2 delay 5"] { all.push("from i{input}:{rest}") }
  }

  all
}

pub fn Truck.dump_text(self) -> Text {
  var text = @servers.map(server => "server {server}\n").join("")
  for device, latency in @latencies {
    kind = if device == "S" {
      "source"
    } else if device.starts_with("R") {
      "router"
    } else {
      "shuffler"
    }

    text.add("{kind} {device} latency {latency}\n")
  }

  for point, sound in @sounds {
    text.add(
      "sound {point} {if sound == "english mono" { "commentary" } else { "other" }} {sound}\n"
    )
  }

  for input, (output, delay) in @cables { text.add("cable {output} to {input} delay {delay}\n") }
  for output, (name, delay) in @pictures { text.add("picture {output} {name} delay {delay}\n") }
  for output, (input, delay) in @passes { text.add("pass {output} from {input} delay {delay}\n") }
  for input in @spares { text.add("spare {input}\n") }
  for name, choice in @settings { text.add("{name} {choice}\n") }
  text
}

fn number(word: Str?) -> Int {
  (word else "0").to_int() else panic("the model wrote a number")
}

fn channel_word(channel: Int) -> Text {
  if channel == picture { "picture" } else { "{channel}" }
}

// The sound is "silence" or "loop" if the path reaches no source.
pub fn Truck.listen(self, port: Str, channel: Int, seen: [Text] = []) -> Heard {
  here = "{port}:{channel_word(channel)}"
  if seen.has(here) {
    return Heard { sound: "loop", delay: 0, path: "loops back to {here}" }
  }

  silent = Heard { sound: "silence", delay: 0, path: here }
  device = port.cut('.').0
  var from = "", from_channel = channel, delay = 0
  if port.contains(".i") {
    (output, cable_delay) = @cables.get(port)
      else return Heard { ..silent, path: "{here}, which has no cable" }
    from = output
    delay = cable_delay
  } else if channel == picture and not device.starts_with("R") {
    (word, own_delay) = (@pictures.get(port) else @passes.get(port))
      else return Heard { ..silent, path: "{here}, which carries no picture" }
    delay = @latencies[device] + own_delay
    if device == "S" {
      return Heard { sound: "picture {word}", delay, path: "{here} (+{delay} ms)" }
    }

    from = "{device}.{word}"
  } else if device == "S" {
    sound = @sounds.get(here) else return Heard { ..silent, path: "{here}, which carries no sound" }
    return Heard { sound, delay: 2, path: "{here} (+2 ms)" }
  } else {
    words =
      (@settings.get("route {port}") else @settings.get("shuffle {here}") else "off").words().list()
    if words[0] == "off" {
      return Heard { ..silent, path: "{here}, which is switched off" }
    }

    (input, selected) = words[1].cut(':')
    from = "{device}.{input}"
    if selected is not none { from_channel = number(selected) }
    delay = @latencies[device] + number(words.get(3))
  }

  rest = @listen(from, from_channel, (copy seen) + [here])
  step = if delay == 0 { here } else { "{here} (+{delay} ms)" }
  Heard { sound: rest.sound, delay: delay + rest.delay, path: "{step} <- {rest.path}" }
}

// Starts with the one that's nearest to the server.
pub fn Truck.settings_on_path(self, wish: Wish) -> List<Text> {
  @listen(wish.input, wish.channel).path
    .words()
    .map(word => word.trim_suffix(","))
    .flat_map(
      point => ["route {point.cut(':').0}", "shuffle {point}"].filter(name => @settings.has(name))
    )
}

// Returns the delay that a sound is promised at, or none if it's timed by a picture that's wrong.
pub fn Truck.due(self, wish: Wish) -> Int? {
  promised = wish.timed_by else return wish.delay
  seen = @listen(wish.input, picture)
  if seen.sound == promised { seen.delay } else { none }
}

pub fn Truck.verdict(self, wish: Wish) -> Text {
  is_named = @cables.has(wish.input) or @spares.has(wish.input)
  if wish.sound == "silence" and not is_named { return "NO SUCH INPUT" }
  heard = @listen(wish.input, wish.channel)
  if heard.sound == wish.sound {
    if wish.sound == "silence" or wish.channel == picture { return "ok" }
    due = @due(wish) else return "NOT TIMED"
    return if (heard.delay - due).abs() <= wish.tolerance { "ok" } else { "OUT OF STEP" }
  }

  if wish.channel == picture and heard.sound != "loop" {
    return if heard.sound == "silence" { "NO PICTURE" } else { "WRONG PICTURE" }
  }

  match heard.sound {
    "loop" => "LOOP"
    "silence" => "SILENCE"
    "english mono" => "UNWANTED COMMENTARY"
    _ if heard.sound.cut(' ').0 == wish.sound.cut(' ').0 => "SWAPPED SIDES"
    _ => "WRONG SOUND"
  }
}

// Promises what this truck records, apart from its loops.
pub fn Truck.wishes(self, tolerance: Int) -> List<Wish> {
  var wishes = List<Wish>()
  for input in server_inputs {
    for channel in 1..=2 {
      heard = @listen(input, channel)
      sound = if heard.sound == "loop" { continue } else { heard.sound }
      wishes.push(Wish { input, channel, sound, delay: heard.delay, tolerance })
    }
  }

  wishes
}

// Adds a row for each picture that this truck records, and times most of that input's sounds by it.
// Their tolerance grows until they're in step.
pub fn Truck.with_picture_rows(self, edit rng: Rng, take wishes: List<Wish>) -> List<Wish> {
  for input in Set.of(wishes.map(wish => copy wish.input)) {
    seen = @listen(input, picture)
    if not seen.sound.starts_with("picture ") { continue }
    for edit wish in wishes {
      if wish.input != input or rng.below(4) == 0 { continue }
      wish.timed_by = seen.sound
      wish.tolerance = max(wish.tolerance, (wish.delay - seen.delay).abs())
    }

    row = Wish { input, channel: picture, sound: seen.sound, delay: 0, tolerance: 0 }
    wishes.insert(rng.below(wishes.size + 1), row)
  }

  wishes
}

// Moves some of the inputs, with their rows, to two more servers, whose names begin with the
// first's.
pub fn spread_out(edit rng: Rng, edit truck: Truck, edit wishes: List<Wish>) {
  truck.servers = ["V", "V1", "V10"]
  for input in Set.of(wishes.map(wish => copy wish.input)) {
    moved = "{pick(edit rng, truck.servers)}{input.trim_prefix("V")}"
    if truck.cables.swap_remove(input) is some(cable) { truck.cables[moved] = cable }
    if truck.spares.find(input) is some(index) { truck.spares[index] = moved }
    for edit wish in wishes {
      if wish.input == input { wish.input = moved }
    }
  }
}

pub fn Wish.server(self) -> Text { @input.cut('.').0 }

pub fn Wish.name(self) -> Text { "{@input}:{channel_word(@channel)}" }

pub fn Wish.its_picture(self) -> Wish { Wish { ..self, channel: picture } }

pub fn Wish.row(self) -> Text {
  place = "{@input.replace(".", ",")},{channel_word(@channel)}"
  if @channel == picture { return "{place},{@sound.trim_prefix("picture ")},,," }
  sound = if @sound == "silence" { "silence," } else { @sound.replace(" ", ",") }
  "{place},{sound},{if @timed_by is none { "{@delay}" } else { "picture" }},{@tolerance}"
}
