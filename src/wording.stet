// Writes sounds, points and settings as the dump does.
import ./names
import ./truck { Channel, Choice, Point, PortId, Setting, Sound, Wiring }

pub fn sound_name(sound: Sound) -> Text {
  if sound.side == :mono { sound.name } else { "{sound.name} {sound.side.name}" }
}

pub fn channel_name(channel: Channel) -> Text {
  if channel is :audio(number) { "{number}" } else { names.picture }
}

pub fn port_name(wiring: Wiring, id: PortId) -> Text {
  "{wiring.ports[id].device}.{wiring.ports[id].name}"
}

pub fn point_name(wiring: Wiring, point: Point) -> Text {
  "{port_name(wiring, point.port)}:{channel_name(point.channel)}"
}

pub fn setting_name(wiring: Wiring, setting: Setting) -> Text {
  match setting {
    :route(output) => "route {port_name(wiring, output)}"
    :shuffle(output) => "shuffle {point_name(wiring, output)}"
  }
}

// Returns the line of a dump that makes this choice.
pub fn setting_line(wiring: Wiring, setting: Setting, choice: Choice) -> Text {
  selection = match choice {
    :off => "off"
    :whole_port(input) => "from {wiring.ports[input].name}"
    :one_channel(input, 0) => "from {wiring.ports[input.port].name}:{channel_name(input.channel)}"
    :one_channel(input, delay) =>
      "from {wiring.ports[input.port].name}:{channel_name(input.channel)} delay {delay}"
  }

  "{setting_name(wiring, setting)} {selection}"
}
