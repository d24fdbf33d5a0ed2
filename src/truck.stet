// A truck's equipment: the wiring, which is fixed, and the settings, which an engineer can change.

pub type Milliseconds = Int where it >= 0
pub type ChannelNumber = Int where it >= 1
pub type PortId = index of Wiring.ports

pub type Side = left | right | mono
pub data Sound { name: Text, side: Side }

// A connector on a device. It carries a picture, and any number of audio channels.
pub data Port { device: Text, name: Text }

pub type Channel = picture | audio(ChannelNumber)

// One channel of one port.
pub data Point { port: PortId, channel: Channel }

// Where a port gets its sound. A spare is a server's input that the dump says has no cable. A
// missing server or input is one that the sheet names and the dump doesn't.
pub type Supply =
  | cable(PortId)
  | source
  | router
  | shuffler
  | spare
  | missing_server
  | missing_input

// The delay is the cable's for an input, and the device's latency for an output.
pub data Feed { supply: Supply, delay: Milliseconds = 0 }

// What a source's output shows, and which input's picture a shuffler's output carries. Their delays
// come on top of the device's latency, and don't apply to sound.
pub data Picture { name: Text, delay: Milliseconds }
pub data Pass { input: PortId, delay: Milliseconds }

pub data Wiring {
  ports: List<Port> = [],
  feeds: Map<PortId, Feed> = Map(),  // An input with no cable has no feed, unless it's a spare.
  sounds: Map<Point, Sound> = Map(),
  pictures: Map<PortId, Picture> = Map(),
  passes: Map<PortId, Pass> = Map(),
}

// A router switches all of an output's channels together, and a shuffler sets each audio channel
// by itself.
pub type Setting = route(PortId) | shuffle(Point)

pub type Choice = off | whole_port(PortId) | one_channel(input: Point, delay: Milliseconds)

pub data Change { setting: Setting, choice: Choice }

// A setting that isn't listed is off.
pub type Settings = Map<Setting, Choice>

// Why a path goes no further.
pub type End =
  | sound(Sound)
  | picture(Text)
  | no_cable
  | switched_off
  | unused_channel
  | no_picture
  | missing_server
  | missing_input

pub type Upstream = from(Point) | end(End)

// One step towards the source. Delays are added as i128s, so that no sum of them can overflow.
pub data Hop { upstream: Upstream, delay: i128 = 0 }

pub spec fn Hop.leads_to(self, port: PortId, channel: Channel, delay: Int) -> Bool {
  @upstream is :from(point) and point.port == port and point.channel == channel and @delay == delay
}

pub spec fn Hop.ends_in(self, end: End, delay: Int) -> Bool {
  @upstream == :end(end) and @delay == delay
}

// Says where a point gets its sound or picture, and how long that takes to reach it from there.
pub fn Wiring.hop(self, settings: Settings, point: Point) -> Hop {
  // An input with no cable is silent, and a server or an input that isn't there records nothing.
  claim if not @feeds.has(point.port) { result.ends_in(:no_cable, 0) }
  claim if @feeds.get(point.port)?.supply == :spare { result.ends_in(:no_cable, 0) }
  claim if @feeds.get(point.port)?.supply == :missing_server { result.ends_in(:missing_server, 0) }
  claim if @feeds.get(point.port)?.supply == :missing_input { result.ends_in(:missing_input, 0) }

  // A cable keeps the channel, and adds its own delay.
  claim if @feeds.get(point.port) is some(Feed { supply: :cable(output), delay }) {
    result.leads_to(output, point.channel, delay)
  }

  // A source gives the sound that's on that very channel, after its latency.
  claim if @feeds.get(point.port) is some(Feed { supply: :source, delay: latency })
      and point.channel is :audio(_) {
    match @sounds.get(point) {
      some(sound) => result.ends_in(:sound(sound), latency)
      none => result.ends_in(:unused_channel, 0)
    }
  }

  // It gives that output's picture after its latency and the picture's own delay.
  claim if @feeds.get(point.port) is some(Feed { supply: :source, delay: latency })
      and point.channel is :picture {
    match @pictures.get(point.port) {
      some(picture) => result.ends_in(:picture(picture.name), latency + picture.delay)
      none => result.ends_in(:no_picture, 0)
    }
  }

  // A router takes the same channel of the input that's selected, and adds its latency.
  claim if @feeds.get(point.port) is some(Feed { supply: :router, delay: latency }) {
    match settings.get(:route(point.port)) {
      none | some(:off) => result.ends_in(:switched_off, 0)
      some(:whole_port(input)) => result.leads_to(input, point.channel, latency)
      some(:one_channel(_, _)) => true  // A dump can't say this.
    }
  }

  // A shuffler takes the channel that's selected, and adds its latency and the shuffle's delay.
  claim if @feeds.get(point.port) is some(Feed { supply: :shuffler, delay: latency })
      and point.channel is :audio(_) {
    match settings.get(:shuffle(point)) {
      none | some(:off) => result.ends_in(:switched_off, 0)
      some(:one_channel(input, delay)) =>
        result.leads_to(input.port, input.channel, latency + delay)
      some(:whole_port(_)) => true  // A dump can't say this.
    }
  }

  // Whatever is shuffled, it carries the picture that's passed, and adds its latency and the delay.
  claim if @feeds.get(point.port) is some(Feed { supply: :shuffler, delay: latency })
      and point.channel is :picture {
    match @passes.get(point.port) {
      some(pass) => result.leads_to(pass.input, :picture, latency + pass.delay)
      none => result.ends_in(:no_picture, 0)
    }
  }

  feed = @feeds.get(point.port) else return Hop { upstream: :end(:no_cable) }
  match feed.supply {
    :cable(output) => Hop { upstream: :from(Point { ..point, port: output }), delay: feed.delay }
    :source if point.channel is :picture => {
      picture = @pictures.get(point.port) else return Hop { upstream: :end(:no_picture) }
      Hop { upstream: :end(:picture(picture.name)), delay: i128(feed.delay) + picture.delay }
    }
    :source => {
      sound = @sounds.get(point) else return Hop { upstream: :end(:unused_channel) }
      Hop { upstream: :end(:sound(sound)), delay: feed.delay }
    }
    :spare => Hop { upstream: :end(:no_cable) }
    :missing_server => Hop { upstream: :end(:missing_server) }
    :missing_input => Hop { upstream: :end(:missing_input) }
    :router => switch_hop(choice_for(settings, :route(point.port)), point.channel, feed.delay)
    :shuffler if point.channel is :picture => {
      pass = @passes.get(point.port) else return Hop { upstream: :end(:no_picture) }
      Hop { upstream: :from(picture_on(pass.input)), delay: i128(feed.delay) + pass.delay }
    }
    :shuffler => switch_hop(choice_for(settings, :shuffle(point)), point.channel, feed.delay)
  }
}

// Returns the setting that decides where a point gets its sound or picture, if one does.
pub fn Wiring.setting_at(self, point: Point) -> Setting? {
  match (try @feeds.get(point.port)).supply {
    :router => :route(point.port)
    :shuffler => if point.channel is :picture { none } else { :shuffle(point) }
    :cable(_) | :source | :spare | :missing_server | :missing_input => none
  }
}

pub fn picture_on(port: PortId) -> Point { Point { port, channel: :picture } }

pub fn Setting.port(self) -> PortId {
  match self {
    :route(port) => port
    :shuffle(point) => point.port
  }
}

pub fn Choice.delay(self) -> Milliseconds {
  if self is :one_channel(_, delay) { delay } else { 0 }
}

pub fn choice_for(settings: Settings, setting: Setting) -> Choice {
  settings.get(setting) else :off
}

fn switch_hop(choice: Choice, channel: Channel, latency: Milliseconds) -> Hop {
  match choice {
    :off => Hop { upstream: :end(:switched_off) }
    :whole_port(port) => Hop { upstream: :from(Point { port, channel }), delay: latency }
    :one_channel(input, delay) => Hop { upstream: :from(input), delay: i128(latency) + delay }
  }
}
