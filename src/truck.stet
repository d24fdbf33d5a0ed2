// A truck's equipment: the wiring, which is fixed, and the settings, which an engineer can change.

pub type Milliseconds = Int where it >= 0
pub type Channel = Int where it >= 1
pub type PortId = index of Wiring.ports

pub type Side = left | right | mono
pub data Sound { name: Text, side: Side }

// A connector on a device. It carries any number of audio channels.
pub data Port { device: Text, name: Text }

// One audio channel of one port.
pub data Point { port: PortId, channel: Channel }

// Where a port gets its sound. A spare is a server's input that the dump says has no cable. A
// missing server or input is one that the sheet names and the dump doesn't.
pub type Supply =
  | cable(PortId)
  | source
  | router
  | shuffler
  | spare
  | missing_server
  | missing_input

// The delay is the cable's for an input, and the device's latency for an output.
pub data Feed { supply: Supply, delay: Milliseconds = 0 }

pub data Wiring {
  ports: List<Port> = [],
  feeds: Map<PortId, Feed> = Map(),  // An input with no cable has no feed, unless it's a spare.
  sounds: Map<Point, Sound> = Map(),
}

// A router switches all of an output's channels together, and a shuffler sets each one by itself.
pub type Setting = route(PortId) | shuffle(Point)

pub type Choice = off | whole_port(PortId) | one_channel(input: Point, delay: Milliseconds)

pub data Change { setting: Setting, choice: Choice }

// A setting that isn't listed is off.
pub type Settings = Map<Setting, Choice>

// Why a path goes no further.
pub type End =
  | sound(Sound)
  | no_cable
  | switched_off
  | unused_channel
  | missing_server
  | missing_input

pub type Upstream = from(Point) | end(End)

// One step towards the source. Delays are added as i128s, so that no sum of them can overflow.
pub data Hop { upstream: Upstream, delay: i128 = 0 }

pub spec fn Hop.leads_to(self, port: PortId, channel: Int, delay: Int) -> Bool {
  @upstream is :from(point) and point.port == port and point.channel == channel and @delay == delay
}

pub spec fn Hop.ends_in(self, end: End, delay: Int) -> Bool {
  @upstream == :end(end) and @delay == delay
}

// Says where a point gets its sound, and how long the sound takes to reach it from there.
pub fn Wiring.hop(self, settings: Settings, point: Point) -> Hop {
  // An input with no cable is silent, and a server or an input that isn't there records nothing.
  claim if not @feeds.has(point.port) { result.ends_in(:no_cable, 0) }
  claim if @feeds.get(point.port)?.supply == :spare { result.ends_in(:no_cable, 0) }
  claim if @feeds.get(point.port)?.supply == :missing_server { result.ends_in(:missing_server, 0) }
  claim if @feeds.get(point.port)?.supply == :missing_input { result.ends_in(:missing_input, 0) }

  // A cable keeps the channel, and adds its own delay.
  claim if @feeds.get(point.port) is some(Feed { supply: :cable(output), delay }) {
    result.leads_to(output, point.channel, delay)
  }

  // A source gives the sound that's on that very channel, after its latency.
  claim if @feeds.get(point.port) is some(Feed { supply: :source, delay: latency }) {
    match @sounds.get(point) {
      some(sound) => result.ends_in(:sound(sound), latency)
      none => result.ends_in(:unused_channel, 0)
    }
  }

  // A router takes the same channel of the input that's selected, and adds its latency.
  claim if @feeds.get(point.port) is some(Feed { supply: :router, delay: latency }) {
    match settings.get(:route(point.port)) {
      none | some(:off) => result.ends_in(:switched_off, 0)
      some(:whole_port(input)) => result.leads_to(input, point.channel, latency)
      some(:one_channel(_, _)) => true  // A dump can't say this.
    }
  }

  // A shuffler takes the channel that's selected, and adds its latency and the shuffle's delay.
  claim if @feeds.get(point.port) is some(Feed { supply: :shuffler, delay: latency }) {
    match settings.get(:shuffle(point)) {
      none | some(:off) => result.ends_in(:switched_off, 0)
      some(:one_channel(input, delay)) =>
        result.leads_to(input.port, input.channel, latency + delay)
      some(:whole_port(_)) => true  // A dump can't say this.
    }
  }

  feed = @feeds.get(point.port) else return Hop { upstream: :end(:no_cable) }
  match feed.supply {
    :cable(output) => Hop { upstream: :from(Point { ..point, port: output }), delay: feed.delay }
    :source => {
      sound = @sounds.get(point) else return Hop { upstream: :end(:unused_channel) }
      Hop { upstream: :end(:sound(sound)), delay: feed.delay }
    }
    :spare => Hop { upstream: :end(:no_cable) }
    :missing_server => Hop { upstream: :end(:missing_server) }
    :missing_input => Hop { upstream: :end(:missing_input) }
    :router => switch_hop(choice_for(settings, :route(point.port)), point.channel, feed.delay)
    :shuffler => switch_hop(choice_for(settings, :shuffle(point)), point.channel, feed.delay)
  }
}

// Returns the setting that decides where a point gets its sound, if one does.
pub fn Wiring.setting_at(self, point: Point) -> Setting? {
  match (try @feeds.get(point.port)).supply {
    :router => :route(point.port)
    :shuffler => :shuffle(point)
    :cable(_) | :source | :spare | :missing_server | :missing_input => none
  }
}

pub fn Setting.port(self) -> PortId {
  match self {
    :route(port) => port
    :shuffle(point) => point.port
  }
}

pub fn Choice.delay(self) -> Milliseconds {
  if self is :one_channel(_, delay) { delay } else { 0 }
}

pub fn choice_for(settings: Settings, setting: Setting) -> Choice {
  settings.get(setting) else :off
}

fn switch_hop(choice: Choice, channel: Channel, latency: Milliseconds) -> Hop {
  match choice {
    :off => Hop { upstream: :end(:switched_off) }
    :whole_port(port) => Hop { upstream: :from(Point { port, channel }), delay: latency }
    :one_channel(input, delay) => Hop { upstream: :from(input), delay: i128(latency) + delay }
  }
}
