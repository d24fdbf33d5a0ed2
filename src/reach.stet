// Works forward from the sources of a sound or a picture, to find the points that carry it, then
// those that would after one change, then after two, and so on.
import ./truck {
  Channel, Choice, Point, PortId, Setting, Settings, Sound, Wiring, choice_for, picture_on,
}

// What a router or a shuffler can connect. Only inputs with a cable count, and only outputs that
// the dump mentions, since nothing says which others exist.
pub data Panel { inputs: List<PortId> = [], settings: List<Setting> = [] }

// The parts of the wiring that every search looks up.
pub type Layout {
  pub readonly wiring: read Wiring,
  panels: Map<Text, Panel> = Map(),
  cables: Map<PortId, List<PortId>> = Map(),
  passes: Map<PortId, List<PortId>> = Map(),  // the shuffler outputs that have each input's picture
}

pub fn Layout.new(wiring: Wiring, settings: Settings) -> Layout {
  var layout = Layout { wiring }
  for port, feed in wiring.feeds {
    edit panel = layout.panels.get_or_insert(wiring.ports[port].device, Panel {})
    match feed.supply {
      :cable(output) => {
        panel.inputs.push(port)
        layout.cables.get_or_insert(output, []).push(port)
      }
      :router => panel.settings.push(:route(port))
      :source | :shuffler | :spare | :missing_server | :missing_input => {}
    }
  }

  for output, pass in wiring.passes { layout.passes.get_or_insert(pass.input, []).push(output) }
  for setting, _ in settings {
    if setting is :shuffle(point) {
      layout.panels[wiring.ports[point.port].device].settings.push(setting)
    }
  }

  layout
}

// The port has to be an output, or an input with a cable.
pub fn Layout.panel(self, port: PortId) -> read Panel { @panels[@device(port)] }

pub fn Layout.device(self, port: PortId) -> Str { @wiring.ports[port].device }

// Returns the choice that takes sound from this input, and keeps any delay that's set.
pub fn selecting(settings: Settings, setting: Setting, input: Point) -> Choice {
  if setting is :route(_) { return :whole_port(input.port) }
  :one_channel(input, choice_for(settings, setting).delay())
}

// How the sound or picture gets to a point.
type Link = source | carried(from: Point) | switched(from: Point, setting: Setting)

pub type Reach {
  // The inputs that were reached last, which all need the same number of changes.
  pub readonly newest_inputs: List<Point> = [],
  links: Map<Point, Link> = Map(),
  routes: Map<PortId, List<PortId>> = Map(),  // the outputs that select each input
  shuffles: Map<Point, List<Point>> = Map(),  // the same for shuffles

  // A second way into a device leads nowhere new. A router has to be entered on each channel.
  entered: Set<(Text, Channel?)> = Set(),
}

pub fn Reach.of_sound(layout: Layout, settings: Settings, sound: Sound) -> Reach {
  var reach = Reach.unstarted(settings), sources = Map<Point, Link>()
  for point, made in layout.wiring.sounds {
    if made == sound { sources[point] = :source }
  }

  reach.spread(layout, sources)
  reach
}

pub fn Reach.of_picture(layout: Layout, settings: Settings, name: Str) -> Reach {
  var reach = Reach.unstarted(settings), sources = Map<Point, Link>()
  for output, shown in layout.wiring.pictures {
    if shown.name == name { sources[picture_on(output)] = :source }
  }

  reach.spread(layout, sources)
  reach
}

fn Reach.unstarted(settings: Settings) -> Reach {
  var reach = Reach {}
  reach.shuffles.reserve(settings.size)
  for setting, choice in settings {
    match (setting, choice) {
      (:route(output), :whole_port(input)) => reach.routes.get_or_insert(input, []).push(output)
      (:shuffle(output), :one_channel(input, _)) =>
        reach.shuffles.get_or_insert(input, []).push(output)
      _ => {}
    }
  }

  reach
}

// Goes one change further, wherever a setting may select an input.
pub fn Reach.widen(edit self, layout: Layout, may_select: fn(Setting, Point) -> Bool) {
  var outputs = Map<Point, Link>()
  for input in replace(edit @newest_inputs, []) {
    settings = layout.panel(input.port).settings
    first = settings.first() else continue
    if first is :shuffle(_) and input.channel is :picture { continue }
    entry: (Text, Channel?) =
      (layout.device(input.port), if first is :route(_) { input.channel } else { none })
    if @entered.has(entry) { continue }
    @entered.add(entry)
    for setting in settings {
      output = match setting {
        :route(port) => Point { ..input, port }
        :shuffle(point) => point
      }

      if @links.has(output) { continue }
      if may_select(setting, input) { outputs[output] = :switched(input, setting) }
    }
  }

  @spread(layout, outputs)
}

// Returns the changes that bring the sound or picture to a point that has been reached.
pub fn Reach.changes_to(self, settings: Settings, target: Point) -> Settings {
  var changes = Map<Setting, Choice>(), point = target
  loop {
    match @links[point] {
      :source => return changes
      :carried(from) => point = from
      :switched(from, setting) => {
        changes[setting] = selecting(settings, setting, from)
        point = from
      }
    }
  }
}

// Adds these points, and all that they already feed. If one feeds another, that keeps its own link,
// since a change there is nearer to the server and affects fewer channels.
fn Reach.spread(edit self, layout: Layout, starts: Map<Point, Link>) {
  var pending = starts.map((point, link) => (point, link)).reversed()
  while pending.pop() is some((point, link)) {
    if @links.has(point) { continue }
    @links[point] = starts.get(point) else link
    if layout.wiring.feeds[point.port].supply is :cable(_) { @newest_inputs.push(point) }
    if (layout.cables.get(point.port) else @routes.get(point.port)) is some(ports) {
      for port in ports { pending.push((Point { ..point, port }, :carried(point))) }
    }

    if point.channel is :picture {
      outputs = layout.passes.get(point.port) else continue
      for output in outputs { pending.push((picture_on(output), :carried(point))) }
    } else if @shuffles.get(point) is some(outputs) {
      for output in outputs { pending.push((output, :carried(point))) }
    }
  }
}
