// Works forward from a sound's sources, to find the points that carry it.
import ./truck { Point, PortId, Settings, Sound, Wiring }

pub type Reach {
  pub readonly points: Set<Point> = Set(),
  port_listeners: Map<PortId, List<PortId>> = Map(),  // the cables and routes that leave a port
  point_listeners: Map<Point, List<Point>> = Map(),   // the shuffles that take a point
}

pub fn Reach.new(wiring: Wiring, settings: Settings, sound: Sound) -> Reach {
  var reach = Reach {}
  for input, feed in wiring.feeds {
    if feed.supply is :cable(output) { reach.port_listeners.get_or_insert(output, []).push(input) }
  }

  for setting, choice in settings {
    match (setting, choice) {
      (:route(output), :whole_port(input)) =>
        reach.port_listeners.get_or_insert(input, []).push(output)
      (:shuffle(output), :one_channel(input, _)) =>
        reach.point_listeners.get_or_insert(input, []).push(output)
      _ => {}
    }
  }

  for point, made in wiring.sounds {
    if made == sound { reach.spread(point) }
  }

  reach
}

// Adds a point, and all that it feeds.
fn Reach.spread(edit self, start: Point) {
  var pending: List<Point> = [start]
  while pending.pop() is some(point) {
    if @points.has(point) { continue }
    @points.add(point)
    if @port_listeners.get(point.port) is some(ports) {
      for port in ports { pending.push(Point { ..point, port }) }
    }

    if @point_listeners.get(point) is some(outputs) { pending.extend(outputs) }
  }
}
