// Tracing finishes because a path can only go on from a finite list of points, and stops at one
// that it has seen.
part of tracing

// Only a shuffle changes the channel.
spec fn possible_channels(settings: Settings, start: Point) -> [Channel] {
  [start.channel] + settings.values()
    .map(choice => if choice is :one_channel(input, _) { input.channel } else { start.channel })
}

spec fn possible_points(wiring: Wiring, settings: Settings, start: Point) -> [Point] {
  wiring.feeds.keys()
    .flat_map(port => possible_channels(settings, start).map(channel => Point { port, channel }))
}

proof fn stays_possible(wiring: Wiring, settings: Settings, start: Point, point: Point) {
  require possible_channels(settings, start).has(point.channel)
  claim if wiring.hop(settings, point).upstream is :from(next) {
    possible_points(wiring, settings, start).has(point)
      and possible_channels(settings, start).has(next.channel)
  }
}
