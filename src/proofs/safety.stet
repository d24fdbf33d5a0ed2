// Under any mixture of the settings that agrees with the start, the path after n hops is at one of
// the positions of round n. It only ends if it meets the goal, so in the end every path has met it.
part of safety

spec type Walk = at(Point, Int) | ended(End, Int)

spec fn walk(wiring: Wiring, settings: Settings, start: Point, hops: Int) -> Walk {
  if hops <= 0 { return :at(start, 0) }
  so_far = walk(wiring, settings, start, hops - 1)
  :at(point, delay) = so_far else return so_far
  one_further(wiring.hop(settings, point), delay)
}

spec fn one_further(hop: Hop, delay: Int) -> Walk {
  match hop.upstream {
    :from(next) => :at(next, delay + hop.delay)
    :end(end) => :ended(end, delay + hop.delay)
  }
}

// True if the mixture makes and skips what the position took it to.
spec fn agrees(position: Position, before: Settings, mixed: Settings) -> Bool {
  (every setting in position.made { choice_for(mixed, setting) != choice_for(before, setting) })
    and (every setting in position.skipped {
      choice_for(mixed, setting) == choice_for(before, setting)
    })
}

spec fn covers(
  positions: Set<Position>,
  before: Settings,
  mixed: Settings,
  goal: Goal,
  walked: Walk,
) -> Bool {
  match walked {
    :at(point, delay) => any position in positions {
      position.point == point and position.delay == delay and agrees(position, before, mixed)
    }
    :ended(end, delay) => keeps(goal.promise, end, delay, goal.picture_delay)
      and any position in positions {
        position.point is none and position.delay == delay and agrees(position, before, mixed)
      }
  }
}

spec fn covers_all(
  wiring: Wiring,
  before: Settings,
  after: Settings,
  goal: Goal,
  start: Position,
  hops: Int,
  positions: Set<Position>,
) -> Bool {
  every mixed: Settings {
    if is_mixture(mixed, before, after)
        and agrees(start, before, mixed)
        and start.point is some(first) {
      covers(positions, before, mixed, goal, walk(wiring, mixed, first, hops))
    }
  }
}

spec fn leads_to(
  wiring: Wiring,
  before: Settings,
  after: Settings,
  goal: Goal,
  positions: Set<Position>,
  next: Set<Position>,
) -> Bool {
  every position in positions { is_advanced(wiring, before, after, goal, position, next) }
}

spec fn is_advanced(
  wiring: Wiring,
  before: Settings,
  after: Settings,
  goal: Goal,
  position: Position,
  next: Set<Position>,
) -> Bool {
  point = position.point else return next.has(position)
  (old_hop, new_hop) = (wiring.hop(before, point), wiring.hop(after, point))
  (made, skipped) = (position.made, position.skipped)
  if old_hop == new_hop { return lands(next, goal, position, made, skipped, old_hop) }

  setting = wiring.setting_at(point) else return false
  if made.has(setting) { return lands(next, goal, position, made, skipped, new_hop) }

  if skipped.has(setting) { return lands(next, goal, position, made, skipped, old_hop) }

  lands(next, goal, position, made + [setting], skipped, new_hop)
    and lands(next, goal, position, made, skipped + [setting], old_hop)
}

spec fn lands(
  next: Set<Position>,
  goal: Goal,
  from: Position,
  made: [Setting],
  skipped: [Setting],
  hop: Hop,
) -> Bool {
  delay = from.delay + hop.delay
  point: Point? = if hop.upstream is :from(further) { further } else { none }
  (if hop.upstream is :end(end) { keeps(goal.promise, end, delay, goal.picture_delay) })
    and any landed in next {
      landed.point == point
        and landed.delay == delay
        and landed.made == made
        and landed.skipped == skipped
    }
}

proof fn one_stays_covered(
  wiring: Wiring,
  before: Settings,
  after: Settings,
  mixed: Settings,
  goal: Goal,
  position: Position,
  point: Point,
  next: Set<Position>,
) {
  require position.point == point
  require is_mixture(mixed, before, after), agrees(position, before, mixed)
  require is_advanced(wiring, before, after, goal, position, next)
  claim covers(next, before, mixed, goal, one_further(wiring.hop(mixed, point), position.delay))

  // A hop reads at most one setting.
  spec is_made = wiring.setting_at(point) is some(setting)
    and choice_for(mixed, setting) != choice_for(before, setting)
  prove wiring.hop(mixed, point)
    == if is_made { wiring.hop(after, point) } else { wiring.hop(before, point) }
}

proof fn all_stay_covered(
  wiring: Wiring,
  before: Settings,
  after: Settings,
  goal: Goal,
  start: Position,
  hops: Int,
  positions: Set<Position>,
  next: Set<Position>,
) {
  require hops >= 0, covers_all(wiring, before, after, goal, start, hops, positions)
  require leads_to(wiring, before, after, goal, positions, next)
  claim covers_all(wiring, before, after, goal, start, hops + 1, next)

  prove every mixed: Settings {
    if is_mixture(mixed, before, after)
        and agrees(start, before, mixed)
        and start.point is some(first) {
      covers(next, before, mixed, goal, walk(wiring, mixed, first, hops + 1))
    }
  } by {
    prove every position in positions {
      if agrees(position, before, mixed) and position.point is some(point) {
        covers(next, before, mixed, goal, one_further(wiring.hop(mixed, point), position.delay))
      }
    } by {
      if position.point is some(point) {
        one_stays_covered(wiring, before, after, mixed, goal, position, point, next)
      }
    }
  }
}

// Returns the step of the trace that a walk is at, or the last one if the walk has ended.
spec fn step_index(trace: Trace, hops: Int) -> Int {
  if hops <= 0 { return 0 }
  index = step_index(trace, hops - 1)
  if index + 1 < trace.steps.size { return index + 1 }
  :loops_to(point) = trace.outcome else return index
  trace.steps.find_where(step => step.point == point) else index
}

proof fn walk_follows_trace(
  wiring: Wiring,
  settings: Settings,
  start: Point,
  trace: Trace,
  hops: Int,
) {
  require is_path(wiring, settings, start, trace)

  spec index = step_index(trace, hops)
  claim match walk(wiring, settings, start, hops) {
    :at(point, delay) => 0 <= index < trace.steps.size
      and trace.steps[index].point == point
      and (trace.outcome is :loops_to(_) or delay == trace.steps[..index].sum(step => step.delay))
    :ended(end, delay) => trace.outcome == :ends(end) and trace.delay == delay
  }

  if hops > 0 { walk_follows_trace(wiring, settings, start, trace, hops - 1) }
}

// True if every path from the start meets the goal, and has its end among these.
spec fn are_all_ends(
  wiring: Wiring,
  before: Settings,
  after: Settings,
  goal: Goal,
  start: Position,
  ends: Set<Position>,
) -> Bool {
  every mixed: Settings {
    every trace: Trace {
      if is_mixture(mixed, before, after)
          and agrees(start, before, mixed)
          and start.point is some(first)
          and is_path(wiring, mixed, first, trace) {
        trace.outcome is :ends(end) and covers(ends, before, mixed, goal, :ended(end, trace.delay))
      }
    }
  }
}

proof fn all_have_ended(
  wiring: Wiring,
  before: Settings,
  after: Settings,
  goal: Goal,
  start: Position,
  hops: Int,
  positions: Set<Position>,
) {
  require every position in positions { position.point is none }
  require covers_all(wiring, before, after, goal, start, hops, positions)
  claim are_all_ends(wiring, before, after, goal, start, positions)

  prove every mixed: Settings {
    every trace: Trace {
      if is_mixture(mixed, before, after)
          and agrees(start, before, mixed)
          and start.point is some(first)
          and is_path(wiring, mixed, first, trace) {
        trace.outcome is :ends(end)
          and covers(positions, before, mixed, goal, :ended(end, trace.delay))
      }
    }
  } by {
    if start.point is some(first) { walk_follows_trace(wiring, mixed, first, trace, hops) }
  }
}
