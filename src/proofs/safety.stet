// Under any mixture of the settings, the channel's path after n hops is at one of the positions of
// round n, or has already ended well. So once no positions are left, every path has ended well.
part of safety

spec type Walk = at(Point, Int) | ended(End, Int)

spec fn walk(wiring: Wiring, settings: Settings, start: Point, hops: Int) -> Walk {
  if hops <= 0 { return :at(start, 0) }
  so_far = walk(wiring, settings, start, hops - 1)
  :at(point, delay) = so_far else return so_far
  one_further(wiring.hop(settings, point), delay)
}

spec fn one_further(hop: Hop, delay: Int) -> Walk {
  match hop.upstream {
    :from(next) => :at(next, delay + hop.delay)
    :end(end) => :ended(end, delay + hop.delay)
  }
}

// True if the mixture makes and skips what the position took it to.
spec fn agrees(position: Position, before: Settings, mixed: Settings) -> Bool {
  (every setting in position.made { choice_for(mixed, setting) != choice_for(before, setting) })
    and (every setting in position.skipped {
      choice_for(mixed, setting) == choice_for(before, setting)
    })
}

spec fn covers(
  positions: Set<Position>,
  before: Settings,
  mixed: Settings,
  promise: Promise,
  walked: Walk,
) -> Bool {
  match walked {
    :at(point, delay) => any position in positions {
      position.point == point and position.delay == delay and agrees(position, before, mixed)
    }
    :ended(end, delay) => keeps(promise, end, delay)
  }
}

spec fn covers_all(
  wiring: Wiring,
  before: Settings,
  after: Settings,
  request: Request,
  hops: Int,
  positions: Set<Position>,
) -> Bool {
  every mixed: Settings {
    if is_mixture(mixed, before, after) {
      covers(positions, before, mixed, request.promise, walk(wiring, mixed, request.point, hops))
    }
  }
}

spec fn leads_to(
  wiring: Wiring,
  before: Settings,
  after: Settings,
  promise: Promise,
  positions: Set<Position>,
  next: Set<Position>,
) -> Bool {
  every position in positions { is_advanced(wiring, before, after, promise, position, next) }
}

spec fn is_advanced(
  wiring: Wiring,
  before: Settings,
  after: Settings,
  promise: Promise,
  position: Position,
  next: Set<Position>,
) -> Bool {
  (old_hop, new_hop) = (wiring.hop(before, position.point), wiring.hop(after, position.point))
  (made, skipped) = (position.made, position.skipped)
  if old_hop == new_hop {
    return lands(next, promise, position, made, skipped, old_hop)
  }

  setting = wiring.setting_at(position.point) else return false
  if made.has(setting) {
    return lands(next, promise, position, made, skipped, new_hop)
  }

  if skipped.has(setting) {
    return lands(next, promise, position, made, skipped, old_hop)
  }

  lands(next, promise, position, made + [setting], skipped, new_hop)
    and lands(next, promise, position, made, skipped + [setting], old_hop)
}

spec fn lands(
  next: Set<Position>,
  promise: Promise,
  from: Position,
  made: [Setting],
  skipped: [Setting],
  hop: Hop,
) -> Bool {
  match hop.upstream {
    :from(point) => any landed in next {
      landed.point == point
        and landed.delay == from.delay + hop.delay
        and landed.made == made
        and landed.skipped == skipped
    }
    :end(end) => keeps(promise, end, from.delay + hop.delay)
  }
}

proof fn one_stays_covered(
  wiring: Wiring,
  before: Settings,
  after: Settings,
  mixed: Settings,
  promise: Promise,
  position: Position,
  next: Set<Position>,
) {
  require is_mixture(mixed, before, after), agrees(position, before, mixed)
  require is_advanced(wiring, before, after, promise, position, next)
  claim covers(
    next,
    before,
    mixed,
    promise,
    one_further(wiring.hop(mixed, position.point), position.delay),
  )

  // A hop reads at most one setting.
  spec is_made = wiring.setting_at(position.point) is some(setting)
    and choice_for(mixed, setting) != choice_for(before, setting)
  prove wiring.hop(mixed, position.point)
    == if is_made { wiring.hop(after, position.point) } else { wiring.hop(before, position.point) }
}

proof fn all_stay_covered(
  wiring: Wiring,
  before: Settings,
  after: Settings,
  request: Request,
  hops: Int,
  positions: Set<Position>,
  next: Set<Position>,
) {
  require hops >= 0, covers_all(wiring, before, after, request, hops, positions)
  require leads_to(wiring, before, after, request.promise, positions, next)
  claim covers_all(wiring, before, after, request, hops + 1, next)

  prove every mixed: Settings {
    if is_mixture(mixed, before, after) {
      covers(next, before, mixed, request.promise, walk(wiring, mixed, request.point, hops + 1))
    }
  } by {
    prove every position in positions {
      if agrees(position, before, mixed) {
        covers(
          next,
          before,
          mixed,
          request.promise,
          one_further(wiring.hop(mixed, position.point), position.delay),
        )
      }
    } by {
      one_stays_covered(wiring, before, after, mixed, request.promise, position, next)
    }
  }
}

// Returns the step of the trace that a walk is at, or the last one if the walk has ended.
spec fn step_index(trace: Trace, hops: Int) -> Int {
  if hops <= 0 { return 0 }
  index = step_index(trace, hops - 1)
  if index + 1 < trace.steps.size { return index + 1 }
  :loops_to(point) = trace.outcome else return index
  trace.steps.find_where(step => step.point == point) else index
}

proof fn walk_follows_trace(
  wiring: Wiring,
  settings: Settings,
  start: Point,
  trace: Trace,
  hops: Int,
) {
  require is_path(wiring, settings, start, trace)

  spec index = step_index(trace, hops)
  claim match walk(wiring, settings, start, hops) {
    :at(point, delay) => 0 <= index < trace.steps.size
      and trace.steps[index].point == point
      and (trace.outcome is :loops_to(_) or delay == trace.steps[..index].sum(step => step.delay))
    :ended(end, delay) => trace.outcome == :ends(end) and trace.delay == delay
  }

  if hops > 0 { walk_follows_trace(wiring, settings, start, trace, hops - 1) }
}

proof fn all_have_ended(
  wiring: Wiring,
  before: Settings,
  after: Settings,
  request: Request,
  hops: Int,
  positions: Set<Position>,
) {
  require positions.is_empty(), covers_all(wiring, before, after, request, hops, positions)
  claim is_always_correct(wiring, before, after, request)

  prove every mixed: Settings {
    every trace: Trace {
      if is_mixture(mixed, before, after) and is_path(wiring, mixed, request.point, trace) {
        is_correct(request.promise, trace)
      }
    }
  } by {
    walk_follows_trace(wiring, mixed, request.point, trace, hops)
  }
}
