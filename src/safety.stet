// Decides whether changes are safe. An engineer may make only some of them, in any order, so a
// correct channel has to stay correct under every mixture of the old settings and the new.
import ./dump { Dump }
import ./faults { is_correct, is_kept, is_no_worse, keeps }
import ./sheet { Promise, Request }
import ./tracing { Trace, follow, is_path }
import ./truck { End, Hop, Point, Setting, Settings, Wiring, choice_for }

part proofs/safety

// How far a path has been followed, and which changes it took to be made or skipped on the way. It
// has to keep to those, since it can come back to a route on another channel.
type Position { point: Point, delay: i128, made: List<Setting> = [], skipped: List<Setting> = [] }

pub spec fn is_mixture(mixed: Settings, before: Settings, after: Settings) -> Bool {
  every setting: Setting {
    choice_for(mixed, setting) == choice_for(before, setting)
      or choice_for(mixed, setting) == choice_for(after, setting)
  }
}

pub spec fn is_always_correct(
  wiring: Wiring,
  before: Settings,
  after: Settings,
  request: Request,
) -> Bool {
  every mixed: Settings {
    every trace: Trace {
      if is_mixture(mixed, before, after) and is_path(wiring, mixed, request.point, trace) {
        is_correct(request.promise, trace)
      }
    }
  }
}

// True if no channel that's correct in the dump is spoiled on the way to these settings.
pub fn spoils_nothing(dump: Dump, requests: [Request], after: Settings) -> Bool {
  claim if result {
    every request in requests {
      if is_correct(request.promise, follow(dump.wiring, dump.settings, request.point)) {
        is_always_correct(dump.wiring, dump.settings, after, request)
      }
    }
  }

  for request in requests {
    trace = follow(dump.wiring, dump.settings, request.point)
    if faults.find(dump, request.promise, trace) is not none { continue }
    if not stays_correct(dump.wiring, dump.settings, after, request) { return false }
  }

  true
}

// True if no channel is worse with these settings than with the dump's.
pub fn worsens_nothing(dump: Dump, requests: [Request], after: Settings) -> Bool {
  claim result == every request in requests {
    is_no_worse(
      request.promise,
      follow(dump.wiring, dump.settings, request.point),
      follow(dump.wiring, after, request.point),
    )
  }

  requests.all(request => distance(dump, after, request) <= distance(dump, dump.settings, request))
}

fn distance(dump: Dump, settings: Settings, request: Request) -> Int {
  faults.distance(faults.find(dump, request.promise, follow(dump.wiring, settings, request.point)))
}

// Follows all the paths that the channel could take, side by side, one hop in each round. Only a
// change on the way forks a path, so there are few.
pub fn stays_correct(wiring: Wiring, before: Settings, after: Settings, request: Request) -> Bool {
  claim if result { is_always_correct(wiring, before, after, request) }

  var positions = Set<Position>(), points = Set<Point>(), rounds = 0
  positions.add(Position { point: request.point, delay: 0 })
  while not positions.is_empty() {
    // Every mixture's path is at one of these positions, or has already kept the promise.
    invariant rounds >= 0 and covers_all(wiring, before, after, request, rounds, positions)

    for position in positions { points.add(position.point) }
    if rounds >= points.size { return false }  // Some path has come to a point twice, so it loops.
    next = advance(wiring, before, after, request.promise, positions) else return false
    proof all_stay_covered(wiring, before, after, request, rounds, positions, next)
    positions = next
    rounds += 1
  }

  proof all_have_ended(wiring, before, after, request, rounds, positions)
  true
}

// Returns none if a path ends in this round without keeping the promise.
fn advance(
  wiring: Wiring,
  before: Settings,
  after: Settings,
  promise: Promise,
  positions: Set<Position>,
) -> Set<Position>? {
  claim if result is some(reached) { leads_to(wiring, before, after, promise, positions, reached) }

  var next = Set<Position>()
  for position in positions {
    if not branch(edit next, wiring, before, after, promise, position) { return none }
  }

  next
}

// Takes one hop, and both ways if it meets a change for the first time.
fn branch(
  edit next: Set<Position>,
  wiring: Wiring,
  before: Settings,
  after: Settings,
  promise: Promise,
  position: Position,
) -> Bool {
  claim every earlier in old next { next.has(earlier) }
  claim if result { is_advanced(wiring, before, after, promise, position, next) }

  (old_hop, new_hop) = (wiring.hop(before, position.point), wiring.hop(after, position.point))
  if old_hop == new_hop { return take_hop(edit next, promise, position, old_hop) }
  setting = wiring.setting_at(position.point) else panic("only a setting can change a hop")
  if position.made.has(setting) { return take_hop(edit next, promise, position, new_hop) }
  if position.skipped.has(setting) { return take_hop(edit next, promise, position, old_hop) }
  made = Position { ..position, made: position.made + [setting] }
  skipped = Position { ..position, skipped: position.skipped + [setting] }
  take_hop(edit next, promise, made, new_hop) and take_hop(edit next, promise, skipped, old_hop)
}

fn take_hop(edit next: Set<Position>, promise: Promise, position: Position, hop: Hop) -> Bool {
  claim every earlier in old next { next.has(earlier) }
  claim if result {
    lands(next, promise, position, position.made, position.skipped, hop)
  }

  delay = position.delay + hop.delay
  match hop.upstream {
    :from(point) => next.add(Position { ..position, point, delay })
    :end(end) => return is_kept(promise, end, delay)
  }

  true
}
