// Decides whether changes are safe. An engineer may make only some of them, in any order, so a
// correct channel has to stay correct under every mixture of the old settings and the new.
import ./dump { Dump }
import ./faults { is_correct, is_kept, is_no_worse, keeps }
import ./recording { Recording, is_recorded, record }
import ./sheet { Promise, Request }
import ./tracing { Trace, is_path }
import ./truck { End, Hop, Point, Setting, Settings, Wiring, choice_for, picture_on }

part proofs/safety

// How far a path has been followed, and which changes it took to be made or skipped on the way. It
// has to keep to those, since it can come back to a route on another channel.
type Position {
  point: Point?,  // none once the path has ended
  delay: i128 = 0,
  made: List<Setting> = [],
  skipped: List<Setting> = [],
}

// What every path has to end in.
type Goal { promise: Promise, picture_delay: i128? = none }

pub spec fn is_mixture(mixed: Settings, before: Settings, after: Settings) -> Bool {
  every setting: Setting {
    choice_for(mixed, setting) == choice_for(before, setting)
      or choice_for(mixed, setting) == choice_for(after, setting)
  }
}

pub spec fn is_always_correct(
  wiring: Wiring,
  before: Settings,
  after: Settings,
  request: Request,
) -> Bool {
  every mixed: Settings {
    every recording: Recording {
      if is_mixture(mixed, before, after) and is_recorded(wiring, mixed, request, recording) {
        is_correct(request.promise, recording)
      }
    }
  }
}

// True if no channel that's correct in the dump is spoiled on the way to these settings.
pub fn spoils_nothing(dump: Dump, requests: [Request], after: Settings) -> Bool {
  claim if result {
    every request in requests {
      if is_correct(request.promise, record(dump.wiring, dump.settings, request)) {
        is_always_correct(dump.wiring, dump.settings, after, request)
      }
    }
  }

  for request in requests {
    recording = record(dump.wiring, dump.settings, request)
    if faults.find(dump, request.promise, recording) is not none { continue }
    if not stays_correct(dump.wiring, dump.settings, after, request) { return false }
  }

  true
}

// True if no channel is worse with these settings than with the dump's.
pub fn worsens_nothing(dump: Dump, requests: [Request], after: Settings) -> Bool {
  claim result == every request in requests {
    is_no_worse(
      request.promise,
      record(dump.wiring, dump.settings, request),
      record(dump.wiring, after, request),
    )
  }

  requests.all(request => distance(dump, after, request) <= distance(dump, dump.settings, request))
}

fn distance(dump: Dump, settings: Settings, request: Request) -> Int {
  faults.distance(faults.find(dump, request.promise, record(dump.wiring, settings, request)))
}

pub fn stays_correct(wiring: Wiring, before: Settings, after: Settings, request: Request) -> Bool {
  claim if result { is_always_correct(wiring, before, after, request) }

  Request { point, promise } = request
  name = promise.timed_by()
    else return follow_all(wiring, before, after, Goal { promise }, Position { point }) is not none

  // The sound goes by the changes that its picture took to be made or skipped, so a route that
  // delays them both is safe.
  start = Position { point: picture_on(point.port) }
  pictures =
    follow_all(wiring, before, after, Goal { promise: :picture(name) }, start) else return false
  for picture in take pictures {
    goal = Goal { promise, picture_delay: picture.delay }
    sound = Position { ..picture, point, delay: 0 }
    if follow_all(wiring, before, after, goal, sound) is none { return false }
  }

  true
}

// Follows all the paths that a channel could take, side by side, one hop in each round. Only a
// change on the way forks a path, so there are few. Returns their ends, if they all meet the goal.
fn follow_all(
  wiring: Wiring,
  before: Settings,
  after: Settings,
  goal: Goal,
  start: Position,
) -> Set<Position>? {
  require start.point is not none and start.delay == 0
  claim if result is some(ends) { are_all_ends(wiring, before, after, goal, start, ends) }

  var positions = Set<Position>(), points = Set<Point>(), rounds = 0
  positions.add(start)
  while positions.any(position => position.point is not none) {
    // Every mixture's path is at one of these positions.
    invariant rounds >= 0 and covers_all(wiring, before, after, goal, start, rounds, positions)

    for position in positions {
      if position.point is some(point) { points.add(point) }
    }

    if rounds >= points.size { return none }  // Some path has come to a point twice, so it loops.
    next = try advance(wiring, before, after, goal, positions)
    proof all_stay_covered(wiring, before, after, goal, start, rounds, positions, next)
    positions = next
    rounds += 1
  }

  proof all_have_ended(wiring, before, after, goal, start, rounds, positions)
  positions
}

// Returns none if a path ends in this round without meeting the goal.
fn advance(
  wiring: Wiring,
  before: Settings,
  after: Settings,
  goal: Goal,
  positions: Set<Position>,
) -> Set<Position>? {
  claim if result is some(reached) { leads_to(wiring, before, after, goal, positions, reached) }

  var next = Set<Position>()
  for position in positions {
    if not branch(edit next, wiring, before, after, goal, position) { return none }
  }

  next
}

// Takes one hop, and both ways if it meets a change for the first time.
fn branch(
  edit next: Set<Position>,
  wiring: Wiring,
  before: Settings,
  after: Settings,
  goal: Goal,
  position: Position,
) -> Bool {
  claim every earlier in old next { next.has(earlier) }
  claim if result { is_advanced(wiring, before, after, goal, position, next) }

  point = position.point else {
    next.add(position)
    return true
  }

  (old_hop, new_hop) = (wiring.hop(before, point), wiring.hop(after, point))
  if old_hop == new_hop { return take_hop(edit next, goal, position, old_hop) }
  setting = wiring.setting_at(point) else panic("only a setting can change a hop")
  if position.made.has(setting) { return take_hop(edit next, goal, position, new_hop) }
  if position.skipped.has(setting) { return take_hop(edit next, goal, position, old_hop) }
  made = Position { ..position, made: position.made + [setting] }
  skipped = Position { ..position, skipped: position.skipped + [setting] }
  take_hop(edit next, goal, made, new_hop) and take_hop(edit next, goal, skipped, old_hop)
}

fn take_hop(edit next: Set<Position>, goal: Goal, position: Position, hop: Hop) -> Bool {
  claim every earlier in old next { next.has(earlier) }
  claim if result {
    lands(next, goal, position, position.made, position.skipped, hop)
  }

  delay = position.delay + hop.delay
  match hop.upstream {
    :from(point) => next.add(Position { ..position, point, delay })
    :end(end) => {
      if not is_kept(goal.promise, end, delay, goal.picture_delay) { return false }
      next.add(Position { ..position, point: none, delay })
    }
  }

  true
}
