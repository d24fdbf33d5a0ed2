// Follows a recorded channel back to its source.
import ./truck { Channel, End, Point, Setting, Settings, Wiring }

part proofs/tracing

// A point on a path, and the delay that's added on the way into it.
pub data Step { point: Point, delay: i128 }

pub type Outcome = ends(End) | loops_to(Point)

// The steps run from the recorded channel towards its source.
pub data Trace { steps: List<Step>, outcome: Outcome, delay: i128 }

// True if the trace is an unbroken path from start to where it ends, or first comes back on itself,
// and its delay is the sum of the delays on the way.
pub spec fn is_path(wiring: Wiring, settings: Settings, start: Point, trace: Trace) -> Bool {
  steps = trace.steps
  last = steps.last() else return false
  beyond = wiring.hop(settings, last.point).upstream
  steps[0].point == start
    and are_linked(wiring, settings, steps)
    and trace.delay == steps.sum(step => step.delay)
    and match trace.outcome {
      :ends(end) => beyond == :end(end)
      :loops_to(point) => beyond == :from(point) and any step in steps { step.point == point }
    }
}

// True if each step is fed by the next and has the equipment's delay, and no point comes twice.
pub spec fn are_linked(wiring: Wiring, settings: Settings, steps: [Step]) -> Bool {
  (every i in 1..steps.size {
    wiring.hop(settings, steps[i - 1].point).upstream == :from(steps[i].point)
  })
    and (every step in steps { step.delay == wiring.hop(settings, step.point).delay })
    and (every i in 0..steps.size {
      every j in 0..i { steps[i].point != steps[j].point }
    })
}

// A channel has only one path, so whatever is proved of a path is about the one that it really
// takes.
pub proof fn path_is_unique(wiring: Wiring, settings: Settings, start: Point, a: Trace, b: Trace) {
  require is_path(wiring, settings, start, a), is_path(wiring, settings, start, b)
  claim a == b

  prove every i in 0..min(a.steps.size, b.steps.size) { a.steps[i] == b.steps[i] }
}

// Enough steps for a path through a shuffler and two routes. The search traces millions of those.
const usual_length = 8

pub fn follow(wiring: Wiring, settings: Settings, start: Point) -> Trace {
  claim is_path(wiring, settings, start, result)
  claim terminates

  spec candidates = possible_points(wiring, settings, start)
  var steps = List<Step>(), seen = Set<Point>(), point = start, delay: i128 = 0
  steps.reserve(usual_length)
  seen.reserve(usual_length)
  loop {
    invariant are_linked(wiring, settings, steps)
    invariant delay == steps.sum(step => step.delay)
    invariant every step in steps { seen.has(step.point) }
    invariant every visited in seen {
      any step in steps { step.point == visited }
    }

    invariant if steps.last() is some(last) {
      steps[0].point == start and wiring.hop(settings, last.point).upstream == :from(point)
    } else {
      point == start
    }

    // The path stays among finitely many points, and each step uses one up.
    invariant possible_channels(settings, start).has(point.channel)
    decreases candidates.count(candidate => not seen.has(candidate))

    proof stays_possible(wiring, settings, start, point)
    if not seen.add(point) { return Trace { steps, outcome: :loops_to(point), delay } }
    hop = wiring.hop(settings, point)
    steps.push(Step { point, delay: hop.delay })
    delay += hop.delay
    match hop.upstream {
      :from(next) => point = next
      :end(end) => return Trace { steps, outcome: :ends(end), delay }
    }
  }
}

// The settings that the path passes through, starting with the one nearest to the server.
pub fn Trace.settings(self, wiring: Wiring) -> List<Setting> {
  @steps.filter_map(step => wiring.setting_at(step.point))
}
