// Looks for the best way to put one channel right. Nothing here has to be trusted for safety, since
// the finished plan is checked.
import ./draft { Draft, Effect, Row }
import ./faults
import ./reach { Reach }
import ./timing
import ./truck { Choice, Milliseconds, Point, PortId, Setting, Settings, Wiring }

// The offset is how far the channel would be from its promised delay.
pub data Repair { changes: Settings, effect: Effect, offset: i128 }

// The inputs of each device that have a cable.
pub type Inputs = Map<Text, List<PortId>>

pub fn cabled_inputs(wiring: Wiring) -> Inputs {
  var inputs = Map<Text, List<PortId>>()
  for port, feed in wiring.feeds {
    if feed.supply is :cable(_) {
      inputs.get_or_insert(wiring.ports[port].device, []).push(port)
    }
  }

  inputs
}

// If every repair that was found would spoil another channel, this returns the best of those.
pub fn best_repair(edit draft: Draft, inputs: Inputs, row: Row) -> Repair? {
  var repairs = List<Repair>()
  for changes in single_changes(draft, inputs, row) {
    repairs.append(completed(edit draft, changes, row))
  }

  repairs.min_by(repair => repair.rank())
}

// Lower is better. Ties go to the first, which is the nearest to the server and so affects least.
fn Repair.rank(self) -> (Int, Int, Int, Int, i128) {
  (@effect.spoiled.size, @changes.size, -@effect.fixed_count, -@effect.improved_count, @offset)
}

// Returns the repairs that consist of these changes, and any delays that they need.
fn completed(edit draft: Draft, changes: Settings, row: Row) -> List<Repair> {
  promise = copy draft.requests[row].promise
  trace = draft.preview(changes, row)
  candidates: List<Settings> = match (faults.find(draft.dump, promise, trace), promise) {
    (none, _) => [changes]
    (some(:out_of_step), :sound(_, due)) =>
      timing.adjustments(draft.dump.wiring, draft.settings, changes, trace, due)
    _ => []
  }

  candidates.map(candidate => Repair {
    changes: candidate,
    effect: draft.effect_of(candidate),
    offset: if promise is :sound(_, due) {
      (draft.preview(candidate, row).delay - due.delay).abs()
    } else {
      0
    },
  })
}

// Only a setting that's on a channel's path can make a difference to it by itself.
fn single_changes(draft: Draft, inputs: Inputs, row: Row) -> List<Settings> {
  wiring = draft.dump.wiring
  carriers = match draft.requests[row].promise {
    :sound(sound, _) => Reach(wiring, draft.settings, sound).points.keys()
    :silence => List<Point>()
  }

  var candidates: List<Settings> = [Map()]  // The path may be right, and only need a delay.
  for setting in draft.follow(row).settings(wiring) {
    ports = inputs.get(wiring.ports[setting.port()].device) else List<PortId>()
    delay = shuffle_delay(draft.settings, setting)
    choices: List<Choice> = match setting {
      :route(_) => ports.map(port => Choice.whole_port(port))
      :shuffle(_) => carriers
        .filter(point => ports.has(point.port))
        .map(point => Choice.one_channel(point, delay))
    }

    for choice in [Choice.off] + choices { candidates.push(Map.of_pairs([(setting, choice)])) }
  }

  candidates
}

fn shuffle_delay(settings: Settings, setting: Setting) -> Milliseconds {
  if settings.get(setting) is some(:one_channel(_, delay)) { delay } else { 0 }
}
