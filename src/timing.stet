// Proposes shuffle delays that bring a channel into step.
import ./tracing { Trace }
import ./truck { Choice, Milliseconds, Point, Setting, Settings, Wiring }

data Stage { setting: Setting, input: Point, delay: Milliseconds }

// Returns each way to add delay changes to `changes`, which gave this trace. The promised delay is
// tried, and so is the nearest that's tolerated, which does least to channels that share a shuffle.
pub fn adjustments(
  wiring: Wiring,
  settings: Settings,
  changes: Settings,
  trace: Trace,
  due: i128,
  tolerance: Milliseconds,
) -> List<Settings> {
  stages = trace.settings(wiring).filter_map(setting => {
    :one_channel(input, delay) =
      try (changes.get(setting) else settings.get(setting)) else return none
    Stage { setting, input, delay }
  })

  var shifts: List<i128> = [due - trace.delay]
  shifts.push_unique(if shifts[0] > 0 { shifts[0] - tolerance } else { shifts[0] + tolerance })
  var adjusted = List<Settings>()
  for shift in shifts {
    for first in 0..stages.size {
      if shifted(copy changes, stages[first..], shift) is some(found) { adjusted.push(found) }
    }
  }

  adjusted
}

// Shifts the first stage's delay. That can't go below 0 or above what a dump can say, so what's
// left goes to the next.
fn shifted(take changes: Settings, stages: [Stage], shift: i128) -> Settings? {
  var left = shift
  for stage in stages {
    delay = Milliseconds(min(max(stage.delay + left, 0), Int.max_value()))
    if delay != stage.delay { changes[stage.setting] = :one_channel(stage.input, delay) }
    left -= delay - stage.delay
    if left == 0 { return changes }
  }

  none
}
