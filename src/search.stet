// Looks for the best way to put one channel right. Nothing here has to be trusted for safety, since
// the finished plan is checked.
import ./draft { Draft, Effect, Row }
import ./faults
import ./reach { Layout, Reach, selecting }
import ./recording { Recording }
import ./sheet { Timing }
import ./timing
import ./tracing { Step, Trace }
import ./truck { Choice, Point, Setting, Settings }

pub data Repair {
  changes: Settings,
  change_count: Int,  // Putting a setting back as the dump has it doesn't count.
  effect: Effect,

  // The settings that the channel would newly share with wrong ones, whose repair it may then
  // block.
  borrowed_count: Int,
  fit: Fit,
}

// The part of a repair's worth that's judged in one way for a sound, and in another for a picture.
pub data Fit {
  shortfall: Shortfall?,
  moved_count: Int = 0,  // the right sounds that are moved, where that counts against it
  offset: i128 = 0,      // how far a sound would be from its promised delay
  route_count: Int = 0,  // on a picture's path
}

// What a repair leaves undone.
pub type Shortfall =
  | timing          // It brings the right sound, and no delay setting can finish the job.
  | stranded_sound  // It brings the right picture, and leaves a wrong sound there with no shuffle.

pub fn Repair.is_safe(self) -> Bool { @effect.spoiled.is_empty() }

pub fn Repair.is_complete(self) -> Bool { @fit.shortfall is none }

// Lower is better, and each field outranks those below it. Ties go to the first repair, which is
// the nearest to the server and so affects least.
data Rank {
  is_unsafe: Bool,
  is_incomplete: Bool,
  change_count: Int,
  spoiled_count: Int,
  moved_count: Int,  // A row that's right holds on to whatever it's moved onto.
  net_displaced_count: Int,
  borrowed_count: Int,
  minus_improved_count: Int,
  offset: i128,
  route_count: Int,
}

Rank is Ordered

fn Repair.rank(self) -> Rank {
  Rank {
    is_unsafe: not @is_safe(),
    is_incomplete: not @is_complete(),
    change_count: @change_count,
    spoiled_count: @effect.spoiled.size,
    moved_count: @fit.moved_count,
    net_displaced_count: @effect.displaced_count - @effect.fixed_count,
    borrowed_count: @borrowed_count,
    minus_improved_count: -@effect.improved_count,
    offset: @fit.offset,
    route_count: @fit.route_count,
  }
}

fn Repair.beats_any_with(self, change_count: Int) -> Bool {
  @is_safe() and @is_complete() and @change_count < change_count
}

// Tries one change of selection, and with `allows_detours`, more and more of them. If every repair
// that was found would spoil another channel, this returns the best of those. With `blamed`, it
// only finds repairs that change that setting on the path.
pub fn best_repair(
  edit draft: Draft,
  layout: Layout,
  row: Row,
  allows_detours: Bool,
  blamed: Setting? = none,
) -> Repair? {
  if draft.fault(row) == :not_timed { return none }  // It's the picture that needs a repair.
  now = draft.follow(row)
  var best: Repair? = none
  for changes in blind_changes(layout, draft.settings, free_steps(layout, now.trace, blamed)) {
    consider(edit best, edit draft, changes, row, blamed)
  }

  // Each change on a detour has to leave correct channels correct. Any is tried on this channel's
  // own paths, so that the report can name the setting that's in the way.
  own_settings = Set.of(now.settings(layout.wiring))
  var leads = leads_for(draft, layout, row, now, blamed), change_count = 1
  while leads.any(lead => not lead.reach.newest_inputs.is_empty()) {
    for Lead { reach, steps } in leads {
      for changes in joining_changes(draft, layout, reach, steps) {
        consider(edit best, edit draft, changes, row, blamed)
      }
    }

    change_count += 1
    if not allows_detours or (best is some(found) and found.beats_any_with(change_count)) { break }
    for edit lead in leads {
      lead.reach.widen(layout, (setting, input) => {
        own_settings.has(setting)
          or draft.spares_settled_rows(setting, selecting(draft.settings, setting, input))
      })
    }
  }

  best
}

// Returns the steps at which the search may switch a path.
fn free_steps(layout: Layout, trace: Trace, blamed: Setting?) -> List<Step> {
  trace.steps.filter(step => blamed is none or layout.wiring.setting_at(step.point) == blamed)
}

// Where a sound or a picture has got to, and the steps of a path that could be switched onto it.
type Lead { reach: Reach, steps: List<Step> }

fn leads_for(
  draft: Draft,
  layout: Layout,
  row: Row,
  now: Recording,
  blamed: Setting?,
) -> List<Lead> {
  promise = draft.requests[row].promise
  reach = match promise {
    :silence => return []
    :sound(sound, _) => Reach.of_sound(layout, draft.settings, sound)
    :picture(name) => Reach.of_picture(layout, draft.settings, name)
  }

  var leads: List<Lead> = [Lead { reach, steps: free_steps(layout, now.trace, blamed) }]

  // A sound can also be brought into step by sending its picture another way.
  if draft.is_right_apart_from_timing(row)
      and promise.timed_by() is some(name)
      and now.picture is some(picture) {
    leads.push(Lead {
      reach: Reach.of_picture(layout, draft.settings, name),
      steps: free_steps(layout, picture, blamed),
    })
  }

  leads.retain(lead => not lead.steps.is_empty())
  leads
}

// The changes that are worth trying wherever the sound is: none at all, since the path may only
// need a delay, switching something on the path off, and each other selection of a router on the
// path. Its present selection is left out, or a delay behind it would pass for blaming the router.
fn blind_changes(layout: Layout, settings: Settings, steps: [Step]) -> List<Settings> {
  var candidates: List<Settings> = [Map()]
  for step in steps {
    setting = layout.wiring.setting_at(step.point) else continue
    candidates.push(Map.of_pairs([(setting, Choice.off)]))
    :route(output) = setting else continue
    for input in layout.panel(output).inputs {
      choice = Choice.whole_port(input)
      if choice != truck.choice_for(settings, setting) {
        candidates.push(Map.of_pairs([(setting, choice)]))
      }
    }
  }

  candidates
}

// Returns each way to switch the path onto an input that the sound or picture has just reached.
fn joining_changes(draft: Draft, layout: Layout, reach: Reach, steps: [Step]) -> List<Settings> {
  var candidates = List<Settings>()
  for step in steps {
    setting = layout.wiring.setting_at(step.point) else continue
    for input in reach.newest_inputs {
      if not can_select(layout, step.point, setting, input) { continue }
      var changes = reach.changes_to(draft.settings, input)
      changes[setting] = selecting(draft.settings, setting, input)
      changes.retain((changed, choice) => choice != truck.choice_for(draft.settings, changed))
      candidates.push(changes)
    }
  }

  candidates
}

fn can_select(layout: Layout, output: Point, setting: Setting, input: Point) -> Bool {
  (setting is :shuffle(_) or input.channel == output.channel)
    and layout.device(input.port) == layout.device(output.port)
}

// Replaces `best` if these changes, with any delays that they need, make a better repair.
fn consider(edit best: Repair?, edit draft: Draft, changes: Settings, row: Row, blamed: Setting?) {
  promise = draft.requests[row].promise
  recording = draft.preview(changes, row)
  candidates: List<Settings> = match (faults.find(draft.dump, promise, recording), promise) {
    (none, _) => [changes]
    (some(:not_timed), _) if not draft.is_right_apart_from_timing(row) => [changes]
    (some(:out_of_step), :sound(_, Timing { tolerance, .. })) => {
      due = faults.due_delay(promise, recording) else panic("a sound is out of step with something")
      var adjusted = timing.adjustments(
        draft.dump.wiring, draft.settings, changes, recording.trace, due, tolerance,
      )
      if draft.fault(row) != :out_of_step { adjusted.push(changes) }
      adjusted
    }
    _ => return
  }

  for candidate in take candidates {
    if blamed is some(setting) and not candidate.has(setting) { continue }
    repair = assess(edit draft, candidate, row)
    if best is some(earlier) and earlier.rank() <= repair.rank() { continue }
    best = repair
  }
}

// The changes have to bring the row its sound, its picture or its silence.
fn assess(edit draft: Draft, take changes: Settings, row: Row) -> Repair {
  repaired = draft.preview(changes, row)
  effect = draft.effect_of(changes)
  path = repaired.settings(draft.dump.wiring)
  fit = if draft.is_picture(row) {
    picture_fit(edit draft, changes, row, path)
  } else {
    sound_fit(draft, row, repaired, effect)
  }

  Repair {
    change_count: changes.count((setting, choice) => draft.differs_from_dump(setting, choice)),
    borrowed_count: path.count(setting => {
      not draft.depends_on(row, setting) and draft.serves_wrong_row(setting)
    }),
    changes,
    effect,
    fit,
  }
}

// This is for promised silence too.
fn sound_fit(draft: Draft, row: Row, repaired: Recording, effect: Effect) -> Fit {
  promise = draft.requests[row].promise
  Fit {
    shortfall: if faults.find(draft.dump, promise, repaired) is none { none } else { :timing },
    moved_count: effect.moved_count,
    offset: faults.due_delay(promise, repaired).map(due => (repaired.trace.delay - due).abs())
      else 0,
  }
}

// A picture takes its input's sounds with it wherever it goes, so moving them costs nothing. But it
// should leave them a shuffler if they need one, and tie up no more routes than it has to.
fn picture_fit(edit draft: Draft, changes: Settings, row: Row, path: [Setting]) -> Fit {
  Fit {
    shortfall: if draft.strands_sound(changes, row) { :stranded_sound } else { none },
    route_count: path.size,
  }
}
