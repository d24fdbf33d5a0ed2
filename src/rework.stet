// Improves a draft for the truck as a whole, since the repair that's best for one channel can be in
// the way of others. Each trial repairs one row anew, or exchanges or resets two routes, and then
// repairs whatever that disturbs.
import ./draft { Draft, Row }
import ./faults
import ./reach { Layout }
import ./reroute { Rerouter }
import ./search
import ./truck { PortId, Setting, Settings, choice_for }

// No trial is begun after this much work, which takes a second or two. See `Draft.work`.
pub const usual_work = 40_000_000

// Lower is better, and each field outranks those below it. The lists have the rows in order of
// precedence, so that a row can't lose a setting that it needs to any that come after it.
data Score {
  are_wrong: List<Bool>,
  lack_their_sound: List<Bool>,
  change_count: Int,
  inexact_count: Int,  // the changed delays that give no row exactly the delay that it was promised
  depth: Int,          // how many settings lie between each change and the nearest server, in all
}

Score is Ordered

fn score(draft: Draft, rows: [Row]) -> Score {
  wiring = draft.dump.wiring
  var depths = Map<Setting, Int>(), exact = Set<Setting>()
  for row in rows {
    recording = draft.follow(row)
    is_exact = faults.due_delay(draft.requests[row].promise, recording) == recording.trace.delay
    for path in [recording.trace.settings(wiring), recording.picture_settings(wiring)] {
      for depth, setting in path {
        if not draft.is_changed(setting) { continue }
        depths[setting] = min(depth, depths.get(setting) else depth)
        if is_exact { exact.add(setting) }
      }
    }
  }

  changes = draft.changes()
  Score {
    are_wrong: rows.map(row => draft.fault(row) is not none),
    lack_their_sound: rows.map(row => not draft.has_its_sound(row)),
    change_count: changes.size,
    inexact_count: changes.count(setting => draft.is_retimed(setting) and not exact.has(setting)),
    depth: depths.values().sum(),
  }
}

// The score to beat, and the work that's left for trying.
type Progress { best: Score, work_left: Int }

// The rows are those that are wrong in the dump, in order of precedence. Returns true if the draft
// was improved.
pub fn improve(edit draft: Draft, layout: Layout, rows: [Row], edit work_left: Int) -> Bool {
  original = score(draft, rows)
  start_over_if_better(edit draft, layout, rows, work_left)
  var progress = Progress { best: score(draft, rows), work_left }, has_improved = true
  while replace(edit has_improved, false) {
    for (row, blamed) in trial_order(edit draft, rows) {
      if make_trial(edit draft, edit progress, layout, rows, row, blamed) { has_improved = true }
    }
  }

  work_left = progress.work_left
  progress.best < original
}

// Repairs that may displace no row can take long detours around each other. When a large truck is
// full of those, a new draft is much less work than undoing them one by one.
fn start_over_if_better(edit draft: Draft, layout: Layout, rows: [Row], work_allowed: Int) {
  var fresh = Draft(draft.dump, draft.requests)
  var progress = Progress { best: score(fresh, rows), work_left: work_allowed }
  for row in rows {
    if fresh.fault(row) is none { continue }
    _ = make_trial(edit fresh, edit progress, layout, rows, row, none)
  }

  if progress.best < score(draft, rows) {
    draft.withdraw(draft.changes())
    draft.accept(fresh.settings)
  }
}

// Repairs a row on a copy of the draft, and keeps the copy if it's better. Returns true if it did.
fn make_trial(
  edit draft: Draft,
  edit progress: Progress,
  layout: Layout,
  rows: [Row],
  row: Row,
  blamed: Setting?,
) -> Bool {
  if progress.work_left <= 0 { return false }
  var trial = copy draft
  trial.reopen(rows)
  if blamed is some(setting) {
    // An earlier trial may have taken the row away from this setting.
    withdrawn = suspects(edit trial, row).get(setting) else return false
    trial.withdraw(withdrawn)
  }

  if take_turn(edit trial, layout, row, blamed) { repair_disturbed(edit trial, layout, rows) }
  keep_if_better(edit draft, edit progress, rows, trial)
}

// Returns true if the trial has replaced the draft that it was copied from.
fn keep_if_better(
  edit draft: Draft,
  edit progress: Progress,
  rows: [Row],
  take trial: Draft,
) -> Bool {
  trial.settle()
  progress.work_left -= trial.work - draft.work
  if rows.any(other => trial.is_worse_than_in_dump(other)) { return false }
  trial_score = score(trial, rows)
  if trial_score >= progress.best { return false }
  draft = trial
  progress.best = trial_score
  true
}

// Returns the settings that might be to blame for a row, each with the changes to withdraw before
// it's tried. They're what the row's path leads to as its changes are withdrawn, the furthest
// first, and the routes of the picture that it's timed by.
fn suspects(edit draft: Draft, row: Row) -> Map<Setting, List<Setting>> {
  var found = Map<Setting, List<Setting>>(), withdrawn = List<Setting>()
  loop {
    recording = draft.preview(draft.as_in_dump(withdrawn), row)
    path = recording.trace.settings(draft.dump.wiring)
    for route in recording.picture_settings(draft.dump.wiring) {
      if not found.has(route) { found[route] = withdrawn }
    }

    furthest =
      path.find_last_where(setting => draft.is_changed(setting) and not withdrawn.has(setting))
    first = if furthest is some(index) { index + 1 } else { 0 }
    for setting in path[first..] { found[setting] = withdrawn }
    withdrawn.push(path[furthest else return found])
  }
}

// The work may run out, so the settings that many rows share come first, and they take turns.
fn trial_order(edit draft: Draft, rows: [Row]) -> List<(Row, Setting)> {
  var sharers = Map<Setting, List<Row>>()
  for row in rows {
    for setting, _ in suspects(edit draft, row) { sharers.get_or_insert(setting, []).push(row) }
  }

  var trials = List<(F64, Row, Setting)>()
  for setting, sharing in sharers {
    for index, row in sharing {
      trials.push((F64(index + 1) / F64(sharing.size), row, setting))
    }
  }

  trials.sorted_by(trial => trial.0).map(((_, row, setting)) => (row, setting))
}

// A route carries several rows, and the input that's best for any one of them can be wrong for the
// rest. So no row's repair may find that two routes are crossed, and this tries them the other way
// round. Returns true if the draft was improved.
pub fn uncross(edit draft: Draft, layout: Layout, rows: [Row], edit work_left: Int) -> Bool {
  var progress = Progress { best: score(draft, rows), work_left }, has_improved = false
  for (one, other) in suspected_crossings(draft, layout, rows) {
    if progress.work_left <= 0 { break }
    var trial = copy draft
    exchange(edit trial, layout, rows, one, other)
    if keep_if_better(edit draft, edit progress, rows, trial) { has_improved = true }
  }

  work_left = progress.work_left
  has_improved
}

// Returns the pairs of a router's routes that both carry some of these rows. If neither route's
// rows need more than one change, an exchange has little to save, so that pair is left out.
fn suspected_crossings(draft: Draft, layout: Layout, rows: [Row]) -> List<(Setting, Setting)> {
  var needs = Map<PortId, Set<Setting>>()
  for row in rows {
    path = draft.follow(row).settings(layout.wiring)
    changed = path.filter(setting => draft.is_changed(setting))
    for setting in path {
      if setting is :route(output) { needs.get_or_insert(output, Set()).extend(changed) }
    }
  }

  outputs = needs.keys()
  var pairs = List<(Setting, Setting)>()
  for index, one in outputs {
    for other in outputs[index + 1..] {
      if layout.device(one) == layout.device(other)
          and max(needs[one].size, needs[other].size) > 1 {
        pairs.push((:route(one), :route(other)))
      }
    }
  }

  pairs
}

// Gives each route the other's selection, for the sake of the rows that they carry.
fn exchange(edit trial: Draft, layout: Layout, rows: [Row], one: Setting, other: Setting) {
  exchanged = Map.of_pairs([
    (one, choice_for(trial.settings, other)),
    (other, choice_for(trial.settings, one)),
  ])
  carried = rows.filter(row => trial.depends_on(row, one) or trial.depends_on(row, other))
  impose(edit trial, layout, rows, exchanged, carried)
}

// Tries the best ways to set one or two routes, in place of the changes for the rows that those put
// right. Returns true if the draft was improved.
pub fn try_reroutings(edit draft: Draft, layout: Layout, rows: [Row], work_allowed: Int) -> Bool {
  var rerouter = Rerouter(Draft(draft.dump, draft.requests), layout)
  var progress = Progress { best: score(draft, rows), work_left: work_allowed }
  var has_improved = false

  // Any one row leads to the routes that put the whole truck right. Where there are other faults
  // too, each row that's still wrong gets a try of its own.
  first_fixed = rows.find_where(row => draft.fault(row) is none)
  for index, row in rows {
    if progress.work_left <= 0 { break }
    if draft.fault(row) is none and index != first_fixed { continue }
    work_before = rerouter.work()
    for changes in rerouter.best_from(row, rows, progress.work_left) {
      if progress.work_left <= 0 { break }
      var trial = copy draft
      served = rows.filter(other => rerouter.puts_right(changes, other))
      impose(edit trial, layout, rows, changes, served)
      if keep_if_better(edit draft, edit progress, rows, trial) { has_improved = true }
    }

    progress.work_left -= rerouter.work() - work_before
  }

  has_improved
}

// Withdraws the changes for the rows that are served, makes these instead if that's safe, and
// repairs what's still wrong.
fn impose(edit trial: Draft, layout: Layout, rows: [Row], changes: Settings, served: [Row]) {
  trial.reopen(rows)
  trial.withdraw(
    trial.changes().filter(setting => served.any(row => trial.depends_on(row, setting)))
  )
  if not trial.effect_of(changes).spoiled.is_empty() { return }
  trial.accept(changes)

  // These rows have first call on the settings, or another's repair could undo the changes.
  for row in served {
    if trial.fault(row) is none { trial.close(row) }
  }

  repair_disturbed(edit trial, layout, served + rows)
}

// A repair may displace rows that are still open, and they're repaired in turn. This ends because
// a row is closed after its turn.
fn repair_disturbed(edit trial: Draft, layout: Layout, rows: [Row]) {
  while rows.first_where(row => trial.needs_turn(row)) is some(row) {
    _ = take_turn(edit trial, layout, row, none)
  }
}

// Returns true if the row was repaired.
fn take_turn(edit trial: Draft, layout: Layout, row: Row, blamed: Setting?) -> Bool {
  found = search.best_repair(edit trial, layout, row, allows_detours: true, blamed: blamed)
  trial.close(row)
  repair = found else return false
  if not repair.is_safe() { return false }
  trial.accept(repair.changes)
  trial.withdraw_idle_changes()
  true
}
