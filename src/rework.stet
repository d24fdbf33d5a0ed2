// Improves a draft for the truck as a whole, since the repair that's best for one channel can be in
// the way of others. Each trial blames one setting for one row, and repairs whatever that disturbs.
import ./draft { Draft, Row }
import ./reach { Layout }
import ./search
import ./truck { Setting }

// No trial is begun after this much work, which takes a few seconds. See `Draft.work`.
const work_allowed = 40_000_000

// Lower is better, and each field outranks those below it. The lists have the rows in order of
// precedence, so that a row can't lose a setting that it needs to any that come after it.
data Score {
  are_wrong: List<Bool>,
  lack_their_sound: List<Bool>,
  change_count: Int,
  inexact_count: Int,  // the changed delays that give no row exactly the delay that it was promised
  depth: Int,          // how many settings lie between each change and the nearest server, in all
}

Score is Ordered

fn score(draft: Draft, rows: [Row]) -> Score {
  var depths = Map<Setting, Int>(), exact = Set<Setting>()
  for row in rows {
    trace = draft.follow(row)
    is_exact = draft.requests[row].promise is :sound(_, due) and trace.delay == due.delay
    for depth, setting in trace.settings(draft.dump.wiring) {
      if not draft.is_changed(setting) { continue }
      depths[setting] = min(depth, depths.get(setting) else depth)
      if is_exact { exact.add(setting) }
    }
  }

  changes = draft.changes()
  Score {
    are_wrong: rows.map(row => draft.fault(row) is not none),
    lack_their_sound: rows.map(row => not draft.has_its_sound(row)),
    change_count: changes.size,
    inexact_count: changes.count(setting => draft.is_retimed(setting) and not exact.has(setting)),
    depth: depths.values().sum(),
  }
}

// The rows are those that are wrong in the dump, in order of precedence. Returns true if the draft
// was improved.
pub fn improve(edit draft: Draft, layout: Layout, rows: [Row]) -> Bool {
  var work_left = work_allowed, has_improved = false
  while try_suspects(edit draft, edit work_left, layout, rows) { has_improved = true }
  has_improved
}

// Makes a trial for each suspect, and returns true if any was better than the draft.
fn try_suspects(edit draft: Draft, edit work_left: Int, layout: Layout, rows: [Row]) -> Bool {
  var best = score(draft, rows), has_improved = false
  for (row, blamed) in trial_order(edit draft, rows) {
    if work_left <= 0 { break }
    withdrawn = suspects(edit draft, row).get(blamed) else continue  // The path may have changed.
    var trial = copy draft
    trial.reopen(rows)
    trial.withdraw(withdrawn)
    repair_disturbed(edit trial, layout, rows, row, blamed)
    trial.settle()
    work_left -= trial.work - draft.work
    if rows.any(other => trial.is_worse_than_in_dump(other)) { continue }
    trial_score = score(trial, rows)
    if trial_score < best {
      draft = trial
      best = trial_score
      has_improved = true
    }
  }

  has_improved
}

// Returns the settings that might be to blame for a row, each with the changes to withdraw before
// it's tried. They're what the row's path leads to as its changes are withdrawn, the furthest
// first.
fn suspects(edit draft: Draft, row: Row) -> Map<Setting, List<Setting>> {
  var found = Map<Setting, List<Setting>>(), withdrawn = List<Setting>()
  loop {
    path = draft.preview(draft.as_in_dump(withdrawn), row).settings(draft.dump.wiring)
    furthest =
      path.find_last_where(setting => draft.is_changed(setting) and not withdrawn.has(setting))
    first = if furthest is some(index) { index + 1 } else { 0 }
    for setting in path[first..] { found[setting] = withdrawn }
    withdrawn.push(path[furthest else return found])
  }
}

// The work may run out, so the settings that many rows share come first, and they take turns.
fn trial_order(edit draft: Draft, rows: [Row]) -> List<(Row, Setting)> {
  var sharers = Map<Setting, List<Row>>()
  for row in rows {
    for setting, _ in suspects(edit draft, row) { sharers.get_or_insert(setting, []).push(row) }
  }

  var trials = List<(F64, Row, Setting)>()
  for setting, sharing in sharers {
    for index, row in sharing {
      trials.push((F64(index + 1) / F64(sharing.size), row, setting))
    }
  }

  trials.sorted_by(trial => trial.0).map(((_, row, setting)) => (row, setting))
}

// A repair may displace rows that are still open, and they're repaired in turn. This ends because
// a row is closed after its turn.
fn repair_disturbed(edit trial: Draft, layout: Layout, rows: [Row], first: Row, blamed: Setting) {
  if not take_turn(edit trial, layout, first, blamed) { return }
  while rows.first_where(row => trial.needs_turn(row)) is some(row) {
    _ = take_turn(edit trial, layout, row, none)
  }
}

// Returns true if the row was repaired.
fn take_turn(edit trial: Draft, layout: Layout, row: Row, blamed: Setting?) -> Bool {
  found = search.best_repair(edit trial, layout, row, allows_detours: true, blamed: blamed)
  trial.close(row)
  repair = found else return false
  if not repair.is_safe() { return false }
  trial.accept(repair.changes)
  trial.withdraw_idle_changes()
  true
}
