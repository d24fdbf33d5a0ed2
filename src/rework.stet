// Three stages of the search that rework a draft, since the repair that's best for one channel can
// be in the way of others. plan.stet has their order, and how much work each may do.
import ./draft { Draft, Row }
import ./reach { Layout }
import ./trials { Trials }
import ./truck { PortId, Setting, choice_for }

// Makes a second draft from the dump, by a trial for each row. Repairs that may displace no row can
// take long detours around each other. When a large truck is full of those, a new draft is much
// less work than undoing them one by one.
pub fn start_over(edit draft: Draft, edit trials: Trials) {
  var fresh = Draft(draft.dump, draft.requests)
  var fresh_trials = Trials(fresh, trials.layout, trials.rows, trials.work_left)
  for row in trials.rows {
    if fresh.fault(row) is not none { _ = try_repair(edit fresh, edit fresh_trials, row, none) }
  }

  trials.spend(trials.work_left - fresh_trials.work_left)
  trials.adopt_if_better(edit draft, fresh)
}

// Repairs each row anew by each setting that might be to blame for it, until that does no more
// good.
pub fn blame_each_setting(edit draft: Draft, edit trials: Trials) {
  var has_improved = true
  while replace(edit has_improved, false) {
    for (row, blamed) in trial_order(edit draft, trials.rows) {
      if try_repair(edit draft, edit trials, row, blamed) { has_improved = true }
    }
  }
}

// Repairs a row on a copy of the draft, and keeps the copy if it's better. Returns true if it did.
fn try_repair(edit draft: Draft, edit trials: Trials, row: Row, blamed: Setting?) -> Bool {
  if trials.are_out_of_work() { return false }
  var trial = copy draft
  trial.reopen(trials.rows)
  if blamed is some(setting) {
    // An earlier trial may have taken the row away from this setting.
    withdrawn = suspects(edit trial, row).get(setting) else return false
    trial.withdraw(withdrawn)
  }

  trials.repair_anew(edit trial, row, blamed)
  trials.keep_if_better(edit draft, trial)
}

// Returns the settings that might be to blame for a row, each with the changes to withdraw before
// it's tried. They're what the row's path leads to as its changes are withdrawn, the furthest
// first, and the routes of the picture that it's timed by.
fn suspects(edit draft: Draft, row: Row) -> Map<Setting, List<Setting>> {
  var found = Map<Setting, List<Setting>>(), withdrawn = List<Setting>()
  loop {
    recording = draft.preview(draft.as_in_dump(withdrawn), row)
    path = recording.trace.settings(draft.dump.wiring)
    for route in recording.picture_settings(draft.dump.wiring) {
      if not found.has(route) { found[route] = withdrawn }
    }

    furthest =
      path.find_last_where(setting => draft.is_changed(setting) and not withdrawn.has(setting))
    first = if furthest is some(index) { index + 1 } else { 0 }
    for setting in path[first..] { found[setting] = withdrawn }
    withdrawn.push(path[furthest else return found])
  }
}

// The work may run out, so the settings that many rows share come first, and they take turns.
fn trial_order(edit draft: Draft, rows: [Row]) -> List<(Row, Setting)> {
  var sharers = Map<Setting, List<Row>>()
  for row in rows {
    for setting, _ in suspects(edit draft, row) { sharers.get_or_insert(setting, []).push(row) }
  }

  var trials = List<(F64, Row, Setting)>()
  for setting, sharing in sharers {
    for index, row in sharing {
      trials.push((F64(index + 1) / F64(sharing.size), row, setting))
    }
  }

  trials.sorted_by(trial => trial.0).map(((_, row, setting)) => (row, setting))
}

// A route carries several rows, and the input that's best for any one of them can be wrong for the
// rest. So no row's repair may find that two routes are crossed, and this tries them the other way
// round.
pub fn uncross_routes(edit draft: Draft, edit trials: Trials) {
  for (one, other) in suspected_crossings(draft, trials.layout, trials.rows) {
    if trials.are_out_of_work() { break }
    exchanged = Map.of_pairs([
      (one, choice_for(draft.settings, other)),
      (other, choice_for(draft.settings, one)),
    ])
    carried = trials.rows.filter(row => draft.depends_on(row, one) or draft.depends_on(row, other))
    trials.try_changes(edit draft, exchanged, carried)
  }
}

// Returns the pairs of a router's routes that both carry some of these rows. If neither route's
// rows need more than one change, an exchange has little to save, so that pair is left out.
fn suspected_crossings(draft: Draft, layout: Layout, rows: [Row]) -> List<(Setting, Setting)> {
  var needs = Map<PortId, Set<Setting>>()
  for row in rows {
    path = draft.follow(row).settings(layout.wiring)
    changed = path.filter(setting => draft.is_changed(setting))
    for setting in path {
      if setting is :route(output) { needs.get_or_insert(output, Set()).extend(changed) }
    }
  }

  outputs = needs.keys()
  var pairs = List<(Setting, Setting)>()
  for index, one in outputs {
    for other in outputs[index + 1..] {
      if layout.device(one) == layout.device(other)
          and max(needs[one].size, needs[other].size) > 1 {
        pairs.push((:route(one), :route(other)))
      }
    }
  }

  pairs
}
