// What the later stages of the search have in common. A trial changes a copy of the draft, and
// repairs whatever that disturbs. The copy is only kept if it's better for the truck as a whole.
import ./draft { Draft, Row }
import ./faults
import ./reach { Layout }
import ./search
import ./truck { Setting, Settings }

// The trials of one stage, on one draft.
pub type Trials {
  pub readonly layout: read Layout,
  pub readonly rows: [Row],  // those that are wrong in the dump, in order of precedence
  pub readonly work_left: Int,
  best: Score,  // the draft's own, which a trial has to beat
}

pub fn Trials.new(draft: Draft, layout: Layout, rows: [Row], work_allowed: Int) -> Trials {
  from layout, rows

  Trials { layout, rows, work_left: work_allowed, best: score(draft, rows) }
}

// Runs a stage, and takes the work that it does from `work_left`. Returns true if the draft was
// improved.
pub fn run(
  stage: fn(edit Draft, edit Trials),
  edit draft: Draft,
  layout: Layout,
  rows: [Row],
  edit work_left: Int,
) -> Bool {
  from layout, rows, stage

  var trials = Trials(draft, layout, rows, work_left)
  original = trials.best
  stage(edit draft, edit trials)
  work_left = trials.work_left
  trials.best < original
}

// No trial is begun once this is true.
pub fn Trials.are_out_of_work(self) -> Bool { @work_left <= 0 }

pub fn Trials.spend(edit self, work: Int) { @work_left -= work }

// Returns true if the trial has replaced the draft that it was copied from.
pub fn Trials.keep_if_better(edit self, edit draft: Draft, take trial: Draft) -> Bool {
  trial.settle()
  @spend(trial.work - draft.work)
  if @rows.any(row => trial.is_worse_than_in_dump(row)) { return false }
  trial_score = score(trial, @rows)
  if trial_score >= @best { return false }
  draft = trial
  @best = trial_score
  true
}

// Gives the draft the settings of one that was made apart from it, if those are better.
pub fn Trials.adopt_if_better(edit self, edit draft: Draft, rival: Draft) {
  rival_score = score(rival, @rows)
  if rival_score >= @best { return }
  draft.withdraw(draft.changes())
  draft.accept(rival.settings)
  @best = rival_score
}

// Makes a trial of these changes, in place of those that the draft has for the rows that they
// serve.
pub fn Trials.try_changes(edit self, edit draft: Draft, changes: Settings, served: [Row]) {
  var trial = copy draft
  @impose(edit trial, changes, served)
  _ = @keep_if_better(edit draft, trial)
}

// Withdraws the changes for the rows that are served, makes these instead if that's safe, and
// repairs what's still wrong.
fn Trials.impose(self, edit trial: Draft, changes: Settings, served: [Row]) {
  trial.reopen(@rows)
  trial.withdraw(
    trial.changes().filter(setting => served.any(row => trial.depends_on(row, setting)))
  )
  if not trial.effect_of(changes).spoiled.is_empty() { return }
  trial.accept(changes)

  // These rows have first call on the settings, or another's repair could undo the changes.
  for row in served {
    if trial.fault(row) is none { trial.close(row) }
  }

  repair_disturbed(edit trial, @layout, served + @rows)
}

// Repairs an open row, and then any that this displaces. With `blamed`, its repair has to change
// that setting.
pub fn Trials.repair_anew(self, edit trial: Draft, row: Row, blamed: Setting?) {
  if take_turn(edit trial, @layout, row, blamed) { repair_disturbed(edit trial, @layout, @rows) }
}

// A repair may displace rows that are still open, and they're repaired in turn. This ends because
// a row is closed after its turn.
fn repair_disturbed(edit trial: Draft, layout: Layout, rows: [Row]) {
  while rows.first_where(row => trial.needs_turn(row)) is some(row) {
    _ = take_turn(edit trial, layout, row, none)
  }
}

// Returns true if the row was repaired.
fn take_turn(edit trial: Draft, layout: Layout, row: Row, blamed: Setting?) -> Bool {
  found = search.best_repair(edit trial, layout, row, allows_detours: true, blamed: blamed)
  trial.close(row)
  repair = found else return false
  if not repair.is_safe() { return false }
  trial.accept(repair.changes)
  trial.withdraw_idle_changes()
  true
}

// Lower is better, and each field outranks those below it. The lists have the rows in order of
// precedence, so that a row can't lose a setting that it needs to any that come after it.
data Score {
  are_wrong: List<Bool>,
  are_wrong_apart_from_timing: List<Bool>,
  change_count: Int,
  inexact_count: Int,  // the changed delays that give no row exactly the delay that it was promised
  depth: Int,          // how many settings lie between each change and the nearest server, in all
}

Score is Ordered

fn score(draft: Draft, rows: [Row]) -> Score {
  wiring = draft.dump.wiring
  var depths = Map<Setting, Int>(), exact = Set<Setting>()
  for row in rows {
    recording = draft.follow(row)
    is_exact = faults.due_delay(draft.requests[row].promise, recording) == recording.trace.delay
    for path in [recording.trace.settings(wiring), recording.picture_settings(wiring)] {
      for depth, setting in path {
        if not draft.is_changed(setting) { continue }
        depths[setting] = min(depth, depths.get(setting) else depth)
        if is_exact { exact.add(setting) }
      }
    }
  }

  changes = draft.changes()
  Score {
    are_wrong: rows.map(row => draft.fault(row) is not none),
    are_wrong_apart_from_timing: rows.map(row => not draft.is_right_apart_from_timing(row)),
    change_count: changes.size,
    inexact_count: changes.count(setting => draft.is_retimed(setting) and not exact.has(setting)),
    depth: depths.values().sum(),
  }
}
