// Chooses the changes to suggest, first for one wrong channel at a time, and then for them all.
import ./draft { Draft, Row }
import ./dump { Dump }
import ./faults { is_correct, is_no_worse }
import ./reach { Layout }
import ./recording { record }
import ./reroute
import ./rework
import ./safety { is_always_correct }
import ./search { Repair }
import ./share
import ./sheet { Promise, Request }
import ./trials
import ./truck { Setting, Settings }

// A stage of the search begins no trial after this much work, which takes a second or two. See
// `Draft.work`, and `run_stages` for how it's shared out.
pub const usual_work = 40_000_000

// The setting that would fix a channel, and the rows that changing it would spoil.
pub data Conflict { setting: Setting, spoiled: List<Row> }

pub type Plan {
  pub readonly settings: Settings,  // all of them, as they would be after the changes
  pub readonly conflicts: Map<Row, Conflict>,
}

// With a server, the plan is that server's share of the one for the whole truck.
pub fn make(
  dump: Dump,
  requests: [Request],
  server: Str? = none,
  work_allowed: Int = usual_work,
) -> Plan {
  // A channel that was correct stays correct, whichever of the changes are made.
  claim every request in requests {
    if is_correct(request.promise, record(dump.wiring, dump.settings, request)) {
      is_always_correct(dump.wiring, dump.settings, result.settings, request)
    }
  }

  // No channel is worse once all the changes are made.
  claim every request in requests {
    is_no_worse(
      request.promise,
      record(dump.wiring, dump.settings, request),
      record(dump.wiring, result.settings, request),
    )
  }

  plan = propose(dump, requests, server, work_allowed)
  if not safety.spoils_nothing(dump, requests, plan.settings) {
    panic("the search accepts no change that spoils a correct channel")
  }

  if not safety.worsens_nothing(dump, requests, plan.settings) {
    panic("the search keeps no plan that leaves a channel worse")
  }

  plan
}

// Plainer repairs are made first for every channel, so that a detour for one channel doesn't take
// the route that another needs. Pictures go through that before any sound is given a setting.
table Effort       | is_for_sounds: Bool | allows_detours: Bool | must_be_complete: Bool {
  plain_pictures   | false               | false                | true
  other_pictures   | false               | true                 | false
  one_change       | true                | false                | true
  several_changes  | true                | true                 | true
  right_sound_only | true                | true                 | false
}

fn Effort.accepts(self, repair: Repair) -> Bool {
  (repair.is_complete() or not @must_be_complete) and (repair.changes.size == 1 or @allows_detours)
}

fn propose(dump: Dump, requests: [Request], server: Str?, work_allowed: Int) -> Plan {
  layout = Layout(dump.wiring, dump.settings)
  var draft = Draft(dump, requests), conflicts = Map<Row, Conflict>()
  rows = wrong_rows(draft)
  run_stages(edit draft, edit conflicts, layout, rows, work_allowed)
  if server is not none {
    own = rows.filter(row => requests[row].is_wanted(dump.wiring, server))
    draft = share.cut(draft, own, edit conflicts)
  }

  Plan { settings: draft.settings, conflicts }
}

// The whole search, in order. Each stage after the first only replaces the draft with a better one,
// which may clear the way for more repairs. The rows are those that are wrong in the dump.
fn run_stages(
  edit draft: Draft,
  edit conflicts: Map<Row, Conflict>,
  layout: Layout,
  rows: [Row],
  work_allowed: Int,
) {
  from layout, rows

  // 1. Repair one row at a time. This has no limit on its work.
  repair_all(edit draft, edit conflicts, layout)

  // 2. Start over. This has an allowance to itself, so whichever draft wins has a full one for 3.
  var restart_work = work_allowed
  has_restarted = trials.run(rework.start_over, edit draft, layout, rows, edit restart_work)

  // 3. Blame each setting on a wrong row's path in turn.
  var shared_work = work_allowed
  has_reblamed = trials.run(rework.blame_each_setting, edit draft, layout, rows, edit shared_work)
  if has_restarted or has_reblamed { repair_all(edit draft, edit conflicts, layout) }

  // 4. Exchange two of a router's routes, with the work that 3 has left.
  while trials.run(rework.uncross_routes, edit draft, layout, rows, edit shared_work) {
    repair_all(edit draft, edit conflicts, layout)
  }

  // 5. Set one or two routes every way. Two wrong routes can make enough rows wrong to use up the
  // shared work, so this has its own. It's only an eighth because it's spent whether or not it
  // helps. On 96 cameras that adds a few tenths of a second, and is enough for about six pairs.
  var rerouting_work = work_allowed / 8
  if trials.run(reroute.reset_routes, edit draft, layout, rows, edit rerouting_work) {
    repair_all(edit draft, edit conflicts, layout)
  }
}

// One repair can clear the way for another, so any progress starts the efforts again. Each repair
// brings a row nearer to its promise and moves none away, so that has to stop.
fn repair_all(edit draft: Draft, edit conflicts: Map<Row, Conflict>, layout: Layout) {
  while Effort.all.any(effort => repair_rows(edit draft, edit conflicts, layout, effort)) {}
  draft.withdraw_idle_changes()
}

// Tries each wrong row once, and returns true if it repaired any.
fn repair_rows(
  edit draft: Draft,
  edit conflicts: Map<Row, Conflict>,
  layout: Layout,
  effort: Effort,
) -> Bool {
  conflicts.clear()
  var has_progressed = false
  for row in wrong_rows(draft) {
    if draft.fault(row) is none or not (effort.is_for_sounds or draft.is_picture(row)) { continue }
    repair = search.best_repair(edit draft, layout, row, effort.allows_detours) else continue
    if not repair.is_safe() {
      conflicts[row] = conflict_of(draft, repair)
    } else if effort.accepts(repair) {
      draft.accept(repair.changes)
      has_progressed = true
    }
  }

  has_progressed
}

// Pictures come first, and then the worst sounds, so that no delay is trimmed on a path that's
// about to be replaced.
fn wrong_rows(draft: Draft) -> List<Row> {
  var rows = List<Row>()
  for row in 0..draft.requests.size {
    if draft.fault(row) is not none { rows.push(row) }
  }

  rows.sorted_by(
    row => (precedence(draft.requests[row].promise), -faults.distance(draft.fault(row)))
  )
}

// Channels that should be silent come last, since switching things off would hide the real cause.
table precedence(promise: Promise) -> Int {
  :picture(_)  => 0
  :sound(_, _) => 1
  :silence     => 2
}

fn conflict_of(draft: Draft, repair: Repair) -> Conflict {
  spoiled = repair.effect.spoiled.sorted()
  setting = repair.changes.keys().first_where(changed => draft.depends_on(spoiled[0], changed))
    else panic("a row is only spoiled by a setting that it depends on")
  Conflict { setting, spoiled }
}
