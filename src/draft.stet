// The settings as planned so far, and what a further change would do to each row of the sheet.
import graph
import ./dump { Dump }
import ./faults { Fault }
import ./safety
import ./sheet { Request }
import ./tracing { Trace }
import ./truck { Choice, Point, Setting, Settings }

// A row's position in the sheet's requests.
pub type Row = Int

pub data Effect { fixed_count: Int = 0, improved_count: Int = 0, spoiled: List<Row> = [] }

type Status { was_correct: Bool, fault: Fault? = none, depends_on: List<Setting> = [] }

pub type Draft {
  pub readonly dump: read Dump,
  pub readonly requests: [Request],
  pub readonly settings: Settings,
  statuses: List<Status> = [],
  dependents: Map<Setting, Set<Row>> = Map(),  // The inverse of `depends_on`.
}

pub fn Draft.new(dump: Dump, requests: [Request]) -> Draft {
  var draft = Draft { dump, requests, settings: dump.settings }
  for row in 0..requests.size {
    draft.statuses.push(Status { was_correct: draft.judge(row) is none })
    draft.refresh(row)
  }

  draft
}

pub fn Draft.fault(self, row: Row) -> Fault? { @statuses[row].fault }

pub fn Draft.depends_on(self, row: Row, setting: Setting) -> Bool {
  @statuses[row].depends_on.has(setting)
}

pub fn Draft.serves_correct_row(self, setting: Setting) -> Bool {
  @dependents.get(setting) is some(rows) and rows.any(row => @fault(row) is none)
}

pub fn Draft.serves_wrong_row(self, setting: Setting) -> Bool {
  @dependents.get(setting) is some(rows) and rows.any(row => @fault(row) is not none)
}

pub fn Draft.follow(self, row: Row) -> Trace {
  tracing.follow(@dump.wiring, @settings, @requests[row].point)
}

// Returns the path that a row would have after these changes.
pub fn Draft.preview(edit self, changes: Settings, row: Row) -> Trace {
  undo = @swap_in(changes)
  trace = @follow(row)
  _ = @swap_in(undo)
  trace
}

// A change spoils a row if it leaves it further from its promise, whether or not it was correct.
pub fn Draft.effect_of(edit self, changes: Settings) -> Effect {
  undo = @swap_in(changes)
  var effect = Effect {}
  for row in @rows_touched_by(changes) {
    status = @statuses[row]
    (before, after) = (faults.distance(status.fault), faults.distance(@judge(row)))
    if after > before or (status.was_correct and not @stays_correct(row)) {
      effect.spoiled.push(row)
    } else if after < before {
      effect.improved_count += 1
      if after == 0 { effect.fixed_count += 1 }
    }
  }

  _ = @swap_in(undo)
  effect
}

pub fn Draft.accept(edit self, changes: Settings) {
  _ = @swap_in(changes)
  for row in @rows_touched_by(changes) { @refresh(row) }
}

// Leaves out any change that later ones have taken every wrong channel away from.
pub fn Draft.needed_settings(self) -> Settings {
  var needed = copy @dump.settings
  for status in @statuses {
    if status.was_correct { continue }
    for setting in status.depends_on {
      if @settings.get(setting) is some(choice) { needed[setting] = choice }
    }
  }

  needed
}

// Makes the changes, and returns those that would undo them.
fn Draft.swap_in(edit self, changes: Settings) -> Settings {
  var undo = Map<Setting, Choice>()
  for setting, choice in changes {
    undo[setting] = truck.choice_for(@settings, setting)
    if choice == :off and not @dump.settings.has(setting) {
      _ = @settings.swap_remove(setting)  // The plan lists no more settings than it needs to.
    } else {
      @settings[setting] = choice
    }
  }

  undo
}

fn Draft.judge(self, row: Row) -> Fault? {
  faults.find(@dump, @requests[row].promise, @follow(row))
}

fn Draft.stays_correct(self, row: Row) -> Bool {
  safety.stays_correct(@dump.wiring, @dump.settings, @settings, @requests[row])
}

fn Draft.rows_touched_by(self, changes: Settings) -> Set<Row> {
  var rows = Set<Row>()
  for setting, _ in changes {
    if @dependents.get(setting) is some(dependents) { rows.add_all(dependents) }
  }

  rows
}

fn Draft.refresh(edit self, row: Row) {
  for setting in @statuses[row].depends_on { _ = @dependents[setting].swap_remove(row) }
  depends_on = @points_in_use(row).keys().filter_map(point => @dump.wiring.setting_at(point))
  for setting in depends_on { @dependents.get_or_insert(setting, Set()).add(row) }
  @statuses[row] = Status { ..@statuses[row], fault: @judge(row), depends_on }
}

// A row that was correct also has to survive a plan that's only partly carried out, so it uses
// every point that some mixture of the old and new settings would lead it to.
fn Draft.points_in_use(self, row: Row) -> Set<Point> {
  graph.reachable([@requests[row].point], point => {
    var upstream = List<Point>()
    if @dump.wiring.hop(@settings, point).upstream is :from(next) { upstream.push(next) }
    if @statuses[row].was_correct
        and @dump.wiring.hop(@dump.settings, point).upstream is :from(next) {
      upstream.push(next)
    }

    upstream
  })
}
