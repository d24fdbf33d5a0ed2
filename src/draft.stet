// The settings as planned so far, and what a further change would do to each row of the sheet.
import graph
import ./dump { Dump }
import ./faults { Fault }
import ./recording { Recording, record }
import ./safety
import ./sheet { Request }
import ./truck { Choice, Point, Setting, Settings, picture_on }

// A row's position in the sheet's requests.
pub type Row = Int

pub data Effect {
  fixed_count: Int = 0,
  improved_count: Int = 0,
  displaced_count: Int = 0,  // the open rows that would no longer be right
  moved_count: Int = 0,  // the sounds that are right, and would stay so by another path or delay
  spoiled: List<Row> = [],
}

type Status { dump_fault: Fault?, fault: Fault? = none, depends_on: List<Setting> = [] }

pub type Draft {
  pub readonly dump: read Dump,
  pub readonly requests: [Request],
  pub readonly settings: Settings,
  statuses: List<Status> = [],
  dependents: Map<Setting, Set<Row>> = Map(),  // The inverse of `depends_on`.

  // A change may displace an open row, which is then repaired again. None was correct in the dump.
  open_rows: Set<Row> = Set(),
  disturbed_rows: Set<Row> = Set(),  // those whose path has changed since they were opened
  unfixed_rows: Set<Row> = Set(),    // those that were still wrong when they were opened

  // Roughly how many steps have been traced and settings looked at. It stands in for time, so that
  // a truck gets the same advice on any machine.
  pub readonly work: Int = 0,
}

pub fn Draft.new(dump: Dump, requests: [Request]) -> Draft {
  var draft = Draft { dump, requests, settings: dump.settings }
  for row in 0..requests.size {
    dump_fault = draft.judge(row)
    draft.statuses.push(Status { dump_fault })
    draft.refresh(row)
  }

  draft
}

pub fn Draft.fault(self, row: Row) -> Fault? { @statuses[row].fault }

pub fn Draft.is_picture(self, row: Row) -> Bool { @requests[row].promise is :picture(_) }

// This is true of any row that's correct, including a picture or silence.
pub fn Draft.is_right_apart_from_timing(self, row: Row) -> Bool {
  @fault(row) is none | some(:out_of_step | :not_timed)
}

pub fn Draft.is_worse_than_in_dump(self, row: Row) -> Bool {
  faults.distance(@fault(row)) > faults.distance(@statuses[row].dump_fault)
}

pub fn Draft.is_better_than_in_dump(self, row: Row) -> Bool {
  faults.distance(@fault(row)) < faults.distance(@statuses[row].dump_fault)
}

pub fn Draft.is_open(self, row: Row) -> Bool { @open_rows.has(row) }

pub fn Draft.needs_turn(self, row: Row) -> Bool {
  @fault(row) is not none and @disturbed_rows.has(row) and @is_open(row)
}

pub fn Draft.differs_from_dump(self, setting: Setting, choice: Choice) -> Bool {
  choice != truck.choice_for(@dump.settings, setting)
}

pub fn Draft.is_changed(self, setting: Setting) -> Bool {
  @differs_from_dump(setting, truck.choice_for(@settings, setting))
}

// A shuffle that's switched off has no delay to get right.
pub fn Draft.is_retimed(self, setting: Setting) -> Bool {
  truck.choice_for(@settings, setting) is :one_channel(_, delay)
    and delay != truck.choice_for(@dump.settings, setting).delay()
}

pub fn Draft.changes(self) -> List<Setting> {
  @settings.filter_map((setting, choice) => if @differs_from_dump(setting, choice) {
    setting
  } else {
    none
  })
}

pub fn Draft.as_in_dump(self, settings: [Setting]) -> Settings {
  Map.of(settings, setting => (setting, truck.choice_for(@dump.settings, setting)))
}

pub fn Draft.depends_on(self, row: Row, setting: Setting) -> Bool {
  @statuses[row].depends_on.has(setting)
}

// True if every row that's right, and isn't open, would still be right after this one change.
pub fn Draft.spares_settled_rows(edit self, setting: Setting, choice: Choice) -> Bool {
  rows = @dependents.get(setting) else return true
  settled = rows.filter(row => @fault(row) is none and not @is_open(row))
  if settled.is_empty() { return true }
  undo = @swap_in(Map.of_pairs([(setting, choice)]))
  are_spared = settled.all(row => @judge(row) is none)
  _ = @swap_in(undo)
  are_spared
}

// An open row doesn't count, since it has a turn of its own to come.
pub fn Draft.serves_wrong_row(self, setting: Setting) -> Bool {
  @dependents.get(setting) is some(rows)
    and rows.any(row => @fault(row) is not none and not @is_open(row))
}

pub fn Draft.follow(self, row: Row) -> Recording { record(@dump.wiring, @settings, @requests[row]) }

// Returns what a row would record after these changes.
pub fn Draft.preview(edit self, changes: Settings, row: Row) -> Recording {
  undo = @swap_in(changes)
  recording = @follow(row)
  @work += recording.step_count()
  _ = @swap_in(undo)
  recording
}

// A change spoils a row if it leaves it further from its promise, whether or not it was correct. An
// open row is only displaced, since it can be repaired again.
pub fn Draft.effect_of(edit self, changes: Settings) -> Effect {
  undo = @swap_in(changes)
  var effect = Effect {}
  for row in @rows_touched_by(changes) {
    (before, after) = (faults.distance(@fault(row)), faults.distance(@judge(row)))
    if after > before and @is_open(row) {
      if before == 0 { effect.displaced_count += 1 }
    } else if after > before or (@was_correct(row) and not @stays_correct(row)) {
      effect.spoiled.push(row)
    } else if after < before {
      effect.improved_count += 1
      if after == 0 { effect.fixed_count += 1 }
    } else if after == 0 and not @is_picture(row) {
      effect.moved_count += 1
    }
  }

  _ = @swap_in(undo)
  effect
}

// True if withdrawing this change would take none of these rows further from its promise, and leave
// no row that it touches worse than in the dump.
pub fn Draft.can_do_without(edit self, setting: Setting, rows: [Row]) -> Bool {
  withdrawal = @as_in_dump([setting])
  undo = @swap_in(withdrawal)
  is_needless = @rows_touched_by(withdrawal).all(row => {
    after = faults.distance(@judge(row))
    after <= faults.distance(@statuses[row].dump_fault)
      and (after <= faults.distance(@fault(row)) or not rows.has(row))
  })

  _ = @swap_in(undo)
  is_needless
}

// True if these changes would leave a sound on a picture's input wrong, with no shuffle on its path
// to put it right. A trial doesn't keep a shuffler for a sound that the draft couldn't fix.
pub fn Draft.strands_sound(edit self, changes: Settings, picture: Row) -> Bool {
  port = @requests[picture].point.port
  undo = @swap_in(changes)
  is_stranded = @rows_touched_by(changes).any(row => {
    @requests[row].point.port == port
      and not @unfixed_rows.has(row)
      and @judge(row) is not none
      and not @passes_shuffle(row)
  })

  _ = @swap_in(undo)
  is_stranded
}

fn Draft.passes_shuffle(self, row: Row) -> Bool {
  @follow(row).trace
    .settings(@dump.wiring)
    .any(setting => setting is :shuffle(_) and @dump.settings.has(setting))
}

pub fn Draft.accept(edit self, changes: Settings) {
  _ = @swap_in(changes)
  for row in @rows_touched_by(changes) {
    @refresh(row)
    @disturbed_rows.add(row)
  }
}

pub fn Draft.withdraw(edit self, settings: [Setting]) { @accept(@as_in_dump(settings)) }

// Withdraws any change that later ones have taken every wrong channel away from. An open row
// doesn't count unless it's right apart from its timing.
pub fn Draft.withdraw_idle_changes(edit self) {
  @work += @settings.size
  @withdraw(@changes().filter(setting => {
    rows = @dependents.get(setting) else return true
    rows.all(row => @was_correct(row) or (@is_open(row) and not @is_right_apart_from_timing(row)))
  }))
}

pub fn Draft.reopen(edit self, rows: [Row]) {
  @open_rows = Set.of(rows)
  @disturbed_rows = Set()
  @unfixed_rows = Set.of(rows.filter(row => @fault(row) is not none))
}

pub fn Draft.close(edit self, row: Row) { _ = @open_rows.swap_remove(row) }

// Closes every row, and withdraws each change that the others have made unnecessary.
pub fn Draft.settle(edit self) {
  @work += @settings.size + @requests.size
  @open_rows = Set()
  for setting in @changes() {
    if @effect_of(@as_in_dump([setting])).spoiled.is_empty() { @withdraw([setting]) }
  }
}

// Makes the changes, and returns those that would undo them.
fn Draft.swap_in(edit self, changes: Settings) -> Settings {
  var undo = Map<Setting, Choice>()
  for setting, choice in changes {
    undo[setting] = truck.choice_for(@settings, setting)
    if choice == :off and not @dump.settings.has(setting) {
      _ = @settings.swap_remove(setting)  // The plan lists no more settings than it needs to.
    } else {
      @settings[setting] = choice
    }
  }

  undo
}

fn Draft.was_correct(self, row: Row) -> Bool { @statuses[row].dump_fault is none }

fn Draft.judge(edit self, row: Row) -> Fault? {
  recording = @follow(row)
  @work += recording.step_count()
  faults.find(@dump, @requests[row].promise, recording)
}

fn Draft.stays_correct(self, row: Row) -> Bool {
  safety.stays_correct(@dump.wiring, @dump.settings, @settings, @requests[row])
}

fn Draft.rows_touched_by(self, changes: Settings) -> Set<Row> {
  var rows = Set<Row>()
  for setting, _ in changes {
    if @dependents.get(setting) is some(dependents) { rows.add_all(dependents) }
  }

  rows
}

fn Draft.refresh(edit self, row: Row) {
  for setting in @statuses[row].depends_on { _ = @dependents[setting].swap_remove(row) }
  depends_on = @points_in_use(row).keys().filter_map(point => @dump.wiring.setting_at(point))
  for setting in depends_on { @dependents.get_or_insert(setting, Set()).add(row) }
  fault = @judge(row)
  @statuses[row] = Status { ..@statuses[row], fault, depends_on }
}

// A row that was correct also has to survive a plan that's only partly carried out, so it uses
// every point that some mixture of the old and new settings would lead it to.
fn Draft.points_in_use(self, row: Row) -> Set<Point> {
  var starts: List<Point> = [@requests[row].point]
  if @requests[row].promise.timed_by() is not none { starts.push(picture_on(starts[0].port)) }
  graph.reachable(starts, point => {
    var upstream = List<Point>()
    if @dump.wiring.hop(@settings, point).upstream is :from(next) { upstream.push(next) }
    if @was_correct(row) and @dump.wiring.hop(@dump.settings, point).upstream is :from(next) {
      upstream.push(next)
    }

    upstream
  })
}
