// The stage of the search that tries every way to set one or two of the dump's routes. A channel's
// own repair only tries one way to each place, and with tie lines that can be the one that bypasses
// a shuffler.
import ./draft { Draft, Row }
import ./faults
import ./reach { Layout }
import ./trials { Trials }
import ./truck { Choice, Setting, Settings }

// Tries the best ways to set one or two routes, in place of the changes for the rows that those put
// right.
pub fn reset_routes(edit draft: Draft, edit trials: Trials) {
  var rerouter = Rerouter(Draft(draft.dump, draft.requests), trials.layout)
  rows = trials.rows

  // Any one row leads to the routes that put the whole truck right. Where there are other faults
  // too, each row that's still wrong gets a try of its own.
  first_fixed = rows.find_where(row => draft.fault(row) is none)
  for index, row in rows {
    if trials.are_out_of_work() { break }
    if draft.fault(row) is none and index != first_fixed { continue }
    work_before = rerouter.work()
    for changes in rerouter.best_from(row, rows, trials.work_left) {
      if trials.are_out_of_work() { break }
      served = rows.filter(other => rerouter.puts_right(changes, other))
      trials.try_changes(edit draft, changes, served)
    }

    trials.spend(rerouter.work() - work_before)
  }
}

type Rerouter {
  draft: Draft,  // It stays as the dump has it.
  layout: read Layout,
  safe_choices: Map<Setting, List<Choice>> = Map(),
}

fn Rerouter.new(take draft: Draft, layout: Layout) -> Rerouter { Rerouter { draft, layout } }

fn Rerouter.work(self) -> Int { @draft.work }

// Returns the safe reroutings that put the most rows right with the fewest changes, of those that
// start on this row's path. If one or two routes can put every row right, all such ways are here,
// since one of the two is on any wrong row's path, and the other on that of any row that's still
// wrong.
fn Rerouter.best_from(edit self, row: Row, wrong: [Row], work_allowed: Int) -> List<Settings> {
  work_limit = @work() + work_allowed
  var best = Best {}, tried = Set<Setting>()
  for first in @routes_after(Map(), row) {
    tried.add(first)
    for choice in @safe_choices_for(first) {
      one = Map.of_pairs([(first, choice)])
      var next = row
      if @puts_right(one, row) {
        best.consider(edit @draft, one)
        next = wrong.first_where(other => not @puts_right(one, other)) else continue
      }

      for second in @routes_after(one, next) {
        if @work() >= work_limit { return best.reroutings }
        if tried.has(second) { continue }
        for other in @safe_choices_for(second) {
          both = Map.of_pairs([(first, choice), (second, other)])
          if @puts_right(both, next) { best.consider(edit @draft, both) }
        }
      }
    }
  }

  best.reroutings
}

fn Rerouter.puts_right(edit self, changes: Settings, row: Row) -> Bool {
  recording = @draft.preview(changes, row)
  faults.find(@draft.dump, @draft.requests[row].promise, recording) is none
}

fn Rerouter.routes_after(edit self, changes: Settings, row: Row) -> List<Setting> {
  @draft.preview(changes, row).settings(@layout.wiring).filter(setting => setting is :route(_))
}

// An engineer may make either change alone, so each has to leave the correct rows correct.
fn Rerouter.safe_choices_for(edit self, route: Setting) -> List<Choice> {
  if not @safe_choices.has(route) {
    inputs = @layout.panel(route.port()).inputs.map(input => Choice.whole_port(input))
    @safe_choices[route] = (inputs + [Choice.off]).filter(choice => {
      @draft.differs_from_dump(route, choice) and @draft.spares_settled_rows(route, choice)
    })
  }

  @safe_choices[route]
}

// The reroutings that tie for the lowest rank so far.
type Best { reroutings: List<Settings> = [], rank: (Int, Int) = (0, 0) }

fn Best.consider(edit self, edit draft: Draft, changes: Settings) {
  effect = draft.effect_of(changes)
  rank = (-effect.fixed_count, changes.size)
  if not effect.spoiled.is_empty() or rank > @rank { return }
  if rank < @rank { self = Best { rank } }
  @reroutings.push(changes)
}
