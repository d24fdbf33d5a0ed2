// Cuts the plan for a whole truck down to one server's share of it. A plan may move a wrong row off
// its sound and bring it back by another change, so a share can do harm that the whole wouldn't.
import ./draft { Draft, Row }
import ./plan { Conflict }
import ./truck { Setting }

// Keeps the changes that a server needs for its own rows, which are those that are wrong in the
// dump. If a change would leave any row of the sheet worse, the rows that need it go without, and
// get a conflict.
pub fn cut(whole: Draft, own: [Row], edit conflicts: Map<Row, Conflict>) -> Draft {
  var rows = copy own

  // This ends because each change in a share is for one of the rows, so each round drops some.
  loop {
    var share = share_for(whole, rows)
    trim(edit share, own)
    harms = harms_in(share)
    if harms.is_empty() { return share }
    for setting, spoiled in harms {
      for row in rows {
        if whole.depends_on(row, setting) and whole.is_better_than_in_dump(row) {
          conflicts[row] = Conflict { setting, spoiled }
        }
      }

      rows.retain(row => not whole.depends_on(row, setting))
    }
  }
}

// Keeps the changes for the rows that the plan helps, and for any that those would leave worse. The
// rest of the rows gain nothing from the changes on their paths.
fn share_for(whole: Draft, rows: [Row]) -> Draft {
  var served = rows.filter(row => whole.is_better_than_in_dump(row))
  loop {
    var share = copy whole
    share.withdraw(
      whole.changes().filter(setting => not served.any(row => whole.depends_on(row, setting)))
    )
    displaced = rows.filter(row => not served.has(row) and share.is_worse_than_in_dump(row))
    if displaced.is_empty() { return share }
    served.extend(displaced)
  }
}

// A row's path may pass changes that are only there for another server. Leaving one out can take
// the row away from others, or make them needless too.
fn trim(edit share: Draft, own: [Row]) {
  loop {
    changes = share.changes()
    for setting in changes {
      if share.can_do_without(setting, own) { share.withdraw([setting]) }
    }

    share.withdraw(changes.filter(setting => not own.any(row => share.depends_on(row, setting))))
    if share.changes().size == changes.size { return }
  }
}

// Returns the rows that are worse than in the dump, each under the change at which its path turns
// off.
fn harms_in(share: Draft) -> Map<Setting, List<Row>> {
  var harms = Map<Setting, List<Row>>()
  for row in 0..share.requests.size {
    if not share.is_worse_than_in_dump(row) { continue }
    path = share.follow(row).settings(share.dump.wiring)
    setting = path.first_where(passed => share.is_changed(passed))
      else panic("only a change on its path makes a row worse")
    harms.get_or_insert(setting, []).push(row)
  }

  harms
}
