// How the saved rows agree with one another. Every change is proved to keep `is_valid` true, and
// the server tests it before it starts on rows that another build saved. So a claim about what the
// screens are sent may take it as given.
import server/store { Indexes, InMemory, Table }
import ./state { State }

pub spec fn is_valid(db: State) -> Bool { has_no_gaps(db.trays) and has_no_gaps(db.checks) }

pub proof fn new_shop_is_valid() { claim is_valid(State {}) }

// This reads every row.
pub fn has_valid_rows(db: State) -> Bool {
  claim if result { is_valid(db) }

  are_numbered(db.trays) and are_numbered(db.checks)
}

// ## Numbering

// A machine's id, and the number of one of its trays or checks.
type Key = (Text, Int)

// Each machine's rows are numbered from 1 to however many it has.
spec fn has_no_gaps<V: Copy + Owned, By: Indexes<Key, V>>(
  rows: Table<Key, V, InMemory, By>,
) -> Bool {
  every id: Text, number: Int {
    (rows.row((id, number)) is not none) == (1 <= number <= rows.count_in(:under(id)))
  }
}

fn are_numbered<V: Copy + Owned, By: Indexes<Key, V>>(rows: Table<Key, V, InMemory, By>) -> Bool {
  claim if result { has_no_gaps(rows) }

  keys = rows.all().keys()
  for done, (id, number) in keys {
    invariant every i in 0..done {
      1 <= keys[i].1 <= rows.count_in(:under(keys[i].0)) and rows.row((keys[i].0, 1)) is not none
    }

    invariant every i in 0..done { keys[i].1 > 1 or has_all(rows, keys[i].0) }

    count = rows.count_under(id)
    if not (1 <= number <= count and rows.has((id, 1))) { return false }

    // Each machine's first row answers for the rest, so that they're only looked for once.
    if number == 1 and any other in 1..=count { not rows.has((id, other)) } { return false }
  }

  prove every id: Text, number: Int {
    if rows.row((id, number)) is not none {
      1 <= number <= rows.count_in(:under(id)) and rows.row((id, 1)) is not none
    }
  }

  prove every id: Text {
    if rows.row((id, 1)) is not none { has_all(rows, id) }
  }

  prove every id: Text {
    if rows.count_in(:under(id)) > 0 { rows.row((id, 1)) is not none }
  }

  true
}

spec fn has_all<V: Copy + Owned, By: Indexes<Key, V>>(
  rows: Table<Key, V, InMemory, By>,
  id: Text,
) -> Bool {
  every number: Int {
    if 1 <= number <= rows.count_in(:under(id)) { rows.row((id, number)) is not none }
  }
}
