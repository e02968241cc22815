// The trays that were already held when a failure was recorded. They're sorted for its fault too,
// but it's other reports that count them.
import ./findings
import ./findings { Finding }
import ./passes
import ./records { Stay, Tray }
import ./state { State }
import ./stays
import ./stays { Met }

// `to_sort` is how many of their parts are still to sort, and `counted_on` has the failures whose
// reports count them. Each list has the oldest first.
pub data AlreadyHeld { trays: List<Int>, to_sort: Int, counted_on: List<Finding> }

// A tray's stay, which the failure `cause` is holding or held. If it began with a booking, that
// answered the tray's lists from `cause` through check number `booked_after`.
data Holding { number: Int, stay: Stay, cause: Int, booked_after: Int? }

pub fn at(db: State, id: Text, failure: Int, recorded: Moment) -> AlreadyHeld {
  claim every number: Int {
    if is_held_since_before(db, id, failure, number) { result.trays.has(number) }
  }

  rows = db.trays.all_with_key(it => it.sorting, id).to_list()
  prove every row in rows { row.0.0 == id and db.trays.row(row.0) == row.1 }
  prove every number: Int {
    not is_held_since_before(db, id, failure, number) or rows.map(row => row.0).has((id, number))
  }

  var held = List<Holding>()
  for done, (key, tray) in rows {
    invariant every i in 0..done {
      not is_held_since_before(db, id, failure, rows[i].0.1)
        or held.any(it => it.number == rows[i].0.1)
    }

    if holding(key.1, tray, failure, recorded) is some(found) { held.push(found) }
  }

  AlreadyHeld {
    trays: held.map(it => it.number),
    to_sort: held.filter(it => it.stay.status.is_held()).sum(it => Int(it.stay.parts)),
    counted_on: reports_counting(db, id, held),
  }
}

// A tray that has been struck out since has no cause, so it's left out.
fn holding(number: Int, tray: Tray, failure: Int, recorded: Moment) -> Holding? {
  Met { stay, booked_after, .. } = stays.met_by(failure, tray)
  cause = try stay.status.check_number()
  if cause >= failure or had_left(stay, failure, recorded) { return none }
  Holding { number, stay, cause, booked_after }
}

// Where an earlier build didn't note which checks came before a release, the clock decides.
fn had_left(stay: Stay, failure: Int, recorded: Moment) -> Bool {
  :sorted(sorting) = stay.status else return not stay.status.is_held()
  match sorting.checks_before_release() {
    some(checks) => checks < failure
    none => sorting.sorter.at <= recorded
  }
}

// A booked-in tray is counted on each list that its booking answered.
fn reports_counting(db: State, id: Text, held: [Holding]) -> List<Finding> {
  booked = Map.of(
    held.filter(it => it.booked_after is some(last) and last > it.cause),
    it => (it.number, it),
  )
  first = booked.values().map(it => it.cause).min() else Int.max_value()
  answered = db.lists_after(id, first).filter(list => {
    passes.to_fetch_back(db, id, list).any(number => {
      booked.get(number) is some(it) and it.booked_after is some(last) and it.cause < list <= last
    })
  })

  var numbers = held.map(it => it.cause) + answered
  numbers.sort()
  numbers.dedup()
  numbers.map(number => {
    check =
      db.checks.get((id, number)) else panic("a tray is held or listed by a check that exists")
    findings.finding(db, number, check)
  })
}

// ## What's proved

// The tray is held now by an earlier failure, and hasn't been booked in since this one.
pub spec fn is_held_since_before(db: State, id: Text, failure: Int, number: Int) -> Bool {
  db.trays.row((id, number)) is some(tray)
    and tray.status.is_held()
    and tray.status.check_number() is some(cause)
    and cause < failure
    and every booking in tray.bookings { booking.checks_before < failure }
}
