// No failure lists a tray that's booked in. So if that booking is cancelled, the tray gets a
// warning of its own. That's worked out from its cancellations, and holds for those of an earlier
// build.
import ./faults
import ./faults { found_fault }
import ./records { Cancellation, Tray, TrayKey }
import ./state { State }

// A tray's own warning, with the faults that were found during its cancelled bookings.
pub data OwnWarning { key number: Int, faults: List<Text> }

// The warnings of a machine's trays, in order.
pub fn on_machine(db: State, id: Text) -> List<OwnWarning> {
  claim has_every_tray(db, id, result)

  rows = db.trays.all_with_key(it => it.cancelled, id).to_list()
  prove every row in rows { row.0.0 == id and db.trays.row(row.0) == row.1 }
  prove every number: Int {
    not has_own_warning(db, id, number) or rows.map(row => row.0).has((id, number))
  }

  var warnings = List<OwnWarning>()
  for done, (key, tray) in rows {
    invariant every it in warnings { is_true_to_checks(db, id, it) }
    invariant every i in 0..done {
      not has_own_warning(db, id, rows[i].0.1) or warnings.any(it => it.number == rows[i].0.1)
    }

    if of_tray(db, key, tray) is some(found) { warnings.push(found) }
  }

  warnings
}

pub fn of_tray(db: State, key: TrayKey, tray: Tray) -> OwnWarning? {
  claim if db.trays.row(key) == tray {
    match result {
      some(it) => it.number == key.1 and is_true_to_checks(db, key.0, it)
      none => not has_own_warning(db, key.0, key.1)
    }
  }

  found = failures_behind(db, key.0, tray)
  if found.is_empty() { return none }
  OwnWarning { number: key.1, faults: faults.found_by(db, key.0, found) }
}

// The numbers of the failures that the tray's warning is for. It has none if this is empty.
pub fn failures_behind(db: State, id: Text, tray: Tray) -> List<Int> {
  claim every number: Int { result.has(number) == is_warned_for(db, id, number, tray) }

  failures_during(db, id, tray.unanswered(tray.bookings.size))
}

// The faults that would be in the warning of a tray which is back, if its booking were cancelled
// now.
pub fn if_cancelled(db: State, id: Text, tray: Tray) -> List<Text> {
  (some(booking), true) = (tray.bookings.last(), tray.status.is_held()) else return []
  earlier = failures_during(db, id, tray.unanswered(tray.bookings.size - 1))
  since = faults.failures_between(db, id, booking.checks_before, db.checks.count_under(id))
  faults.found_by(db, id, earlier + since)
}

fn failures_during(db: State, id: Text, cancelled: [Cancellation]) -> List<Int> {
  claim every number: Int {
    result.has(number)
      == (db.checks.row((id, number))?.verdict == :failed
        and cancelled.any(it => it.booking.checks_before < number <= it.checks_before))
  }

  cancelled.flat_map(
    it => faults.failures_between(db, id, it.booking.checks_before, it.checks_before)
  )
}

// ## What's proved

// This check failed during a booking that was cancelled. The tray hasn't been
// signed off since, and no booking has been made since that still stands.
pub spec fn is_warned_for(db: State, id: Text, failure: Int, row: Tray?) -> Bool {
  tray = row else return false
  db.checks.row((id, failure))?.verdict == :failed and any i in 0..tray.cancellations.size {
    it = tray.cancellations[i]
    it.booking.checks_before < failure
      and failure <= it.checks_before
      and it.bookings_kept == tray.bookings.size
      and i >= (tray.sign_offs.last()?.cancellations_before else 0)
  }
}

pub spec fn has_own_warning(db: State, id: Text, number: Int) -> Bool {
  any failure: Int { is_warned_for(db, id, failure, db.trays.row((id, number))) }
}

// Only a booking or a sign-off of that very tray takes a fault off the warning of one that has
// left.
pub spec fn forgets_no_tray(before: State, after: State) -> Bool {
  every key: TrayKey, failure: Int {
    if before.trays.row(key) is some(was)
        and was.status.is_released()
        and is_warned_for(before, key.0, failure, was) {
      after.trays.row(key) is some(tray)
        and (is_warned_for(after, key.0, failure, tray)
          or tray.bookings.size > was.bookings.size
          or tray.sign_offs.size > was.sign_offs.size)
    }
  }
}

pub spec fn has_every_tray(db: State, id: Text, shown: [OwnWarning]) -> Bool {
  (every number: Int {
    shown.any(it => it.number == number) == has_own_warning(db, id, number)
  }) and every it in shown { is_true_to_checks(db, id, it) }
}

// The tray has a warning, and this names just the faults that it's for.
pub spec fn is_true_to_checks(db: State, id: Text, shown: OwnWarning) -> Bool {
  tray = db.trays.row((id, shown.number))
  has_own_warning(db, id, shown.number)
    and (every failure: Int {
      if is_warned_for(db, id, failure, tray) {
        shown.faults.any(note => found_fault(db, id, failure, note))
      }
    })
    and every note in shown.faults {
      any failure: Int {
        is_warned_for(db, id, failure, tray) and found_fault(db, id, failure, note)
      }
    }
}
