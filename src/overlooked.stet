// No failure lists a tray that's booked in. So if that booking is cancelled, the tray is asked for
// on its own. That's worked out from its cancellations, and holds for those of an earlier build.
import ./faults
import ./faults { found_fault }
import ./records { Cancellation, Tray, TrayKey }
import ./state { State }

// A tray's own warning, with the faults that were found during its cancelled bookings.
pub data Overlooked { key number: Int, faults: List<Text> }

// The warnings of a machine's trays, in order.
pub fn on_machine(db: State, id: Text) -> List<Overlooked> {
  claim has_every_tray(db, id, result)

  rows = db.trays.all_with_key(it => it.cancelled, id).to_list()
  prove every row in rows { row.0.0 == id and db.trays.row(row.0) == row.1 }
  prove every number: Int {
    not is_asked_for(db, id, number) or rows.map(row => row.0).has((id, number))
  }

  var warnings = List<Overlooked>()
  for done, (key, tray) in rows {
    invariant every it in warnings { is_true_to_checks(db, id, it) }
    invariant every i in 0..done {
      not is_asked_for(db, id, rows[i].0.1) or warnings.any(it => it.number == rows[i].0.1)
    }

    if warning(db, key, tray) is some(found) { warnings.push(found) }
  }

  warnings
}

pub fn warning(db: State, key: TrayKey, tray: Tray) -> Overlooked? {
  claim if db.trays.row(key) == tray {
    match result {
      some(it) => it.number == key.1 and is_true_to_checks(db, key.0, it)
      none => not is_asked_for(db, key.0, key.1)
    }
  }

  found = failures(db, key.0, tray)
  if found.is_empty() { return none }
  Overlooked { number: key.1, faults: faults.found_by(db, key.0, found) }
}

// The numbers of the failures that the tray is asked for over.
pub fn failures(db: State, id: Text, tray: Tray) -> List<Int> {
  claim every number: Int { result.has(number) == overlooks(db, id, number, tray) }

  failures_during(db, id, tray.unanswered(tray.bookings.size))
}

// The faults that a tray which is back would be asked for over, if its booking were cancelled now.
pub fn if_cancelled(db: State, id: Text, tray: Tray) -> List<Text> {
  (some(booking), true) = (tray.bookings.last(), tray.status.is_held()) else return []
  earlier = failures_during(db, id, tray.unanswered(tray.bookings.size - 1))
  since = faults.failures_between(db, id, booking.checks_before, db.checks.count_under(id))
  faults.found_by(db, id, earlier + since)
}

fn failures_during(db: State, id: Text, cancelled: [Cancellation]) -> List<Int> {
  claim every number: Int {
    result.has(number)
      == (db.checks.row((id, number))?.verdict == :failed
        and cancelled.any(it => it.booking.checks_before < number <= it.checks_before))
  }

  cancelled.flat_map(
    it => faults.failures_between(db, id, it.booking.checks_before, it.checks_before)
  )
}

// ## What's proved

// The rule in NOTES.md: this check failed during a booking that was cancelled. The tray hasn't been
// signed off since, and no booking has been made since that still stands.
pub spec fn overlooks(db: State, id: Text, failure: Int, row: Tray?) -> Bool {
  tray = row else return false
  db.checks.row((id, failure))?.verdict == :failed and any i in 0..tray.cancellations.size {
    it = tray.cancellations[i]
    it.booking.checks_before < failure
      and failure <= it.checks_before
      and it.bookings_kept == tray.bookings.size
      and i >= (tray.sign_offs.last()?.cancellations_before else 0)
  }
}

pub spec fn is_asked_for(db: State, id: Text, number: Int) -> Bool {
  any failure: Int { overlooks(db, id, failure, db.trays.row((id, number))) }
}

// Only a booking or a sign-off of that very tray ends the asking for one that has left.
pub spec fn forgets_no_tray(before: State, after: State) -> Bool {
  every key: TrayKey, failure: Int {
    if before.trays.row(key) is some(was)
        and was.status.is_released()
        and overlooks(before, key.0, failure, was) {
      after.trays.row(key) is some(tray)
        and (overlooks(after, key.0, failure, tray)
          or tray.bookings.size > was.bookings.size
          or tray.sign_offs.size > was.sign_offs.size)
    }
  }
}

pub spec fn has_every_tray(db: State, id: Text, shown: [Overlooked]) -> Bool {
  (every number: Int {
    shown.any(it => it.number == number) == is_asked_for(db, id, number)
  }) and every it in shown { is_true_to_checks(db, id, it) }
}

// The tray is asked for, and its warning names just the faults that it's asked for over.
pub spec fn is_true_to_checks(db: State, id: Text, shown: Overlooked) -> Bool {
  tray = db.trays.row((id, shown.number))
  is_asked_for(db, id, shown.number)
    and (every failure: Int {
      if overlooks(db, id, failure, tray) {
        shown.faults.any(note => found_fault(db, id, failure, note))
      }
    })
    and every note in shown.faults {
      any failure: Int {
        overlooks(db, id, failure, tray) and found_fault(db, id, failure, note)
      }
    }
}
