// Signing off a failure's list of trays to fetch back, or a tray's own warning, which is what takes
// it off the floor.
import calls { Seen }
import server/backend { Tx }
import ./access
import ./account
import ./bookings { Booked }
import ./own_warnings
import ./own_warnings { has_own_warning }
import ./records { Reason, Remark, Tray, TraySignOff }
import ./roles { Role }
import ./state { stamp, State }

// A list never changes, so however old the signer's screen is, it showed all that they sign for.
export mutation sign_off(
  edit db: State,
  edit tx: Tx,
  machine_id: Text,
  failure: Int,
  note: Reason,
) {
  claim succeeds
    == (old tx.role >= Role.inspector.rank()
      and (old db).checks.row((machine_id, failure))?.lists_trays() == true
      and (old db).sign_offs.row((machine_id, failure)) is none)
  claim if succeeds { db.sign_offs.row((machine_id, failure))?.note == note }

  // It changes no tray, list or last good tray, ends no stop, and signs off no other list.
  claim identical(db, State { ..old db, sign_offs: db.sign_offs })
  claim db.sign_offs.differs_only_at((old db).sign_offs, (machine_id, failure))

  access.permit(tx, :sign_off_lists)
  if not access.check(db, machine_id, failure).lists_trays() {
    fail calls.invalid("That check lists no trays to fetch back.")
  }

  if db.sign_offs.get((machine_id, failure)) is some(earlier) {
    fail calls.invalid("{account.name_of(db, earlier.made.by)} has already signed off that list.")
  }

  db.sign_offs.insert((machine_id, failure), Remark { note, made: stamp(tx) })
}

// Only another booking can add a fault to a tray's warning, so its signer has seen them all.
export mutation sign_off_tray(edit db: State, edit tx: Tx, seen: Seen<Booked>, note: Reason) {
  spec key = (seen.value.machine_id, seen.value.number)
  claim succeeds
    == (old tx.role >= Role.inspector.rank()
      and has_own_warning(old db, key.0, key.1)
      and (old db).trays.row(key) is some(shown)
      and shown.status.is_released()
      and shown.times_booked() == seen.value.times_booked)
  claim if succeeds { not has_own_warning(db, key.0, key.1) }
  claim if succeeds { db.trays.row(key)?.sign_offs.last()?.remark.note == note }

  // It changes nothing else of that tray's, no other tray, no list's sign-off and no machine.
  claim if (old db).trays.row(key) is some(was) {
    db.trays.row(key) is some(now) and now == Tray { ..was, sign_offs: now.sign_offs }
  }

  claim db.trays.differs_only_at((old db).trays, key)
  claim identical(db, State { ..old db, trays: db.trays })

  Booked { machine_id, number, times_booked } = seen.value
  access.permit(tx, :sign_off_trays)
  tray = access.tray(db, machine_id, number)
  if times_booked != tray.times_booked() {
    fail calls.invalid(
      "Tray {number} has been booked in since you looked, so nothing was signed off."
    )
  }

  if not tray.status.is_released()
      or own_warnings.failures_behind(db, machine_id, tray).is_empty() {
    fail calls.invalid("Tray {number} has no warning of its own to sign off.")
  }

  signed = TraySignOff {
    remark: Remark { note, made: stamp(tx) },
    cancellations_before: tray.cancellations.size,
  }

  db.trays.put((machine_id, number), Tray { ..tray, sign_offs: tray.sign_offs + [signed] })
}
