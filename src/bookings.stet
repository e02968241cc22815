// Booking in the trays that have been fetched back, which holds them for sorting, and cancelling a
// booking that was a mistake.
import calls { Seen }
import server/backend { Tx }
import ./access
import ./fetching
import ./fetching { is_out_on_list, OutTray }
import ./invariants { booking_keeps_rows_valid, cancelling_keeps_rows_valid, is_valid }
import ./own_warnings { is_warned_for }
import ./passes
import ./passes { has_no_pass, is_listed, listed_after_its_check, listed_has_no_pass }
import ./records { Booking, Cancellation, Reason, Remark, Stamp, Tray, TrayKey }
import ./roles { Role }
import ./state { stamp, State, Trays }
import ./verdicts { has_same_counts }

// An out tray, as someone saw it when they chose to book it in. If it has come back and left again
// since then, it has another `first_list`.
pub data Arrival { key number: Int, parts: Int, first_list: Int }

pub fn arrival(number: Int, out: OutTray) -> Arrival {
  Arrival { number, parts: out.parts, first_list: out.first_list }
}

export mutation book_in(edit db: State, edit tx: Tx, machine_id: Text, seen: Seen<List<Arrival>>) {
  claim if is_valid(old db) {
    succeeds
      == (not seen.value.is_empty()
        and every it in seen.value { is_out_as(old db, machine_id, it) })
  }

  claim if succeeds {
    every it in seen.value {
      db.trays.row((machine_id, it.number)) is some(tray)
        and tray.status == :held(it.first_list)
        and tray.parts == it.parts
    }
  }

  // It touches no other tray, and neither stops nor restarts a machine.
  claim every key: TrayKey {
    db.trays.row(key) == (old db).trays.row(key)
      or (succeeds and key.0 == machine_id and seen.value.any(it => it.number == key.1))
  }

  claim identical(db, State { ..old db, trays: db.trays })
  claim if is_valid(old db) { is_valid(db) }

  _ = access.machine(db, machine_id)
  if seen.value.is_empty() { fail calls.invalid("Choose the trays that have come back.") }

  proof {
    if is_valid(db) { listed_after_its_check(db, machine_id) }
  }

  out = fetching.out_trays(db, machine_id, seen.value.map(it => it.number))
  for done, it in seen.value {
    invariant every earlier in seen.value[..done] {
      out.get(earlier.number) is some(its) and earlier == arrival(earlier.number, its)
    }

    found = out.get(it.number)
      else fail calls.invalid("Tray {it.number} isn't out, so nothing was booked in.")
    if it != arrival(it.number, found) {
      fail calls.invalid(
        "Tray {it.number} has come back and left again since you looked, so nothing was booked in."
      )
    }
  }

  hold_again(edit db.trays, machine_id, out, stamp(tx), db.checks.count_under(machine_id))
  proof {
    if is_valid(old db) {
      prove every number, found in out {
        has_no_pass(old db, machine_id, number, found.first_list)
      } by {
        listed_after_its_check(old db, machine_id)
        listed_has_no_pass(old db, machine_id, found.first_list, number)
      }

      booking_keeps_rows_valid(old db, db, machine_id, out, stamp(tx))
    }
  }
}

// Being held by the earliest failure, a tray's sorter is told of the later ones' faults too.
fn hold_again(
  edit trays: Trays,
  id: Text,
  out: Map<Int, OutTray>,
  made: Stamp,
  checks_before: Int,
) {
  claim are_booked(old trays, trays, id, out, made, checks_before)
  claim has_same_counts(trays, old trays)

  for number, found in out {
    invariant has_same_counts(trays, old trays)
    invariant every key: TrayKey {
      if key.0 == id and not _rest.has(key.1) and out.get(key.1) is some(it) {
        is_booked((old trays).row(key), trays.row(key), it, made, checks_before)
      } else {
        trays.row(key) == (old trays).row(key)
      }
    }

    tray = trays.get((id, number)) else panic("a tray that's out exists")
    booking = Booking {
      ended: tray.latest_stay(),
      made,
      checks_before,
      recounts_before: tray.recounts.size,
    }

    trays.put((id, number), Tray {
      ..tray,
      parts: found.parts,
      status: :held(found.first_list),
      bookings: tray.bookings + [booking],
    })
  }
}

// A tray's latest booking, as someone saw it when they chose to cancel it or sign the tray off.
pub data Booked { machine_id: Text, number: Int, times_booked: Int }

// Which trays are out is worked out from the bookings that stand, so the lists need no change.
export mutation cancel(edit db: State, edit tx: Tx, seen: Seen<Booked>, note: Reason) {
  spec key = (seen.value.machine_id, seen.value.number)
  spec held = (old db).trays.row(key)
  claim succeeds
    == (old tx.role >= Role.inspector.rank()
      and held is some(was)
      and was.status is :held(_)
      and was.bookings.size > 0
      and was.bookings.size + was.cancellations.size == seen.value.times_booked)
  claim if succeeds { db.trays.row(key)?.cancellations.last()?.remark.note == note }

  // It's out with the parts that left, on each list that has named it since that release.
  claim if succeeds and is_valid(old db) and held is some(was) {
    left = was.bookings[was.bookings.size - 1].ended.parts_released()
    db.trays.row(key)?.parts_released() == left and every failure: Int {
      is_out_on_list(db, key.0, failure, key.1)
        == (is_listed(old db, key.0, failure, key.1)
          and left > 0
          and every i in 0..was.bookings.size - 1 { was.bookings[i].checks_before < failure })
    }
  }

  // It has its own warning for every failure since that booking, whichever lists have been signed
  // off.
  claim if succeeds and is_valid(old db) and held is some(was) {
    every failure: Int {
      if failure > was.bookings[was.bookings.size - 1].checks_before
          and db.checks.row((key.0, failure))?.verdict == :failed {
        is_warned_for(db, key.0, failure, db.trays.row(key))
      }
    }
  }

  // No release is lost, altered or made up.
  claim if succeeds and held is some(was) {
    db.trays.row(key) is some(tray)
      and tray.bookings.size + 1 == was.bookings.size
      and every i in 0..was.bookings.size { tray.stay(i) == was.stay(i) }
  }

  // It touches no other tray and no sign-off, and neither stops nor restarts a machine.
  claim db.trays.differs_only_at((old db).trays, key)
  claim identical(db, State { ..old db, trays: db.trays })
  claim if is_valid(old db) { is_valid(db) }

  Booked { machine_id, number, times_booked } = seen.value
  access.permit(tx, :cancel_booking)
  tray = access.tray(db, machine_id, number)
  (some(booking), true) = (tray.bookings.last(), tray.status.is_held())
    else fail calls.invalid("Tray {number} isn't back and held, so nothing was cancelled.")
  if times_booked != tray.times_booked() {
    fail calls.invalid(
      "Tray {number} has been booked in again since you looked, so nothing was cancelled."
    )
  }

  if tray.status is :claimed(_) {
    fail calls.invalid("Tray {number} is being sorted. Hand it back first.")
  }

  bookings_kept = tray.bookings.size - 1
  cancellation = Cancellation {
    booking,
    stay: tray.latest_stay(),
    remark: Remark { note, made: stamp(tx) },
    checks_before: db.checks.count_under(machine_id),
    bookings_kept,
  }

  db.trays.put((machine_id, number), Tray {
    ..tray,
    parts: booking.ended.parts,
    status: booking.ended.status,
    bookings: tray.bookings[..bookings_kept],
    cancellations: tray.cancellations + [cancellation],
  })

  proof {
    if is_valid(old db) {
      cancelling_keeps_rows_valid(old db, db, key)
      passes.lists_and_passes_stay(old db, db)
    }
  }
}

// ## What's proved

pub spec fn are_booked(
  before: Trays,
  after: Trays,
  id: Text,
  out: Map<Int, OutTray>,
  made: Stamp,
  checks_before: Int,
) -> Bool {
  every key: TrayKey {
    if key.0 == id and out.get(key.1) is some(it) {
      is_booked(before.row(key), after.row(key), it, made, checks_before)
    } else {
      after.row(key) == before.row(key)
    }
  }
}

spec fn is_booked(
  before: Tray?,
  after: Tray?,
  out: OutTray,
  made: Stamp,
  checks_before: Int,
) -> Bool {
  (some(was), some(tray)) = (before, after) else return false
  tray.status == :held(out.first_list)
    and tray.parts == out.parts
    and (tray.part, tray.logged, tray.struck_from) == (was.part, was.logged, was.struck_from)
    and tray.recounts == was.recounts
    and tray.cancellations == was.cancellations
    and tray.sign_offs == was.sign_offs
    and tray.bookings.size == was.bookings.size + 1
    and tray.bookings[..was.bookings.size] == was.bookings
    and tray.bookings.last() is some(booking)
    and booking.ended == was.latest_stay()
    and (booking.made, booking.checks_before) == (made, checks_before)
    and booking.recounts_before == was.recounts.size
}

pub spec fn is_cancelled(before: Tray?, after: Tray?, checks_before: Int) -> Bool {
  (some(was), some(tray)) = (before, after) else return false
  was.bookings.last() is some(booking)
    and tray.latest_stay() == booking.ended
    and tray.part == was.part
    and tray.bookings == was.bookings[..was.bookings.size - 1]
    and tray.cancellations.size == was.cancellations.size + 1
    and tray.cancellations[..was.cancellations.size] == was.cancellations
    and tray.cancellations.last() is some(it)
    and (it.booking, it.stay) == (booking, was.latest_stay())
    and it.checks_before == checks_before
    and it.bookings_kept == tray.bookings.size
}

// The tray is out with these parts, and no earlier list has it out.
spec fn is_out_as(db: State, id: Text, seen: Arrival) -> Bool {
  is_out_on_list(db, id, seen.first_list, seen.number)
    and db.trays.row((id, seen.number))?.parts_released() == seen.parts
    and every failure: Int {
      failure >= seen.first_list or not is_out_on_list(db, id, failure, seen.number)
    }
}
