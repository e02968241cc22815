// Recording what an inspector found in the last part from a tray.
import calls
import server/backend { Tx }
import ../share/refusals
import ./access
import ./invariants {
  failure_keeps_rows_valid, is_valid, pass_keeps_rows_valid, standing_bookings_count,
}
import ./new_faults
import ./passes
import ./passes {
  failure_undoes_passes, is_good, is_in_doubt, is_listed, stays_good, was_let_through,
}
import ./recalls
import ./records { Check, Machine, Note, Reason, Status, TrayKey, Verdict }
import ./roles { Role }
import ./state { stamp, State }
import ./verdicts

// A tray's number is never used again, and later trays aren't touched. So however old the
// inspector's screen is, this can't release a tray that was filled after the one they measured.
export mutation record_pass(edit db: State, edit tx: Tx, machine_id: Text, tray: Int, note: Note) {
  claim succeeds
    == (old tx.role >= Role.inspector.rank()
      and (old db).trays.row((machine_id, tray))?.status == :waiting)
  claim if succeeds { is_latest_check(db, machine_id, tray, :passed, note) }
  claim if succeeds and is_valid(old db) { is_valid(db) }

  access.permit(tx, :record_checks)
  measured = access.tray(db, machine_id, tray)
  if measured.status is not :waiting {
    fail calls.invalid("Tray {tray} {why_it_cannot_pass(measured.status)}")
  }

  number = db.checks.count_under(machine_id) + 1
  verdicts.release_through(edit db.trays, machine_id, tray, number)
  prove every key: TrayKey {
    not db.trays.rows_with(it => it.waiting, machine_id).has(key) or key.1 > tray
  }

  db.checks.insert((machine_id, number), Check { tray, verdict: :passed, note, made: stamp(tx) })
  proof {
    if is_valid(old db) {
      pass_keeps_rows_valid(old db, db, (machine_id, number), tray)
    }
  }
}

table why_it_cannot_pass(status: Status) -> Str {
  :passed(_) or :sorted(_) => "has already been released."
  :struck_out(_)           => "was struck out."
  else                     => "is held after a failure, so only sorting can release it."
}

// A bad part is news even if its tray is held or released, so any tray that exists can fail.
// Returns the failure's number.
export mutation record_failure(
  edit db: State,
  edit tx: Tx,
  machine_id: Text,
  tray: Int,
  note: Reason,
) -> Int {
  claim if is_valid(old db) {
    succeeds
      == (old tx.role >= Role.inspector.rank()
        and (old db).trays.row((machine_id, tray)) is some(measured)
        and measured.status is not :struck_out(_))
  }

  claim if succeeds { is_latest_check(db, machine_id, tray, :failed, note) }
  claim if succeeds { result == db.checks.count_in(:under(machine_id)) }
  claim if succeeds and is_valid(old db) { is_valid(db) }
  claim if succeeds and is_valid(old db) {
    db.checks.row((machine_id, result)) is some(saved) and every other: Int {
      saved.recalled.has(other)
        == (recalls.must_come_back(old db, machine_id, tray, note, other)
          or (not saved.was_released and was_let_through(old db, machine_id, result, tray, other)))
    }
  }

  // It never lists a tray that's in the shop, and one that has been back only as a sorted tray.
  claim if succeeds and is_valid(old db) {
    every other: Int {
      if is_listed(db, machine_id, result, other) {
        (old db).trays.row((machine_id, other)) is some(listed)
          and listed.status.is_released()
          and (listed.bookings.is_empty()
            or other == tray
            or recalls.must_come_back(old db, machine_id, tray, note, other))
      }
    }
  }

  // A cancelled booking never hides a tray from a later failure.
  claim if succeeds and is_valid(old db) {
    every other: Int {
      if (old db).trays.row((machine_id, other))?.status is some(:passed(_))
          and is_in_doubt(db, machine_id, result, tray, other) {
        is_listed(db, machine_id, result, other)
      }
    }
  }

  // Which sorted trays come back is decided beforehand, by the passes that will still stand.
  claim if succeeds and is_valid(old db) {
    every other: Int {
      is_good(db, machine_id, result + 1, other) == stays_good(old db, machine_id, tray, other)
    }
  }

  // It marks just the claimed trays that its fault is new to, and changes no sorter or reject.
  claim if succeeds and is_valid(old db) {
    every key: TrayKey {
      db.new_faults.row(key)
        == if key.0 == machine_id and new_faults.must_start_again(old db, key, note) {
          result
        } else {
          (old db).new_faults.row(key)
        }
    }
  }

  claim every key: TrayKey {
    (old db).trays.row(key)?.status is not some(:claimed(_))
      or db.trays.row(key) == (old db).trays.row(key)
  }

  access.permit(tx, :record_checks)
  machine = access.machine(db, machine_id)
  status = access.tray(db, machine_id, tray).status
  if status is :struck_out(_) {
    fail calls.invalid(refusals.struck_out_tray(tray), field: "tray")
  }

  was_released = status.is_released()
  number = db.checks.count_under(machine_id) + 1
  var recalled = recalls.sorted_trays_to_list(db, machine_id, tray, note)
  if not was_released {
    recalled.append(passes.let_through(db, machine_id, number, tray))
  }

  restarted = new_faults.claimed_trays_to_mark(db, machine_id, note)
  new_faults.mark(edit db.new_faults, machine_id, restarted, number)
  verdicts.hold_all(edit db.trays, machine_id, number)
  db.checks.insert((machine_id, number), Check {
    tray,
    verdict: :failed,
    note,
    made: stamp(tx),
    was_released,
    recalled,
  })

  db.machines.put(machine_id, Machine { ..machine, stopped_by: number })
  proof {
    if is_valid(old db) {
      failure_keeps_rows_valid(old db, db, (machine_id, number), tray)
      failure_undoes_passes(old db, db, machine_id, number, tray)
      standing_bookings_count(old db, machine_id)
    }
  }

  number
}

spec fn is_latest_check(db: State, id: Text, tray: Int, verdict: Verdict, note: Text) -> Bool {
  any number: Int {
    number == db.checks.count_in(:under(id))
      and db.checks.row((id, number)) is some(check)
      and check.tray == tray
      and check.verdict == verdict
      and check.note == note
  }
}
