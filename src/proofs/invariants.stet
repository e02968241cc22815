// Why each change leaves the rows valid.
part of invariants

pub proof fn logging_keeps_rows_valid(before: State, after: State, key: TrayKey) {
  require key.0.size <= Size.max_items() and 1 <= key.1 <= Int.max_value()
  require identical(after, State { ..before, trays: after.trays })
  require key.1 == before.trays.count_in(:under(key.0)) + 1
  require after.trays.differs_only_at(before.trays, key) and has_no_gaps(after.trays)
  require after.trays.row(key) is some(tray)
    and tray.times_booked() == 0
    and tray.status is :waiting | :held(_)
    and tray_agrees(after, key)
  require is_valid(before)
  claim is_valid(after)

  prove before.trays.row(key) is none
  prove keeps_first_releases(before, after) and books_nothing(before, after)

  other_work_keeps_suspects(before, after)
  prove every id: Text { machine_agrees(after, id) } by { prove machine_agrees(before, id) }
  prove every tray: TrayKey { tray_agrees(after, tray) } by { prove tray_agrees(before, tray) }
  prove every check: CheckKey { check_agrees(after, check) } by {
    prove check_agrees(before, check)
  }

  prove every tray: TrayKey { booking_agrees(after, tray) } by {
    prove booking_agrees(before, tray)
  }
}

pub proof fn pass_keeps_rows_valid(before: State, after: State, key: CheckKey, measured: Int) {
  require key.0.size <= Size.max_items() and 1 <= key.1 <= Int.max_value()
  require adds_check(before, after, key, measured, :passed)
  require before.trays.row((key.0, measured))?.status == :waiting
  require after.checks.row(key)?.recalled.size == 0
  require identical(after.machines, before.machines)
  require every tray: TrayKey {
    after.trays.row(tray)
      == moved_if(tray.0 == key.0 and tray.1 <= measured, before.trays.row(tray), :passed(key.1))
  }

  require is_valid(before)
  claim is_valid(after)

  prove has_no_gaps(after.trays) and has_no_gaps(after.checks)
  prove tray_agrees(before, (key.0, measured))
  prove before.checks.row(key) is none
  prove keeps_first_releases(before, after)

  old_suspects_stay(before, after)
  prove suspects_have_no_pass(after)
  prove every id: Text { machine_agrees(after, id) } by { prove machine_agrees(before, id) }
  prove every tray: TrayKey { tray_agrees(after, tray) } by { prove tray_agrees(before, tray) }
  prove every check: CheckKey { check_agrees(after, check) } by {
    prove check_agrees(before, check)
  }

  prove every check: CheckKey { recall_agrees(after, check) } by {
    prove recall_agrees(before, check)
  }

  prove every tray: TrayKey { booking_agrees(after, tray) } by {
    prove booking_agrees(before, tray)
  }

  prove every id: Text, lower: Int, higher: Int {
    if lower < higher {
      may_precede(
        after.trays.row((id, lower))?.first_status(),
        after.trays.row((id, higher))?.first_status(),
      )
    }
  }
}

pub proof fn failure_keeps_rows_valid(before: State, after: State, key: CheckKey, measured: Int) {
  require key.0.size <= Size.max_items() and 1 <= key.1 <= Int.max_value()
  require adds_check(before, after, key, measured, :failed)
  require before.machines.row(key.0) is some(machine)
    and after.machines.row(key.0) == Machine { ..machine, stopped_by: key.1 }
  require after.checks.row(key) is some(saved) and every tray in saved.recalled {
    before.trays.row((key.0, tray))?.status is some(:sorted(_))
      or (not saved.was_released and is_in_doubt(before, key.0, key.1, measured, tray))
  }

  require after.machines.differs_only_at(before.machines, key.0)
  require every tray: TrayKey {
    after.trays.row(tray) == moved_if(tray.0 == key.0, before.trays.row(tray), :held(key.1))
  }

  require is_valid(before)
  claim is_valid(after)

  prove has_no_gaps(after.trays) and has_no_gaps(after.checks)
  prove tray_agrees(before, (key.0, measured))
  prove machine_agrees(before, key.0)
  prove keeps_first_releases(before, after)

  lost_passes_stay_lost(before, after)
  failure = after.checks.row(key) else return
  prove every tray in failure.recalled {
    may_recall(after, key, failure, tray) and has_no_pass(after, key.0, tray, key.1)
  } by {
    prove tray_agrees(before, (key.0, tray)) and booking_agrees(before, (key.0, tray))
    if is_in_doubt(before, key.0, key.1, measured, tray) {
      doubt_undoes_pass(before, key.0, key.1, measured, tray)
      prove measured > tray or casts_doubt(after, key.0, key.1, tray)
    }
  }

  prove suspects_have_no_pass(after)
  prove before.checks.row(key) is none
  prove before.fixes.row(key) is none
  prove booking_agrees(before, (key.0, measured))
  prove check_agrees(after, key)
  prove every id: Text { machine_agrees(after, id) } by { prove machine_agrees(before, id) }
  prove every tray: TrayKey { tray_agrees(after, tray) } by { prove tray_agrees(before, tray) }
  prove every check: CheckKey { check_agrees(after, check) } by {
    prove check_agrees(before, check)
  }

  prove every check: CheckKey { recall_agrees(after, check) } by {
    prove recall_agrees(before, check)
  }

  prove every tray: TrayKey { booking_agrees(after, tray) } by {
    prove booking_agrees(before, tray)
  }

  prove fixes_agree(after)
  prove are_released_in_order(after.trays)
}

pub proof fn booking_keeps_rows_valid(
  before: State,
  after: State,
  id: Text,
  out: Map<Int, OutTray>,
  made: Stamp,
) {
  require id.size <= Size.max_items() and identical(after, State { ..before, trays: after.trays })
  require are_booked(before.trays, after.trays, id, out, made, before.checks.count_in(:under(id)))
  require has_same_counts(after.trays, before.trays)
  require every number, it in out {
    may_book(before, id, number, it)
      and is_failure(before, (id, it.first_list))
      and has_no_pass(before, id, number, it.first_list)
  }

  require is_valid(before)
  claim is_valid(after)

  prove keeps_first_releases(before, after)
  prove every key: TrayKey {
    after.trays.row(key)?.first_status() == before.trays.row(key)?.first_status()
  }

  lost_passes_stay_lost(before, after)
  prove has_no_gaps(after.trays) and has_no_gaps(after.checks)
  prove every machine: Text { machine_agrees(after, machine) } by {
    prove machine_agrees(before, machine)
  }

  prove every tray: TrayKey { tray_agrees(after, tray) } by { prove tray_agrees(before, tray) }
  prove every check: CheckKey { check_agrees(after, check) } by {
    prove check_agrees(before, check)
  }

  prove every check: CheckKey { recall_agrees(after, check) } by {
    prove recall_agrees(before, check)
  }

  prove every tray: TrayKey { booking_agrees(after, tray) } by {
    prove booking_agrees(before, tray) and tray_agrees(before, tray)
    if tray.0 == id
        and out.get(tray.1) is some(it)
        and before.trays.row(tray) is some(was)
        and after.trays.row(tray) is some(now) {
      prove is_failure(after, (id, it.first_list))
      prove names_a_check(after, id, was.status)
      prove every i in 0..now.bookings.size {
        names_a_check(after, id, now.bookings[i].ended.status)
      } by {
        if i < was.bookings.size { prove now.bookings[i] == was.bookings[i] }
      }
    }
  }

  prove every number, it in out {
    has_no_pass(after, id, number, before.checks.count_in(:under(id)))
  } by {
    prove before.checks.row((id, it.first_list)) is not none
    prove before.trays.row((id, number))?.first_status().is_released() == true
  }

  prove suspects_have_no_pass(after)
  prove are_released_in_order(after.trays)
}

pub proof fn cancelling_keeps_rows_valid(before: State, after: State, key: TrayKey) {
  require key.0.size <= Size.max_items() and Int.min_value() <= key.1 <= Int.max_value()
  require identical(after, State { ..before, trays: after.trays })
  require after.trays.differs_only_at(before.trays, key)
    and has_same_counts(after.trays, before.trays)
  require is_cancelled(
    before.trays.row(key),
    after.trays.row(key),
    before.checks.count_in(:under(key.0)),
  )
  require is_valid(before)
  claim is_valid(after) and keeps_first_releases(before, after)

  prove booking_agrees(before, key)
  prove every tray: TrayKey {
    after.trays.row(tray)?.first_status() == before.trays.row(tray)?.first_status()
  }

  prove keeps_first_releases(before, after)

  old_suspects_stay(before, after)
  prove has_no_gaps(after.trays) and has_no_gaps(after.checks)
  prove every id: Text { machine_agrees(after, id) } by { prove machine_agrees(before, id) }
  prove every tray: TrayKey { tray_agrees(after, tray) } by { prove tray_agrees(before, tray) }
  prove every check: CheckKey { check_agrees(after, check) } by {
    prove check_agrees(before, check)
  }

  prove every check: CheckKey { recall_agrees(after, check) } by {
    prove recall_agrees(before, check)
  }

  prove every tray: TrayKey { booking_agrees(after, tray) } by {
    prove booking_agrees(before, tray)
  }

  prove suspects_have_no_pass(after)
  prove are_released_in_order(after.trays)
}

// No check changes, and nor does a tray's first release, or its first booking while that stands.
pub spec fn keeps_first_releases(before: State, after: State) -> Bool {
  (every key: CheckKey {
    before.checks.row(key) is none or after.checks.row(key) == before.checks.row(key)
  })
    and every key: TrayKey {
      if before.trays.row(key) is some(was) and was.first_status().is_released() {
        after.trays.row(key) is some(tray)
          and tray.first_status() == was.first_status()
          and (was.bookings.is_empty()
            or (tray.bookings.is_empty() and tray.cancellations.size > was.cancellations.size)
            or (tray.bookings.size > 0
              and tray.bookings[0].checks_before == was.bookings[0].checks_before))
      }
    }
}

pub proof fn lost_passes_stay_lost(before: State, after: State) {
  require is_valid(before) and keeps_first_releases(before, after)
  claim every id: Text, tray: Int, by: Int, later: Int {
    if before.trays.row((id, tray))?.first_status().is_released() == true
        and by <= later
        and has_no_pass(before, id, tray, by) {
      has_no_pass(after, id, tray, later)
    }
  }

  prove every id: Text, failure: Int, tray: Int {
    if casts_doubt(before, id, failure, tray) { casts_doubt(after, id, failure, tray) }
  }
}

// So only a new check's list, or a tray's first booking, needs a proof of its own.
proof fn old_suspects_stay(before: State, after: State) {
  require is_valid(before) and keeps_first_releases(before, after)
  claim every id: Text, failure: Int, tray: Int {
    if before.checks.row((id, failure)) is some(check) and check.recalled.has(tray) {
      has_no_pass(after, id, tray, failure)
    }
  } by {
    if before.checks.row((id, failure)) is some(check) and check.recalled.has(tray) {
      prove has_no_pass(before, id, tray, failure) and recall_agrees(before, (id, failure))
      prove before.trays.row((id, tray))?.first_status().is_released() == true
      lost_passes_stay_lost(before, after)
    }
  }

  claim every id: Text, tray: Int {
    if before.trays.row((id, tray)) is some(row) and row.bookings.size > 0 {
      has_no_pass(after, id, tray, row.bookings[0].checks_before)
    }
  } by {
    if before.trays.row((id, tray)) is some(row) and row.bookings.size > 0 {
      prove has_no_pass(before, id, tray, row.bookings[0].checks_before)
      prove row.first_status().is_released()
      lost_passes_stay_lost(before, after)
    }
  }
}

// A change that records no check and books nothing in.
pub proof fn other_work_keeps_suspects(before: State, after: State) {
  require is_valid(before) and keeps_first_releases(before, after)
  claim if identical(after.checks, before.checks) and books_nothing(before, after) {
    recalls_agree(after) and suspects_have_no_pass(after) and are_released_in_order(after.trays)
  }

  old_suspects_stay(before, after)
  if identical(after.checks, before.checks) and books_nothing(before, after) {
    prove every check: CheckKey { recall_agrees(after, check) } by {
      prove recall_agrees(before, check)
    }
  }
}

spec fn books_nothing(before: State, after: State) -> Bool {
  every key: TrayKey {
    if after.trays.row(key) is some(tray) {
      match before.trays.row(key) {
        some(was) => tray.bookings.size == was.bookings.size
          and tray.cancellations == was.cancellations
          and (tray.first_status() is not :passed(_) | :waiting
            or tray.first_status() == was.first_status())
        none => tray.bookings.is_empty()
          and tray.status is not :passed(_)
          and key.1 > before.trays.count_in(:under(key.0))
      }
    }
  }
}

// The check is its machine's next, and no other check or fix changes.
spec fn adds_check(
  before: State,
  after: State,
  key: CheckKey,
  measured: Int,
  verdict: Verdict,
) -> Bool {
  require key.0.size <= Size.max_items() and 1 <= key.1 <= Int.max_value()

  key.1 == before.checks.count_in(:under(key.0)) + 1
    and after.checks.row(key) is some(check)
    and check.tray == measured
    and check.verdict == verdict
    and before.trays.row((key.0, measured)) is some(tray)
    and check.was_released == (tray.status is :passed(_) | :sorted(_))
    and after.checks.differs_only_at(before.checks, key)
    and identical(after.fixes, before.fixes)
    and has_same_counts(after.trays, before.trays)
    and every id: Text {
      after.checks.count_in(:under(id))
        == if id == key.0 { key.1 } else { before.checks.count_in(:under(id)) }
    }
}

// For a machine's next check, a booking counts just if it still stands.
pub proof fn standing_bookings_count(db: State, id: Text) {
  require is_valid(db) and id.size <= Size.max_items()
  claim every number: Int {
    if db.trays.row((id, number)) is some(tray) {
      had_come_back(tray, db.checks.count_in(:under(id)) + 1) == (tray.bookings.size > 0)
    }
  } by {
    if db.trays.row((id, number)) is not none { prove booking_agrees(db, (id, number)) }
  }
}

pub proof fn stays_name_checks(db: State, key: TrayKey) {
  require is_valid(db)
    and key.0.size <= Size.max_items()
    and Int.min_value() <= key.1 <= Int.max_value()
  claim if db.trays.row(key) is some(tray) {
    (tray.status.check_number() is not some(latest) or db.checks.row((key.0, latest)) is not none)
      and every booking in tray.bookings {
        booking.ended.status.check_number() is some(earlier)
          and db.checks.row((key.0, earlier)) is not none
      }
      and every it in tray.cancellations {
        it.stay.status.check_number() is some(cause) and db.checks.row((key.0, cause)) is not none
      }
  }

  prove tray_agrees(db, key) and booking_agrees(db, key)
}
