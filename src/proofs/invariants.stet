// Why a pass and a failure leave the rows valid. The other mutations need no help.
part of invariants

pub proof fn pass_keeps_rows_valid(before: State, after: State, key: CheckKey, measured: Int) {
  require key.0.size <= Size.max_items() and 1 <= key.1 <= Int.max_value()
  require adds_check(before, after, key, measured, :passed)
  require before.trays.row((key.0, measured))?.status == :waiting
  require after.checks.row(key)?.recalled.size == 0
  require identical(after.machines, before.machines)
  require every tray: TrayKey {
    after.trays.row(tray)
      == moved_if(tray.0 == key.0 and tray.1 <= measured, before.trays.row(tray), :passed(key.1))
  }

  require is_valid(before)
  claim is_valid(after)

  prove has_no_gaps(after.trays) and has_no_gaps(after.checks)
  prove tray_agrees(before, (key.0, measured))
  prove before.checks.row(key) is none
  prove every id: Text { machine_agrees(after, id) } by { prove machine_agrees(before, id) }
  prove every tray: TrayKey { tray_agrees(after, tray) } by { prove tray_agrees(before, tray) }
  prove every check: CheckKey { check_agrees(after, check) } by {
    prove check_agrees(before, check)
  }

  prove every check: CheckKey { recall_agrees(after, check) } by {
    prove recall_agrees(before, check)
  }

  prove every id: Text, lower: Int, higher: Int {
    if lower < higher {
      may_precede(
        after.trays.row((id, lower))?.first_status(),
        after.trays.row((id, higher))?.first_status(),
      )
    }
  }
}

pub proof fn failure_keeps_rows_valid(before: State, after: State, key: CheckKey, measured: Int) {
  require key.0.size <= Size.max_items() and 1 <= key.1 <= Int.max_value()
  require adds_check(before, after, key, measured, :failed)
  require before.machines.row(key.0) is some(machine)
    and after.machines.row(key.0) == Machine { ..machine, stopped_by: key.1 }
  require recall_agrees(after, key)
  require after.machines.differs_only_at(before.machines, key.0)
  require every tray: TrayKey {
    after.trays.row(tray) == moved_if(tray.0 == key.0, before.trays.row(tray), :held(key.1))
  }

  require is_valid(before)
  claim is_valid(after)

  prove has_no_gaps(after.trays) and has_no_gaps(after.checks)
  prove tray_agrees(before, (key.0, measured))
  prove machine_agrees(before, key.0)
  prove before.checks.row(key) is none
  prove before.fixes.row(key) is none
  prove every id: Text { machine_agrees(after, id) } by { prove machine_agrees(before, id) }
  prove every tray: TrayKey { tray_agrees(after, tray) } by { prove tray_agrees(before, tray) }
  prove every check: CheckKey { check_agrees(after, check) } by {
    prove check_agrees(before, check)
  }

  prove every check: CheckKey { recall_agrees(after, check) } by {
    prove recall_agrees(before, check)
  }

  prove fixes_agree(after)
  prove are_released_in_order(after.trays)
}

// The check is its machine's next, and no other check or fix changes.
spec fn adds_check(
  before: State,
  after: State,
  key: CheckKey,
  measured: Int,
  verdict: Verdict,
) -> Bool {
  require key.0.size <= Size.max_items() and 1 <= key.1 <= Int.max_value()

  key.1 == before.checks.count_in(:under(key.0)) + 1
    and after.checks.row(key) is some(check)
    and check.tray == measured
    and check.verdict == verdict
    and before.trays.row((key.0, measured)) is some(tray)
    and check.was_released == (tray.status is :passed(_) | :sorted(_))
    and after.checks.differs_only_at(before.checks, key)
    and identical(after.fixes, before.fixes)
    and has_same_counts(after.trays, before.trays)
    and every id: Text {
      after.checks.count_in(:under(id))
        == if id == key.0 { key.1 } else { before.checks.count_in(:under(id)) }
    }
}
