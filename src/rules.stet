// The rules that every change has to keep, whichever mutation made it. `State.rules` names each
// one. So that one slip can't change both, they share only `names` and two limits with the
// mutations, and those have tests of their own.
import server/saved_state { Tx }
import ./names
import ./records {
  Check, CheckKey, most_recounts_while_waiting, most_waiting_trays, Sorting, Status, Stay, Tray,
}
import ./roles { Role }
import ./state { State }

fn is_at_least(tx: Tx, role: Role) -> Bool { tx.role >= role.rank() }

pub fn names_are_own(before: State, after: State, tx: Tx) -> Bool {
  is_at_least(tx, :supervisor)
    or after.names.all_changes(before.names, (user_id, _, _) => user_id == tx.user_id)
}

// The screens say who did what by name alone. One that sets its direction could read as any other.
pub fn new_names_are_free(before: State, after: State) -> Bool {
  after.names.all_changes(before.names, (user_id, _, new_name) => {
    name = new_name else return true
    not names.sets_direction(name)
      and after.names.all()
        .to_list()
        .all(((id, other)) => id == user_id or not names.are_alike(other, name))
  })
}

// ## Machines

pub fn machines_change_by_role(before: State, after: State, tx: Tx) -> Bool {
  after.machines.all_changes(before.machines, (_, old_machine, new_machine) => {
    machine = new_machine else return false
    was = old_machine else return is_at_least(tx, :supervisor)
    (machine.is_retired == was.is_retired or is_at_least(tx, :supervisor))
      and (machine.setup == was.setup or is_at_least(tx, :inspector))
  })
}

pub fn new_machine_names_are_free(before: State, after: State) -> Bool {
  after.machines.all_changes(before.machines, (machine_id, old_machine, new_machine) => {
    name = new_machine?.setup.name else return true
    if old_machine?.setup.name == name { return true }
    not names.sets_direction(name)
      and after.machines.all()
        .to_list()
        .all(((id, other)) => id == machine_id or not names.are_alike(other.setup.name, name))
  })
}

// Otherwise a pass on a new part would release trays of the old one, or nobody would check them.
pub fn waiting_trays_pin_machine(before: State, after: State) -> Bool {
  after.machines.all_changes(before.machines, (id, old_machine, new_machine) => {
    (some(was), some(machine)) = (old_machine, new_machine) else return true
    (machine.setup.part == was.setup.part and (was.is_retired or not machine.is_retired))
      or after.trays.count_by(it => it.waiting, id) == 0
  })
}

// Otherwise a pass from before the change would spare the new part its first check.
pub fn part_changes_are_noted(before: State, after: State) -> Bool {
  after.machines.all_changes(before.machines, (id, old_machine, new_machine) => {
    (some(was), some(machine)) = (old_machine, new_machine) else return true
    machine.checks_before_part
      == if machine.setup.part == was.setup.part {
        was.checks_before_part
      } else {
        after.checks.count_under(id)
      }
  })
}

// ## Trays

pub fn trays_are_logged_in_order(before: State, after: State, tx: Tx) -> Bool {
  after.trays.all_changes(before.trays, ((machine_id, number), old_tray, new_tray) => {
    tray = new_tray else return false
    if old_tray is some(was) { return tray.logged == was.logged and tray.part == was.part }
    machine = after.machines.get(machine_id) else return false
    1 <= number <= after.trays.count_under(machine_id)
      and tray.logged.by == tx.user_id
      and tray.part == machine.setup.part
      and not machine.is_retired
  })
}

// `Tray` itself requires that a sorted tray's counts add up, and that one which has come back isn't
// struck out.
pub fn trays_take_allowed_steps(before: State, after: State, tx: Tx) -> Bool {
  after.trays.all_changes(before.trays, (key, old_tray, new_tray) => {
    tray = new_tray else return true  // Another rule stops a tray from being deleted.
    was = old_tray else return may_begin_as(after, key.0, tray.status)
    if tray.status == was.status { return true }  // `corrections_are_signed` covers this.
    match (was.status, tray.status) {
      (_, :struck_out(remark)) =>
        remark.made.by == tx.user_id and was.status is not :claimed(_) and may_correct(was, tx)
      (:waiting, :passed(check)) => new_check(before, after, (key.0, check)) is some(pass)
        and pass.verdict is :passed
        and key.1 <= pass.tray
      (:waiting, :held(failure)) => new_check(before, after, (key.0, failure))?.verdict == :failed
      (:held(failure), :claimed(sorting)) =>
        sorting.failure == failure and sorting.sorter.by == tx.user_id
      (:claimed(so_far), :claimed(sorting) | :sorted(sorting)) =>
        is_same_sorter(so_far, sorting, tx)
      (:claimed(sorting), :held(failure)) => sorting.failure == failure
        and (sorting.sorter.by == tx.user_id or is_at_least(tx, :inspector))
      (:passed(_) | :sorted(_), :held(_)) => tray.bookings.size > was.bookings.size
      (:held(_), :passed(_) | :sorted(_)) => is_cancelling(was, tray)
      else => false
    }
  })
}

// Otherwise a tray could count as sorted for a fault that was only found after it had left.
pub fn releases_note_their_checks(before: State, after: State) -> Bool {
  after.trays.all_changes(before.trays, ((machine_id, _), old_tray, new_tray) => {
    some(:sorted(sorting)) = new_tray?.status else return true
    old_tray?.status == new_tray?.status
      or is_cancelling(old_tray, new_tray)
      or sorting.checks_at_release == before.checks.count_under(machine_id)
  })
}

// Otherwise someone else could clear a sorter's good count or bring it back.
pub fn new_faults_stay_until_counted(before: State, after: State, tx: Tx) -> Bool {
  end_with_claims = after.trays.all_changes(before.trays, (key, old_tray, new_tray) => {
    old_tray?.status is not some(:claimed(_))
      or new_tray?.status is some(:claimed(_))
      or not after.new_faults.has(key)
  })

  end_with_claims and after.new_faults.all_changes(before.new_faults, (key, _, mark) => {
    some(:claimed(sorting)) = after.trays.get(key)?.status else return mark is none
    failure = mark else return sorting.sorter.by == tx.user_id
    new_check(before, after, (key.0, failure))?.verdict == :failed
  })
}

pub fn bookings_keep_their_releases(before: State, after: State, tx: Tx) -> Bool {
  after.trays.all_changes(before.trays, ((machine_id, _), old_tray, new_tray) => {
    tray = new_tray else return true
    was = old_tray else return tray.bookings.is_empty()
    if tray.bookings == was.bookings or is_cancelling(was, tray) { return true }
    (some(booking), :held(failure)) = (tray.bookings.last(), tray.status) else return false
    left: Int = if was.status is :sorted(sorting) { sorting.counts.good } else { was.parts }
    tray.bookings[..tray.bookings.size - 1] == was.bookings
      and booking.ended == Stay { status: was.status, parts: was.parts }
      and booking.made.by == tx.user_id
      and booking.checks_before == before.checks.count_under(machine_id)
      and booking.recounts_before == was.recounts.size
      and tray.parts == left
      and has_list(before, (machine_id, failure))
  })
}

// The other rules let a cancellation by, since this one says all that it may do to a tray.
pub fn cancellations_restore_releases(before: State, after: State, tx: Tx) -> Bool {
  after.trays.all_changes(before.trays, ((machine_id, _), old_tray, new_tray) => {
    tray = new_tray else return true
    was = old_tray else return tray.cancellations.is_empty()
    if not is_cancelling(was, tray) { return tray.cancellations == was.cancellations }
    (some(it), some(booking)) = (tray.cancellations.last(), was.bookings.last()) else return false
    is_at_least(tx, :inspector)
      and it.remark.made.by == tx.user_id
      and was.status is :held(_)
      and it.booking == booking
      and it.stay == Stay { status: was.status, parts: was.parts }
      and it.checks_before == before.checks.count_under(machine_id)
      and it.bookings_kept == tray.bookings.size
      and tray.cancellations[..tray.cancellations.size - 1] == was.cancellations
      and tray.bookings == was.bookings[..was.bookings.size - 1]
      and (tray.status, tray.parts) == (booking.ended.status, booking.ended.parts)
      and tray.recounts == was.recounts
  })
}

fn is_cancelling(old_tray: Tray?, new_tray: Tray?) -> Bool {
  (some(was), some(tray)) = (old_tray, new_tray) else return false
  tray.cancellations.size > was.cancellations.size
}

pub fn corrections_are_signed(before: State, after: State, tx: Tx) -> Bool {
  after.trays.all_changes(before.trays, (_, old_tray, new_tray) => {
    (some(was), some(tray)) = (old_tray, new_tray) else return true
    has_own_rule = tray.bookings.size > was.bookings.size or is_cancelling(was, tray)
    if (tray.parts == was.parts or has_own_rule) and tray.recounts == was.recounts { return true }
    recount = tray.recounts.last() else return false
    may_correct(was, tx)
      and tray.status == was.status
      and tray.recounts[..tray.recounts.size - 1] == was.recounts
      and (recount.was, recount.became) == (was.parts, tray.parts)
      and recount.remark.made.by == tx.user_id
      and recount.while_held == (was.status is :held(_) | :claimed(_))
  })
}

// Otherwise one person could make a tray's contents fit their own counts. A cancellation only puts
// back an earlier sorting, whose sorter may have corrected the tray since.
pub fn correctors_never_sort(before: State, after: State) -> Bool {
  after.trays.all_changes(before.trays, (_, old_tray, new_tray) => {
    is_sorted_by_corrector(old_tray)
      or not is_sorted_by_corrector(new_tray)
      or is_cancelling(old_tray, new_tray)
  })
}

fn is_sorted_by_corrector(row: Tray?) -> Bool {
  row is some(tray)
    and tray.status is :claimed(sorting) | :sorted(sorting)
    and tray.recounts.any(it => it.while_held and it.remark.made.by == sorting.sorter.by)
}

// A measured tray is known to exist, and a report has to account for every tray that it held.
pub fn strikes_hide_nothing(before: State, after: State) -> Bool {
  after.trays.all_changes(before.trays, (key, old_tray, new_tray) => {
    tray = new_tray else return true
    if tray.status is not :struck_out(_) or tray.status == old_tray?.status {
      return tray.struck_from == old_tray?.struck_from
    }

    holder: Int? = if old_tray?.status is some(:held(failure)) { failure } else { none }
    after.checks.count_by(it => it.measured, key) == 0 and tray.struck_from == holder
  })
}

// Otherwise a failure could be too large to save, and would hold nothing.
pub fn waiting_trays_fit_one_save(before: State, after: State) -> Bool {
  after.trays.all_changes(before.trays, ((machine_id, _), old_tray, new_tray) => {
    tray = new_tray else return true
    if tray.status is not :waiting { return true }
    tray.recounts.size <= most_recounts_while_waiting
      and (old_tray is not none
        or after.trays.count_by(it => it.waiting, machine_id) <= most_waiting_trays)
  })
}

fn may_correct(tray: Tray, tx: Tx) -> Bool {
  match tray.status {
    :waiting => tray.logged.by == tx.user_id or is_at_least(tx, :inspector)
    :held(_) => is_at_least(tx, :inspector)
    :claimed(sorting) => is_at_least(tx, :inspector) and sorting.sorter.by != tx.user_id
    :passed(_) | :sorted(_) | :struck_out(_) => false
  }
}

fn is_same_sorter(was: Sorting, sorting: Sorting, tx: Tx) -> Bool {
  was.sorter.by == tx.user_id and sorting.sorter.by == tx.user_id and sorting.failure == was.failure
}

fn may_begin_as(after: State, machine_id: Str, status: Status) -> Bool {
  match after.machines.get(machine_id)?.stopped_by {
    some(failure) => status == :held(failure)
    none => status is :waiting
  }
}

// Returns a check only if this change records it, since an older one has had its effect.
fn new_check(before: State, after: State, key: CheckKey) -> Check? {
  if before.checks.has(key) { none } else { after.checks.get(key) }
}

// ## Checks

pub fn checks_are_signed_and_final(before: State, after: State, tx: Tx) -> Bool {
  after.checks.all_changes(before.checks, ((machine_id, _), old_check, saved) => {
    (none, some(check)) = (old_check, saved) else return false
    is_at_least(tx, :inspector)
      and check.made.by == tx.user_id
      and before.trays.has((machine_id, check.tray))
  })
}

pub fn checks_are_numbered_in_order(before: State, after: State) -> Bool {
  after.checks.all_changes(before.checks, ((machine_id, number), old_check, _) => {
    old_check is not none
      or before.checks.count_under(machine_id) < number <= after.checks.count_under(machine_id)
  })
}

pub fn checks_miss_no_tray(before: State, after: State) -> Bool {
  after.checks.all_changes(before.checks, ((machine_id, number), _, saved) => {
    check = saved else return true
    match check.verdict {
      :passed =>
        after.trays.all_with_key(it => it.waiting, machine_id).keys().all(key => key.1 > check.tray)
      :failed => after.trays.count_by(it => it.waiting, machine_id) == 0
        and after.machines.get(machine_id)?.stopped_by == number
    }
  })
}

// The last good tray and the trays to fetch back are worked out from the checks alone, long after
// the measured tray has moved on.
pub fn checks_are_true_to_their_trays(before: State, after: State) -> Bool {
  after.checks.all_changes(before.checks, ((machine_id, number), _, saved) => {
    check = saved else return true
    was = before.trays.get((machine_id, check.tray))?.status
    now = after.trays.get((machine_id, check.tray))?.status
    check.was_released == (was is some(:passed(_) | :sorted(_)))
      and (check.verdict is :failed or (was == :waiting and now == :passed(number)))
  })
}

// Otherwise the tray that the bad part really came from would keep its pass.
pub fn checks_measure_real_trays(before: State, after: State) -> Bool {
  after.checks.all_changes(before.checks, ((machine_id, _), _, saved) => {
    check = saved else return true
    before.trays.get((machine_id, check.tray))?.status is not some(:struck_out(_))
  })
}

// Leaving none waiting isn't enough, since a tray that's struck out is never sorted.
pub fn checks_decide_their_trays(before: State, after: State) -> Bool {
  after.checks.all_changes(before.checks, ((machine_id, number), _, saved) => {
    check = saved else return true
    after.trays.all_changes(before.trays, (key, old_tray, new_tray) => {
      if key.0 != machine_id or old_tray?.status != :waiting { return true }
      match check.verdict {
        :passed => key.1 > check.tray or new_tray?.status == :passed(number)
        :failed => new_tray?.status == :held(number)
      }
    })
  })
}

pub fn stops_run_from_failure_to_fix(before: State, after: State, tx: Tx) -> Bool {
  stops_are_kept = after.machines.all_changes(before.machines, (id, old_machine, new_machine) => {
    match (old_machine?.stopped_by, new_machine?.stopped_by) {
      (some(failure), none) => after.fixes.has((id, failure))
      (was, some(failure)) =>
        was == failure or new_check(before, after, (id, failure))?.verdict == :failed
      (none, none) => true
    }
  })

  stops_are_kept and after.fixes.all_changes(before.fixes, ((id, failure), old_fix, new_fix) => {
    old_fix is none
      and new_fix?.made.by == tx.user_id
      and before.machines.get(id)?.stopped_by == failure
      and after.machines.get(id)?.stopped_by != failure
  })
}

pub fn sign_offs_are_signed_and_final(before: State, after: State, tx: Tx) -> Bool {
  after.sign_offs.all_changes(before.sign_offs, (key, old_sign_off, new_sign_off) => {
    old_sign_off is none
      and is_at_least(tx, :inspector)
      and new_sign_off?.made.by == tx.user_id
      and has_list(before, key)
  })
}

// A sign-off is only for the cancellations that came before it.
pub fn tray_sign_offs_are_signed_and_final(before: State, after: State, tx: Tx) -> Bool {
  after.trays.all_changes(before.trays, (_, old_tray, new_tray) => {
    tray = new_tray else return true
    was = old_tray else return tray.sign_offs.is_empty()
    if tray.sign_offs == was.sign_offs { return true }
    sign_off = tray.sign_offs.last() else return false
    is_at_least(tx, :inspector)
      and sign_off.remark.made.by == tx.user_id
      and sign_off.cancellations_before == was.cancellations.size
      and tray.sign_offs[..tray.sign_offs.size - 1] == was.sign_offs
  })
}

fn has_list(db: State, key: CheckKey) -> Bool {
  db.checks.get(key) is some(failure) and (failure.was_released or failure.recalled.size > 0)
}
