// What the server saves. Rows are held in memory, and each change is synced to a log on disk before
// the reply is sent.
import server/members
import server/saved_state
import server/store
import ./invariants
import ./invariants { is_valid }
import ./own_warnings
import ./passes
import ./records { Check, CheckKey, Machine, Remark, Stamp, Tray, TrayKey }
import ./roles { Role }
import ./rules

pub type UserName = Text
  where not it.is_blank() and it.char_count() <= 100, "Enter a name of up to 100 characters."

// Everyone who is signed in may see all of these rows. Email addresses are kept with the accounts.
pub type State {
  pub names: store.Table<Text, UserName> = store.Table(),  // by user id
  pub machines: store.Table<Text, Machine> = store.Table(),
  pub trays: Trays = store.Table(),
  pub checks: store.Table<CheckKey, Check, store.InMemory, CheckIndexes> = store.Table(),
  pub fixes: store.Table<CheckKey, Remark> = store.Table(),  // by the failure that each one ends
  pub sign_offs: store.Table<CheckKey, Remark> = store.Table(),  // by the list's failure

  // Each claimed tray that a fault has been new to since its counts were saved, and that failure.
  pub new_faults: store.Table<TrayKey, Int> = store.Table(),
}

pub State is store.Tables

pub type Trays = store.Table<TrayKey, Tray, store.InMemory, TrayIndexes>

// These let a screen find the work that's open without reading the shop's whole history.
pub data TrayIndexes {
  waiting: store.Index<Text>,     // by machine
  held: store.Index<Text>,        // by machine
  claimed: store.Index<Text>,     // by machine
  sorting: store.Index<Text>,     // by machine, if it's held or has been sorted
  check: store.Index<CheckKey>,   // by the check that first released or held it
  struck: store.Index<CheckKey>,  // by the failure that was holding it when it was struck out
  cancelled: store.Index<Text>,   // by machine, if it may have a warning of its own
}

pub TrayIndexes is store.Indexes<TrayKey, Tray> {
  fn add_keys(edit self, key: TrayKey, tray: Tray) {
    if tray.status is :waiting { @waiting.add(key.0) }
    if tray.status.is_held() { @held.add(key.0) }
    if tray.status is :claimed(_) { @claimed.add(key.0) }
    if tray.status is :held(_) | :claimed(_) | :sorted(_) { @sorting.add(key.0) }
    if tray.first_status().check_number() is some(number) { @check.add((key.0, number)) }
    if tray.struck_from is some(failure) { @struck.add((key.0, failure)) }
    if tray.unanswered(tray.bookings.size).any(it => it.booking.checks_before < it.checks_before) {
      @cancelled.add(key.0)
    }
  }
}

pub data CheckIndexes {
  measured: store.Index<TrayKey>,
  made: store.Index<Moment>,
  listing: store.Index<Text>,  // failures that list trays to fetch back, by machine
}

pub CheckIndexes is store.Indexes<CheckKey, Check> {
  fn add_keys(edit self, key: CheckKey, check: Check) {
    @measured.add((key.0, check.tray))
    @made.add(check.made.at)
    if check.lists_trays() { @listing.add(key.0) }
  }
}

pub fn State.has_waiting_trays(self, machine_id: Str) -> Bool {
  claim if not result {
    every key: TrayKey { key.0 != machine_id or @trays.row(key)?.status != :waiting }
  }

  claim if result {
    any key: TrayKey { key.0 == machine_id and @trays.row(key)?.status == :waiting }
  }

  @trays.count_by(it => it.waiting, machine_id) > 0
}

// The numbers of the trays that a check released or held, in order. It leaves out those that were
// booked in for it.
pub fn State.trays_covered_by(self, check: CheckKey) -> List<Int> {
  claim every number: Int {
    result.has(number) == (@trays.row((check.0, number))?.first_status().check_number() == check.1)
  }

  claim every i in 1..result.size { result[i - 1] < result[i] }

  @trays.all_with_key(it => it.check, check).keys().map(key => key.1)
}

// The same for a failure, with those that have been struck out since.
pub fn State.trays_held_by(self, failure: CheckKey) -> List<Int> {
  claim every number: Int { result.has(number) == @was_held_by(failure, number) }

  (@trays_covered_by(failure) + @trays_struck_from(failure)).sorted()
}

pub spec fn State.was_held_by(self, failure: CheckKey, number: Int) -> Bool {
  @trays.row((failure.0, number)) is some(tray)
    and (tray.first_status().check_number() == failure.1 or tray.struck_from == failure.1)
}

fn State.trays_struck_from(self, failure: CheckKey) -> List<Int> {
  claim every number: Int {
    result.has(number) == (@trays.row((failure.0, number))?.struck_from == failure.1)
  }

  keys = @trays.all_with_key(it => it.struck, failure).keys()
  prove every key in keys {
    key.0 == failure.0 and @trays.row(key)?.struck_from == failure.1
  }

  prove every number: Int {
    keys.has((failure.0, number)) == (@trays.row((failure.0, number))?.struck_from == failure.1)
  }

  keys.map(key => key.1)
}

// The numbers of the machine's failures that have lists and are later than this check, in order.
pub fn State.lists_after(self, id: Text, check: Int) -> List<Int> {
  claim every number: Int {
    result.has(number) == (number > check and @checks.row((id, number))?.lists_trays() == true)
  }

  claim every i in 1..result.size { result[i - 1] < result[i] }

  keys = @checks.all_with_key(it => it.listing, id).keys()
  prove every key in keys { key.0 == id and @checks.row(key)?.lists_trays() == true }
  prove every number: Int {
    keys.has((id, number)) == (@checks.row((id, number))?.lists_trays() == true)
  }

  numbers = keys.map(key => key.1)
  prove every number: Int { numbers.has(number) == keys.has((id, number)) }
  prove every i in 1..numbers.size { numbers[i - 1] < numbers[i] }
  numbers.filter(number => number > check)
}

pub fn State.was_measured(self, tray: TrayKey) -> Bool {
  @checks.count_by(it => it.measured, tray) > 0
}

pub fn stamp(tx: saved_state.Tx) -> Stamp { Stamp { by: tx.user_id, at: tx.now } }

pub const database = saved_state.Database<State>.new()

// Users sign in with an email address that they've shown is theirs. Their session is in a cookie.
pub const store_options: saved_state.Options = saved_state.Options {
  members: members.Options {
    token_transport: :cookie,
    names: :confirmed_emails,
    // This lets a supervisor who leaves be removed by another.
    top_role: Role.supervisor.rank(),
  },
}

pub State is saved_state.Stored {
  keeps_members = true
  keeps_jobs = true
  staff_role = Role.supervisor.rank()  // The lowest rank for an export that takes `Staff`.

  // This runs after every change, whichever mutation, job or sign-up made it. If a rule is broken,
  // nothing is saved. Each `proved require` has `stet prove` show that no mutation breaks one.
  fn rules(before: State, after: State, edit tx: saved_state.Tx) {
    // A new table won't compile until it's listed here, as a reminder to give it a rule.
    State { names: _, machines: _, trays: _, checks: _, fixes: _, sign_offs: _, new_faults: _ } =
      after

    kept_names = tx.keeps_rule(
      "only a supervisor can set someone else's name",
      rules.names_are_own(before, after, tx),
    )
    proved require kept_names

    kept_distinct = tx.keeps_rule(
      "nobody is given a name that someone else has",
      rules.new_names_are_free(before, after),
    )
    proved require kept_distinct

    kept_machines = tx.keeps_rule(
      "a machine is changed only by those whose job it is, and is never deleted",
      rules.machines_change_by_role(before, after, tx),
    )
    proved require kept_machines

    kept_apart = tx.keeps_rule(
      "no machine is given a name that another has",
      rules.new_machine_names_are_free(before, after),
    )
    proved require kept_apart

    kept_parts = tx.keeps_rule(
      "a machine with trays waiting keeps its part and isn't retired",
      rules.waiting_trays_pin_machine(before, after),
    )
    proved require kept_parts

    kept_part_changes = tx.keeps_rule(
      "a machine notes which checks came before its part was changed",
      rules.part_changes_are_noted(before, after),
    )
    proved require kept_part_changes

    kept_log = tx.keeps_rule(
      "trays are logged in order and in one's own name, and are never deleted",
      rules.trays_are_logged_in_order(before, after, tx),
    )
    proved require kept_log

    kept_steps = tx.keeps_rule(
      "a tray is only released by a pass, or by its one sorter",
      rules.trays_take_allowed_steps(before, after, tx),
    )
    proved require kept_steps

    kept_releases = tx.keeps_rule(
      "a sorted tray notes which checks came before its release",
      rules.releases_note_their_checks(before, after),
    )
    proved require kept_releases

    kept_marks = tx.keeps_rule(
      "a new fault stays on a claimed tray until its sorter counts again, or the claim ends",
      rules.new_faults_stay_until_counted(before, after, tx),
    )
    proved require kept_marks

    kept_bookings = tx.keeps_rule(
      "a booking is signed, holds the parts that left, and keeps the record of their release",
      rules.bookings_keep_their_releases(before, after, tx),
    )
    proved require kept_bookings

    kept_cancellations = tx.keeps_rule(
      "only an inspector cancels a booking, which is kept, and leaves its tray as it was released",
      rules.cancellations_restore_releases(before, after, tx),
    )
    proved require kept_cancellations

    kept_contents = tx.keeps_rule(
      "a tray's contents only change by a signed correction, and never by its sorter",
      rules.corrections_are_signed(before, after, tx),
    )
    proved require kept_contents

    kept_second_count = tx.keeps_rule(
      "nobody sorts a tray whose contents they corrected while it was held",
      rules.correctors_never_sort(before, after),
    )
    proved require kept_second_count

    kept_size = tx.keeps_rule(
      "a machine's waiting trays fit in one save",
      rules.waiting_trays_fit_one_save(before, after),
    )
    proved require kept_size

    kept_checks = tx.keeps_rule(
      "only an inspector records a check, and it never changes",
      rules.checks_are_signed_and_final(before, after, tx),
    )
    proved require kept_checks

    kept_order = tx.keeps_rule(
      "a new check takes its machine's next number",
      rules.checks_are_numbered_in_order(before, after),
    )
    proved require kept_order

    kept_verdicts =
      tx.keeps_rule("a check misses none of its trays", rules.checks_miss_no_tray(before, after))
    proved require kept_verdicts

    kept_measured = tx.keeps_rule(
      "a pass releases the waiting tray that it measured, and a check says if it came too late",
      rules.checks_are_true_to_their_trays(before, after),
    )
    proved require kept_measured

    kept_real = tx.keeps_rule(
      "no check measures a struck-out tray",
      rules.checks_measure_real_trays(before, after),
    )
    proved require kept_real

    kept_outcomes = tx.keeps_rule(
      "the waiting trays that a check covers are released or held by it",
      rules.checks_decide_their_trays(before, after),
    )
    proved require kept_outcomes

    kept_strikes = tx.keeps_rule(
      "a measured tray isn't struck out, and any other held one stays with its failure",
      rules.strikes_hide_nothing(before, after),
    )
    proved require kept_strikes

    kept_stops = tx.keeps_rule(
      "a machine is stopped from a failure until someone signs for its fix",
      rules.stops_run_from_failure_to_fix(before, after, tx),
    )
    proved require kept_stops

    kept_sign_offs = tx.keeps_rule(
      "only an inspector signs off a list, and that never changes",
      rules.sign_offs_are_signed_and_final(before, after, tx),
    )
    proved require kept_sign_offs

    kept_tray_sign_offs = tx.keeps_rule(
      "only an inspector signs off a tray, and that never changes",
      rules.tray_sign_offs_are_signed_and_final(before, after, tx),
    )
    proved require kept_tray_sign_offs

    if not tx.skips_proof {
      proved require if is_valid(before) { invariants.keeps_first_releases(before, after) }
      proof {
        if is_valid(before) {
          invariants.other_work_keeps_suspects(before, after)
          passes.lists_and_passes_stay(before, after)
        }
      }

      proved require if is_valid(before) { is_valid(after) }

      // Only a check changes a list or a last good tray, so booking in and sorting again never do.
      proved require if is_valid(before) and identical(after.checks, before.checks) {
        passes.has_same_lists_and_good_trays(before, after)
      }

      proved require own_warnings.forgets_no_tray(before, after)
    }
  }

  // A server won't start on rows that aren't valid. `before` is empty then. After a change there's
  // no need to read every row, since it's proved above that none makes them invalid.
  fn invariants(before: State, after: State, edit checks: saved_state.Checks) {
    if before.machines.size() == 0 and not invariants.has_valid_rows(after) {
      checks.guard_rule("each machine's trays, checks and fixes agree with one another", false)
    }

    // The proof for a start is only found if both of these tests are branches of the code.
    if checks.have_passed() {
      proved require if is_valid(before) { is_valid(after) }
    }
  }
}
