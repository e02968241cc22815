// How the saved rows agree with one another. Every change is proved to keep `is_valid` true, and
// the server tests it before it starts on rows that another build saved. So a claim about what the
// screens are sent may take it as given.
import server/store { Indexes, InMemory, Table }
import ./bookings { are_booked, is_cancelled }
import ./fetching { may_book, OutTray }
import ./passes { casts_doubt, doubt_undoes_pass, had_come_back, has_no_pass, is_in_doubt }
import ./records { Check, CheckKey, Machine, Stamp, Status, TrayKey, Verdict }
import ./state { State, Trays }
import ./verdicts { has_same_counts, moved_if }

part proofs/invariants

pub spec fn is_valid(db: State) -> Bool {
  opaque

  has_no_gaps(db.trays)
    and has_no_gaps(db.checks)
    and machines_agree(db)
    and trays_agree(db)
    and checks_agree(db)
    and recalls_agree(db)
    and bookings_agree(db)
    and fixes_agree(db)
    and suspects_have_no_pass(db)
    and are_released_in_order(db.trays)
}

pub proof fn new_shop_is_valid() { claim is_valid(State {}) }

// This reads every row.
pub fn has_valid_rows(db: State) -> Bool {
  claim if result { is_valid(db) }
  claim if is_valid(db) { result }

  if not (are_numbered(db.trays) and are_numbered(db.checks)) { return false }
  if not db.machines.all().keys().all(id => machine_agrees(db, id)) { return false }
  if not db.trays.all().keys().all(key => tray_agrees(db, key)) { return false }
  prove trays_agree(db)
  if not db.checks.all().keys().all(key => check_agrees(db, key)) { return false }
  prove checks_agree(db)
  if not db.checks.all().keys().all(key => recall_agrees(db, key)) { return false }
  prove recalls_agree(db)
  if not db.trays.all().keys().all(key => booking_agrees(db, key)) { return false }
  prove bookings_agree(db)
  if not were_passes_undone(db) { return false }
  if not db.fixes.all().keys().all(key => is_failure(db, key)) { return false }
  if not db.machines.all().keys().all(id => was_released_in_order(db.trays, id)) { return false }
  prove every id: Text {
    if db.machines.row(id) is not none { machine_in_order(db.trays, id) }
  }

  true
}

spec fn machines_agree(db: State) -> Bool {
  every id: Text { machine_agrees(db, id) }
}

spec fn trays_agree(db: State) -> Bool {
  every key: TrayKey { tray_agrees(db, key) }
}

spec fn checks_agree(db: State) -> Bool {
  every key: CheckKey { check_agrees(db, key) }
}

spec fn recalls_agree(db: State) -> Bool {
  every key: CheckKey { recall_agrees(db, key) }
}

spec fn bookings_agree(db: State) -> Bool {
  opaque

  every key: TrayKey { booking_agrees(db, key) }
}

spec fn fixes_agree(db: State) -> Bool {
  every key: CheckKey {
    if db.fixes.row(key) is not none { is_failure(db, key) }
  }
}

// ## Rows that refer to each other

// A machine is only stopped by its latest check, and only until that's fixed.
fn machine_agrees(db: State, id: Text) -> Bool {
  failure = db.machines.get(id)?.stopped_by else return true
  is_failure(db, (id, failure))
    and check_after(db, (id, failure)) is none
    and not db.fixes.has((id, failure))
}

fn tray_agrees(db: State, key: TrayKey) -> Bool {
  (id, number) = key
  tray = db.trays.get(key) else return true
  machine = db.machines.get(id) else return false
  match tray.first_status() {
    :waiting =>
      tray.part == machine.setup.part and machine.stopped_by is none and not machine.is_retired
    // A pass on one part never releases another.
    :passed(check) => db.checks.get((id, check)) is some(pass)
      and pass.verdict is :passed
      and number <= pass.tray
      and db.trays.get((id, pass.tray))?.part == tray.part
    :held(failure) => is_failure(db, (id, failure))
    :claimed(sorting) | :sorted(sorting) => is_failure(db, (id, sorting.failure))
    :struck_out(_) => true
  }
}

fn check_agrees(db: State, key: CheckKey) -> Bool {
  (id, number) = key
  check = db.checks.get(key) else return true
  measured = db.trays.get((id, check.tray)) else return false
  if check.verdict is :passed {
    return measured.first_status() == :passed(number) and not check.was_released
  }

  is_true_to_tray = match measured.first_status() {
    :waiting => false
    :passed(pass) => pass < number and (check.was_released or measured.came_back_before(number))
    // The rows don't show whether it was sorted before this failure or after it.
    :sorted(sorting) => sorting.failure < number or not check.was_released
    :held(_) | :claimed(_) | :struck_out(_) => not check.was_released
  }

  // Until a failure is fixed, it has its machine stopped, or else the next failure has.
  is_true_to_tray
    and (db.fixes.has(key)
      or db.machines.get(id)?.stopped_by == number
      or check_after(db, key)?.verdict == :failed)
}

// Only a failure calls trays back, and only sorted ones that an earlier failure held. If its own
// tray was back and held, it may also call back those that passed.
fn recall_agrees(db: State, key: CheckKey) -> Bool {
  check = db.checks.get(key) else return true
  check.recalled.all(tray => check.verdict is :failed and may_recall(db, key, check, tray))
}

fn may_recall(db: State, key: CheckKey, check: Check, number: Int) -> Bool {
  tray = db.trays.get((key.0, number)) else return false
  match tray.first_status() {
    :sorted(sorting) => sorting.failure < key.1
    :passed(pass) => pass < key.1 and (tray.came_back_before(key.1) or not check.was_released)
    else => false
  }
}

// A tray that has come back is held by a failure, and was sorted for one before each later booking.
// Its bookings and cancellations name real checks.
fn booking_agrees(db: State, key: TrayKey) -> Bool {
  tray = db.trays.get(key) else return true
  if not tray.cancellations.all(it => {
    names_a_check(db, key.0, it.stay.status) and db.checks.has((key.0, it.checks_before))
  }) {
    return false
  }

  first = tray.bookings.first() else return true
  tray.status.check_number() is some(failure)
    and is_failure(db, (key.0, failure))
    and db.checks.has((key.0, first.checks_before))
    and tray.bookings.all(booking => names_a_check(db, key.0, booking.ended.status))
    and every i in 1..tray.bookings.size {
      tray.bookings[i].ended.status is :sorted(sorting) and is_failure(db, (key.0, sorting.failure))
    }
}

fn names_a_check(db: State, id: Text, status: Status) -> Bool {
  status.check_number() is some(number) and db.checks.has((id, number))
}

fn is_failure(db: State, key: CheckKey) -> Bool { db.checks.get(key)?.verdict == :failed }

fn check_after(db: State, key: CheckKey) -> Check? {
  db.checks.get((key.0, try key.1.checked_add(1)))
}

// ## Passes that no longer stand

// By the time that a tray was called back or booked in, a failure had undone any pass of its own.
spec fn suspects_have_no_pass(db: State) -> Bool {
  opaque

  (every id: Text, failure: Int, tray: Int {
    if db.checks.row((id, failure)) is some(check) and check.recalled.has(tray) {
      has_no_pass(db, id, tray, failure)
    }
  })
    and every id: Text, tray: Int {
      if db.trays.row((id, tray)) is some(row) and row.bookings.size > 0 {
        has_no_pass(db, id, tray, row.bookings[0].checks_before)
      }
    }
}

fn were_passes_undone(db: State) -> Bool {
  claim result == suspects_have_no_pass(db)

  for_recalls = db.checks.all()
    .to_list()
    .all((((id, failure), check)) => check.recalled.all(tray => lacks_pass(db, id, tray, failure)))
  for_recalls and db.trays.all().keys().all(((id, tray)) => {
    by = db.trays.get((id, tray))?.bookings.first()?.checks_before else return true
    lacks_pass(db, id, tray, by)
  })
}

fn lacks_pass(db: State, id: Text, tray: Int, by: Int) -> Bool {
  claim result == has_no_pass(db, id, tray, by)

  some(:passed(pass)) = db.trays.get((id, tray))?.first_status() else return true
  if db.checks.get((id, pass))?.tray != tray { return true }
  for later in pass..=by {
    invariant every earlier in pass + 1..later { not casts_doubt(db, id, earlier, tray) }

    if later > pass
        and db.checks.get((id, later)) is some(check)
        and check.verdict is :failed
        and check.tray <= tray
        and db.trays.get((id, check.tray))?.first_status() is some(:passed(_)) {
      return true
    }
  }

  false
}

// ## The order of releases

// Below a tray that a pass released, none is waiting, and none was released by a later pass.
spec fn are_released_in_order(trays: Trays) -> Bool {
  every id: Text, lower: Int, higher: Int {
    if lower < higher {
      may_precede(trays.row((id, lower))?.first_status(), trays.row((id, higher))?.first_status())
    }
  }
}

spec fn machine_in_order(trays: Trays, id: Text) -> Bool {
  require id.size <= Size.max_items()

  every lower: Int, higher: Int {
    if lower < higher {
      may_precede(trays.row((id, lower))?.first_status(), trays.row((id, higher))?.first_status())
    }
  }
}

spec fn may_precede(lower: Status?, higher: Status?) -> Bool {
  match (lower, higher) {
    (some(:waiting), some(:passed(_))) => false
    (some(:passed(earlier)), some(:passed(later))) => earlier <= later
    else => true
  }
}

fn was_released_in_order(trays: Trays, id: Text) -> Bool {
  claim if result and has_no_gaps(trays) { machine_in_order(trays, id) }
  claim if machine_in_order(trays, id) { result }

  var latest = Int.min_value(), has_waiting = false
  for number in 1..trays.count_under(id) + 1 {
    invariant every lower in 1..number {
      if trays.row((id, lower))?.first_status() is some(:passed(pass)) { pass <= latest }
    }

    invariant every lower in 1..number {
      if trays.row((id, lower))?.first_status() is some(:waiting) { has_waiting }
    }

    invariant every lower: Int, higher: Int {
      if 1 <= lower < higher < number {
        may_precede(trays.row((id, lower))?.first_status(), trays.row((id, higher))?.first_status())
      }
    }

    invariant latest == Int.min_value()
      or any lower in 1..number { trays.row((id, lower))?.first_status() == :passed(latest) }
    invariant not has_waiting
      or any lower in 1..number { trays.row((id, lower))?.first_status() == :waiting }

    match trays.get((id, number))?.first_status() {
      some(:waiting) => has_waiting = true
      some(:passed(pass)) if has_waiting or pass < latest => return false
      some(:passed(pass)) => latest = pass
      else => {}
    }
  }

  true
}

// ## Numbering

// A machine's id, and the number of one of its trays or checks.
type Key = (Text, Int)

// Each machine's rows are numbered from 1 to however many it has.
spec fn has_no_gaps<V: Copy + Owned, By: Indexes<Key, V>>(
  rows: Table<Key, V, InMemory, By>,
) -> Bool {
  every id: Text, number: Int {
    (rows.row((id, number)) is not none) == (1 <= number <= rows.count_in(:under(id)))
  }
}

fn are_numbered<V: Copy + Owned, By: Indexes<Key, V>>(rows: Table<Key, V, InMemory, By>) -> Bool {
  claim if result { has_no_gaps(rows) }
  claim if has_no_gaps(rows) { result }

  keys = rows.all().keys()
  for done, (id, number) in keys {
    invariant every i in 0..done { keys[i].1 > 1 or has_all(rows, keys[i].0) }

    count = rows.count_under(id)
    prove rows.row((id, number)) is not none
    prove if has_no_gaps(rows) {
      1 <= number <= count and has_all(rows, id) and rows.row((id, 1)) is not none
    }

    if not (1 <= number <= count and rows.has((id, 1))) { return false }

    // Each machine's first row answers for the rest, so that they're only looked for once.
    if number == 1 and any other in 1..=count { not rows.has((id, other)) } { return false }
  }

  prove every id: Text, number: Int {
    if rows.row((id, number)) is not none {
      1 <= number <= rows.count_in(:under(id)) and rows.row((id, 1)) is not none
    }
  }

  prove every id: Text {
    if rows.row((id, 1)) is not none { has_all(rows, id) }
  }

  prove every id: Text {
    if rows.count_in(:under(id)) > 0 { rows.row((id, 1)) is not none }
  }

  true
}

spec fn has_all<V: Copy + Owned, By: Indexes<Key, V>>(
  rows: Table<Key, V, InMemory, By>,
  id: Text,
) -> Bool {
  every number: Int {
    if 1 <= number <= rows.count_in(:under(id)) { rows.row((id, number)) is not none }
  }
}
