// Which passes still stand, and which released trays have to be fetched back. Both are worked out
// from a machine's checks, which never change, so a report's answers don't either.
import ./invariants { is_valid }
import ./records { Check, Tray, TrayKey }
import ./state { State }
import ./verdicts { moved_if }

part proofs/passes

// The number of the latest pass on a tray under `below` that still stood when check number `before`
// was recorded. Only a waiting tray can pass, so the latest is also the highest.
pub fn last_good(db: State, id: Text, before: Int, below: Int) -> Int? {
  claim if result is some(pass) { 1 <= pass < before and stood(db, id, pass, before, below) }
  claim every later in (result else 0) + 1..before { not stood(db, id, later, before, below) }
  claim if is_valid(db) {
    is_last_good(
      db,
      id,
      before,
      below,
      if result is some(pass) { db.checks.row((id, pass))?.tray } else { none },
    )
  }

  proof {
    if is_valid(db) { good_trays_stood(db, id, before, below) }
  }

  // A failure that shows a pass was wrong undoes the earlier passes on its tray and those above.
  var limit = below
  for number in reverse 1..before {
    invariant every later in number..before { not casts_doubt(db, id, later, limit - 1) }
    invariant limit == below or any later in number..before { casts_doubt(db, id, later, limit) }

    check = recorded(db, id, number)
    if check.verdict is :passed and check.tray < limit { return number }
    if shows_a_pass_was_wrong(db, id, check) { limit = min(limit, check.tray) }
  }

  none
}

// The lowest tray above this one whose own pass would still stand if this one failed now.
pub fn next_good(db: State, id: Text, measured: Int) -> Int? {
  claim if is_valid(db) {
    (result is not some(good) or (good > measured and stays_good(db, id, measured, good)))
      and every tray: Int {
        if tray > measured and stays_good(db, id, measured, tray) {
          result is some(lowest) and lowest <= tray
        }
      }
  }

  if was_passed(db, id, measured) { return none }

  (before, top) = (db.checks.count_under(id) + 1, db.trays.count_under(id) + 1)
  proof {
    if is_valid(db) { good_trays_stood(db, id, before, top) }
  }

  var limit = top, lowest: Int? = none
  for number in reverse 1..before {
    invariant every later in number..before { not casts_doubt(db, id, later, limit - 1) }
    invariant limit == top or any later in number..before { casts_doubt(db, id, later, limit) }
    invariant if is_valid(db) and lowest is some(good) {
      good > measured
        and is_good(db, id, before, good)
        and db.trays.row((id, good))?.first_status() is some(:passed(pass))
        and pass >= number
    }

    invariant if is_valid(db) {
      every later in number..before {
        if stood(db, id, later, before, top) and db.checks.row((id, later)) is some(pass) {
          lowest is some(good) and good <= pass.tray
        }
      }
    }

    check = recorded(db, id, number)
    proof {
      if is_valid(db) { pass_divides_trays(db, id, number) }
    }

    if check.verdict is :passed and check.tray < measured { break }
    if check.verdict is :passed and check.tray < limit { lowest = check.tray }
    if shows_a_pass_was_wrong(db, id, check) { limit = min(limit, check.tray) }
  }

  lowest
}

// A failure's whole list, in order.
pub fn to_fetch_back(db: State, id: Text, failure: Int) -> List<Int> {
  claim if is_valid(db) {
    every tray: Int { result.has(tray) == is_listed(db, id, failure, tray) }
  }

  claim every i in 1..result.size { result[i - 1] < result[i] }

  // Whatever else is listed, a tray that's known to have a bad part is fetched back.
  claim if is_valid(db) and db.checks.row((id, failure)) is some(found) and found.was_released {
    result.has(found.tray)
  }

  check = recorded(db, id, failure)
  if not check.was_released { return merged([], check.recalled) }
  merged(let_through(db, id, failure, check.tray), check.recalled + [check.tray])
}

fn merged(first: [Int], second: [Int]) -> List<Int> {
  claim every tray: Int { result.has(tray) == (first.has(tray) or second.has(tray)) }

  claim every i in 1..result.size { result[i - 1] < result[i] }

  var trays = first + second
  trays.sort()
  trays.dedup()
  trays
}

// The trays that a failure lists because its own was once released by a pass. Those are the ones
// that passes had released since its last good tray, and that hadn't been booked in. If the
// measured tray never passed, the bad part casts no doubt on any pass.
pub fn let_through(db: State, id: Text, failure: Int, measured: Int) -> List<Int> {
  claim if is_valid(db) and failure >= 1 {
    every tray: Int {
      result.has(tray) == was_let_through(db, id, failure, measured, tray)
    }
  }

  if not was_passed(db, id, measured) { return [] }
  passed_since_last_good(db, id, failure, measured)
    .filter(tray => db.trays.get((id, tray))?.came_back_before(failure) == false)
}

fn passed_since_last_good(db: State, id: Text, failure: Int, measured: Int) -> List<Int> {
  claim if is_valid(db) and failure >= 1 and was_passed(db, id, measured) {
    every tray: Int {
      result.has(tray) == is_in_doubt(db, id, failure, measured, tray)
    }
  }

  good = last_good(db, id, failure, measured) else 0
  proof {
    if is_valid(db) and failure >= 1 and was_passed(db, id, measured) {
      lists_passes_since(db, id, failure, measured, good)
    }
  }

  var trays = List<Int>()
  for number in good + 1..failure {
    invariant every tray in trays {
      db.trays.row((id, tray))?.first_status().check_number() is some(pass) and good < pass < number
    }

    invariant if is_valid(db) {
      every tray: Int {
        trays.has(tray)
          == (db.trays.row((id, tray))?.first_status() is some(:passed(pass))
            and good < pass < number)
      }
    }

    if recorded(db, id, number).verdict is :passed {
      proof {
        if is_valid(db) { pass_divides_trays(db, id, number) }
      }

      covered = db.trays_covered_by((id, number))
      prove if is_valid(db) {
        every tray in covered { db.trays.row((id, tray))?.first_status() == :passed(number) }
      }

      trays.append(covered)
    }
  }

  trays
}

fn shows_a_pass_was_wrong(db: State, id: Text, check: Check) -> Bool {
  check.verdict is :failed and was_passed(db, id, check.tray)
}

// Whether a pass once released the tray, wherever it is now.
pub fn was_passed(db: State, id: Text, tray: Int) -> Bool {
  db.trays.get((id, tray))?.first_status() is some(:passed(_))
}

fn recorded(db: State, id: Text, number: Int) -> Check {
  db.checks.get((id, number)) else panic("a machine's checks are numbered without gaps")
}

// ## What's proved

// Once a failure has listed a tray, it's never the last good one of a machine or a later report.
pub proof fn listed_is_never_good_again(
  db: State,
  id: Text,
  failure: Int,
  before: Int,
  below: Int,
  pass: Int,
  tray: Int,
) {
  require is_valid(db) and 1 <= failure < before
  require last_good(db, id, before, below) == pass and db.checks.row((id, pass))?.tray == tray
  claim not to_fetch_back(db, id, failure).has(tray)

  if is_listed(db, id, failure, tray) { listed_has_no_pass(db, id, failure, tray) }
}

// However well it was sorted, a tray that has come back is never a good tray again.
pub proof fn good_trays_never_came_back(db: State, id: Text) {
  require is_valid(db) and id.size <= Size.max_items()
  claim every tray: Int {
    if is_good(db, id, db.checks.count_in(:under(id)) + 1, tray) {
      db.trays.row((id, tray))?.status is some(:passed(_))
    }
  } by {
    if db.trays.row((id, tray)) is some(row)
        and row.first_status() is :passed(pass)
        and row.bookings.size > 0 {
      before = db.checks.count_in(:under(id)) + 1
      prove has_no_pass(db, id, tray, row.bookings[0].checks_before)
        and row.bookings[0].checks_before < before
      prove not stood(db, id, pass, before, tray + 1) or db.checks.row((id, pass))?.tray != tray
      stands_until_listed(db, id, pass, before, tray + 1)
    }
  }
}

// So each machine and each report has the same last good tray too.
pub spec fn has_same_lists_and_good_trays(before: State, after: State) -> Bool {
  every id: Text, check: Int, tray: Int {
    is_listed(after, id, check, tray) == is_listed(before, id, check, tray)
      and is_good(after, id, check, tray) == is_good(before, id, check, tray)
  }
}

// Whether `found` is the highest tray under `below` whose own pass stood before this check.
pub spec fn is_last_good(db: State, id: Text, before: Int, below: Int, found: Int?) -> Bool {
  (found is not some(good) or (good < below and is_good(db, id, before, good)))
    and every tray: Int {
      if tray < below and is_good(db, id, before, tray) {
        found is some(highest) and tray <= highest
      }
    }
}

// Whether the tray is good now, and would still be after a failure on the measured one.
pub spec fn stays_good(db: State, id: Text, measured: Int, tray: Int) -> Bool {
  is_good(db, id, db.checks.count_in(:under(id)) + 1, tray)
    and (tray < measured or db.trays.row((id, measured))?.first_status() is not some(:passed(_)))
}

// A pass stands until a failure puts the tray that it measured in doubt.
pub spec fn is_good(db: State, id: Text, before: Int, tray: Int) -> Bool {
  db.trays.row((id, tray))?.first_status() is some(:passed(pass))
    and pass < before
    and db.checks.row((id, pass))?.tray == tray
    and every failure: Int {
      if failure < before { not came_too_late(db, id, failure, tray) }
    }
}

// The rules in NOTES.md for what a failure lists to be fetched back. `record_failure` claims that
// it saves the right trays as `recalled`.
pub spec fn is_listed(db: State, id: Text, failure: Int, tray: Int) -> Bool {
  db.checks.row((id, failure)) is some(check)
    and (check.recalled.has(tray)
      or (check.was_released
        and (tray == check.tray or was_let_through(db, id, failure, check.tray, tray))))
}

pub spec fn was_let_through(db: State, id: Text, failure: Int, measured: Int, tray: Int) -> Bool {
  is_in_doubt(db, id, failure, measured, tray)
    and not had_come_back(db.trays.row((id, tray)), failure)
}

// Whether a first booking stood when this check was recorded, even if it has been cancelled since.
pub spec fn had_come_back(row: Tray?, check: Int) -> Bool {
  tray = row else return false
  (tray.bookings.size > 0 and tray.bookings[0].checks_before < check)
    or any it in tray.cancellations {
      it.bookings_kept == 0 and it.booking.checks_before < check and check <= it.checks_before
    }
}

spec fn came_too_late(db: State, id: Text, failure: Int, tray: Int) -> Bool {
  db.checks.row((id, failure)) is some(check)
    and check.verdict is :failed
    and is_in_doubt(db, id, failure, check.tray, tray)
}

// Whether passes had released both trays, and this one is above the measured one's last good tray.
pub spec fn is_in_doubt(db: State, id: Text, failure: Int, measured: Int, tray: Int) -> Bool {
  db.trays.row((id, measured))?.first_status() is some(:passed(_))
    and db.trays.row((id, tray))?.first_status() is some(:passed(pass))
    and pass < failure
    and every good in 1..failure {
      if stood(db, id, good, failure, measured) {
        db.checks.row((id, good)) is some(it) and it.tray < tray
      }
    }
}

spec fn stood(db: State, id: Text, number: Int, before: Int, below: Int) -> Bool {
  db.checks.row((id, number)) is some(check)
    and check.verdict is :passed
    and check.tray < below
    and every later in number + 1..before { not casts_doubt(db, id, later, check.tray) }
}

// Whether the tray never had a pass of its own, or that had been undone by this check.
pub spec fn has_no_pass(db: State, id: Text, tray: Int, by: Int) -> Bool {
  some(:passed(pass)) = db.trays.row((id, tray))?.first_status() else return true
  db.checks.row((id, pass))?.tray != tray
    or any later in pass + 1..=by { casts_doubt(db, id, later, tray) }
}

// Whether this check found a bad part that a pass had let through, in the tray or an earlier one.
pub spec fn casts_doubt(db: State, id: Text, number: Int, tray: Int) -> Bool {
  db.checks.row((id, number)) is some(check)
    and check.verdict is :failed
    and check.tray <= tray
    and db.trays.row((id, check.tray))?.first_status() is some(:passed(_))
}
