// The searches go by the numbers of checks, and the rules by those of trays. These join the two.
part of passes

// A pass released its own tray. Those below were released no later, and those above later.
proof fn pass_divides_trays(db: State, id: Text, pass: Int) {
  require is_valid(db) and id.size <= Size.max_items() and 0 <= pass <= Int.max_value()
  claim if db.checks.row((id, pass)) is some(check) and check.verdict is :passed {
    db.trays.row((id, check.tray))?.first_status() == :passed(pass) and every tray: Int {
      if db.trays.row((id, tray))?.first_status() is some(:passed(other)) {
        (other > pass) == (tray > check.tray)
      }
    }
  }
}

// The search goes by `stood`, which comes to the same as `is_good`, and takes passes in order.
proof fn good_trays_stood(db: State, id: Text, before: Int, below: Int) {
  require is_valid(db)
    and id.size <= Size.max_items()
    and Int.min_value() <= before <= Int.max_value()
  claim every pass in 1..before {
    if db.checks.row((id, pass)) is some(check) and check.verdict is :passed {
      stood(db, id, pass, before, below)
        == (check.tray < below and is_good(db, id, before, check.tray))
    }
  } by {
    stands_until_listed(db, id, pass, before, below)
  }
}

proof fn stands_until_listed(db: State, id: Text, pass: Int, before: Int, below: Int) {
  require is_valid(db) and id.size <= Size.max_items() and 1 <= pass < before <= Int.max_value()
  claim if db.checks.row((id, pass)) is some(check) and check.verdict is :passed {
    stood(db, id, pass, before, below)
      == (check.tray < below and is_good(db, id, before, check.tray))
  }

  pass_divides_trays(db, id, pass)
  if db.checks.row((id, pass)) is some(check) and check.verdict is :passed {
    prove every failure: Int {
      if came_too_late(db, id, failure, check.tray) {
        any later in pass + 1..=failure { casts_doubt(db, id, later, check.tray) }
      }
    }
  }
}

// A failure on a passed tray lists what the passes between its last good one and itself released.
proof fn lists_passes_since(db: State, id: Text, failure: Int, measured: Int, good: Int) {
  require is_valid(db) and id.size <= Size.max_items() and 0 <= good < failure <= Int.max_value()
  require db.trays.row((id, measured))?.first_status() is some(:passed(_))
  require good == 0 or stood(db, id, good, failure, measured)
  require every later in good + 1..failure { not stood(db, id, later, failure, measured) }
  claim every tray: Int {
    is_in_doubt(db, id, failure, measured, tray)
      == (db.trays.row((id, tray))?.first_status() is some(:passed(pass)) and good < pass < failure)
  }

  pass_divides_trays(db, id, good)
}

// A failure on a passed tray undoes the passes from there up, and any other failure undoes none.
pub proof fn failure_undoes_passes(
  before: State,
  after: State,
  id: Text,
  failure: Int,
  measured: Int,
) {
  require id.size <= Size.max_items() and 1 <= failure < Int.max_value()
  require is_valid(before) and is_valid(after)
  require failure == before.checks.count_in(:under(id)) + 1
  require after.checks.differs_only_at(before.checks, (id, failure))
  require after.checks.row((id, failure)) is some(check)
    and check.verdict is :failed
    and check.tray == measured
  require every tray: Int {
    after.trays.row((id, tray)) == moved_if(true, before.trays.row((id, tray)), :held(failure))
  }

  claim every tray: Int {
    is_good(after, id, failure + 1, tray) == stays_good(before, id, measured, tray)
  }

  prove every number: Int, tray: Int {
    if number < failure {
      casts_doubt(after, id, number, tray) == casts_doubt(before, id, number, tray)
    }
  }

  prove every tray: Int {
    casts_doubt(after, id, failure, tray)
      == (measured <= tray and before.trays.row((id, measured))?.first_status() is some(:passed(_)))
  }

  prove every tray: Int {
    is_good(after, id, failure + 1, tray) == stays_good(before, id, measured, tray)
  } by {
    if before.trays.row((id, tray))?.first_status() is some(:passed(pass)) {
      prove after.trays.row((id, tray))?.first_status() == :passed(pass)
      prove 1 <= pass < failure and after.checks.row((id, pass)) == before.checks.row((id, pass))
      stands_until_listed(before, id, pass, failure, tray + 1)
      stands_until_listed(after, id, pass, failure + 1, tray + 1)
      prove stood(after, id, pass, failure + 1, tray + 1)
        == (stood(before, id, pass, failure, tray + 1)
          and not casts_doubt(after, id, failure, tray))
    }
  }
}

// A failure only lists trays that an earlier check had released or held.
pub proof fn listed_after_its_check(db: State, id: Text) {
  require is_valid(db) and id.size <= Size.max_items()
  claim every failure: Int, tray: Int {
    if is_listed(db, id, failure, tray) {
      db.trays.row((id, tray))?.first_status().check_number() is some(check)
        and check < failure
        and 1 <= failure <= db.checks.count_in(:under(id))
        and db.checks.row((id, failure))?.lists_trays() == true
        and db.checks.row((id, failure))?.verdict == :failed
    }
  }
}

// Whichever way it was listed, a tray has lost any pass of its own.
pub proof fn listed_has_no_pass(db: State, id: Text, failure: Int, tray: Int) {
  require is_valid(db) and id.size <= Size.max_items() and is_listed(db, id, failure, tray)
  require 1 <= failure <= Int.max_value() and 1 <= tray <= Int.max_value()
  claim has_no_pass(db, id, tray, failure)

  if db.checks.row((id, failure)) is some(check) and not check.recalled.has(tray) {
    prove check.verdict is :failed
    if is_in_doubt(db, id, failure, check.tray, tray) {
      doubt_undoes_pass(db, id, failure, check.tray, tray)
    }
  }
}

// If a tray that's in doubt has a pass of its own, this failure undoes it unless an earlier one
// has.
pub proof fn doubt_undoes_pass(db: State, id: Text, failure: Int, measured: Int, tray: Int) {
  require is_valid(db) and id.size <= Size.max_items() and 1 <= failure <= Int.max_value()
  require is_in_doubt(db, id, failure, measured, tray)
  claim measured <= tray or has_no_pass(db, id, tray, failure - 1)

  if db.trays.row((id, tray))?.first_status() is some(:passed(pass)) {
    prove not (stood(db, id, pass, failure, measured) and db.checks.row((id, pass))?.tray == tray)
  }
}

// The lists and the good trays are worked out from the checks, from which pass released each tray,
// and from which trays had come back by each check.
pub proof fn lists_and_passes_stay(before: State, after: State) {
  require is_valid(before)
  claim if identical(after.checks, before.checks) and has_same_passes(before, after) {
    has_same_lists_and_good_trays(before, after)
  }

  if identical(after.checks, before.checks) and has_same_passes(before, after) {
    prove every id: Text, number: Int, tray: Int {
      casts_doubt(after, id, number, tray) == casts_doubt(before, id, number, tray)
    }

    prove every id: Text, number: Int, then: Int, below: Int {
      stood(after, id, number, then, below) == stood(before, id, number, then, below)
    }

    prove every id: Text, failure: Int, measured: Int, tray: Int {
      is_in_doubt(after, id, failure, measured, tray)
        == is_in_doubt(before, id, failure, measured, tray)
    }

    prove every id: Text, failure: Int, tray: Int {
      came_too_late(after, id, failure, tray) == came_too_late(before, id, failure, tray)
    }
  }
}

spec fn has_same_passes(before: State, after: State) -> Bool {
  every key: TrayKey {
    pass_of(after.trays.row(key)) == pass_of(before.trays.row(key)) and every check: Int {
      if before.checks.row((key.0, check)) is not none {
        had_come_back(after.trays.row(key), check) == had_come_back(before.trays.row(key), check)
      }
    }
  }
}

spec fn pass_of(row: Tray?) -> Int? {
  if row?.first_status() is some(:passed(pass)) { pass } else { none }
}
