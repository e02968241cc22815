// Which sorted trays a new failure calls back. Sorting only clears a tray of the faults that its
// sorter was told to look for.
import server/backend { User }
import ./faults
import ./faults { found_fault, was_told_of }
import ./invariants { is_valid, stays_name_checks }
import ./names
import ./passes
import ./passes { stays_good }
import ./records { Tray }
import ./state { State }

// A sorted tray. For each of its sortings, `told` has the first and last of the checks whose faults
// it was sorted for.
data SortedTray { number: Int, told: List<(Int, Int)> }

fn SortedTray.was_sorted_for(self, failure: Int) -> Bool {
  @told.any(((first, last)) => first <= failure <= last)
}

// The sorted trays to call back if this fault is found in the measured tray now, in order.
pub fn sorted_trays_to_list(db: State, id: Text, measured: Int, fault: Str) -> List<Int> {
  claim if is_valid(db) and db.trays.row((id, measured)) is not none {
    every tray: Int {
      result.has(tray) == must_come_back(db, id, measured, fault, tray)
    }
  }

  near = sorted_near(db, id, measured)
  if near.is_empty() { return [] }
  repeats = faults.failures_for(db, id, fault)
  var recalled = List<Int>()
  for done, tray in near {
    invariant if is_valid(db) and db.trays.row((id, measured)) is not none {
      every number in recalled { must_come_back(db, id, measured, fault, number) }
    }

    invariant if is_valid(db) and db.trays.row((id, measured)) is not none {
      every i in 0..done {
        recalled.has(near[i].number) or not must_come_back(db, id, measured, fault, near[i].number)
      }
    }

    if not repeats.any(failure => tray.was_sorted_for(failure)) { recalled.push(tray.number) }
  }

  recalled
}

// What the check's dialog warns of: the sorted trays that a failure may call back, depending on its
// fault, and each fault that any of them was sorted for. A struck-out tray can't fail at all, and
// one that `was_passed` undoes passes if it does.
pub data Outlook {
  is_struck_out: Bool = false,
  was_passed: Bool = false,
  sorted: List<Int> = [],
  sorted_for: List<Text> = [],
}

// It's asked as the number is typed, so there may be no such tray.
export query if_failed(_: User, db: State, machine_id: Text, measured: Int) -> Outlook {
  claim succeeds
    and result.is_struck_out
      == (db.trays.row((machine_id, measured))?.status is some(:struck_out(_)))
  claim if succeeds
      and is_valid(db)
      and db.trays.row((machine_id, measured)) is not none
      and not result.is_struck_out {
    every number: Int {
      result.sorted.has(number) == is_near(db, machine_id, measured, number)
    }
  }

  tray = db.trays.get((machine_id, measured)) else return Outlook {}
  if tray.status is :struck_out(_) { return Outlook { is_struck_out: true } }

  near = sorted_near(db, machine_id, measured)
  Outlook {
    was_passed: passes.was_passed(db, machine_id, measured),
    sorted: near.map(it => it.number),
    sorted_for: faults_of(db, machine_id, near),
  }
}

fn faults_of(db: State, id: Text, trays: [SortedTray]) -> List<Text> {
  first = trays.flat_map(tray => tray.told.map(it => it.0)).min() else return []
  since = faults.failures_between(db, id, first - 1, db.checks.count_under(id))
  faults.found_by(db, id, since.filter(failure => trays.any(tray => tray.was_sorted_for(failure))))
}

// The sorted trays of the measured one's part that no good tray would separate from it. A part's
// name is typed again at each change of setup, so it's compared as it reads.
fn sorted_near(db: State, id: Text, measured: Int) -> List<SortedTray> {
  claim if is_valid(db) and db.trays.row((id, measured)) is not none {
    every number: Int {
      result.any(it => it.number == number) == is_near(db, id, measured, number)
    }
  }

  claim if is_valid(db) {
    every it in result { has_its_faults(db, id, it) }
  }

  part = db.trays.get((id, measured)).map(tray => names.key(tray.part))
  last_pass = passes.last_good(db, id, db.checks.count_under(id) + 1, measured)
  below = (if last_pass is some(pass) { db.checks.get((id, pass))?.tray } else { none }) else 0
  above = passes.next_good(db, id, measured) else db.trays.count_under(id) + 1

  proof {
    if is_valid(db) { passes.good_trays_never_came_back(db, id) }
  }

  prove if is_valid(db) {
    every number: Int {
      not is_near(db, id, measured, number) or below < number < above
    }
  }

  var near = List<SortedTray>()
  for number in below + 1..above {
    invariant if is_valid(db) and db.trays.row((id, measured)) is not none {
      every other: Int {
        near.any(it => it.number == other) == (other < number and is_near(db, id, measured, other))
      }
    }

    invariant if is_valid(db) {
      every it in near { has_its_faults(db, id, it) }
    }

    if db.trays.get((id, number)) is some(tray)
        and tray.status is :sorted(_)
        and names.key(tray.part) == part {
      near.push(sorted_tray(db, id, number, tray))
    }
  }

  near
}

fn sorted_tray(db: State, id: Text, number: Int, tray: Tray) -> SortedTray {
  claim result.number == number
  claim if is_valid(db) and db.trays.row((id, number)) == tray { has_its_faults(db, id, result) }

  sortings = tray.sortings()
  proof {
    if is_valid(db) { stays_name_checks(db, (id, number)) }
  }

  prove if is_valid(db) and db.trays.row((id, number)) == tray {
    every it in sortings { db.checks.row((id, it.failure)) is not none }
  }

  prove every failure: Int {
    was_ever_told_of(db, id, tray, failure) == sortings.any(it => was_told_of(db, id, it, failure))
  }

  SortedTray { number, told: sortings.map(it => faults.told_of(db, id, it)) }
}

// ## What's proved

// The rule in NOTES.md for which sorted trays a failure lists.
pub spec fn must_come_back(db: State, id: Text, measured: Int, fault: Text, tray: Int) -> Bool {
  is_near(db, id, measured, tray) and db.trays.row((id, tray)) is some(row) and every failure: Int {
    not (was_ever_told_of(db, id, row, failure) and found_fault(db, id, failure, fault))
  }
}

spec fn was_ever_told_of(db: State, id: Text, tray: Tray, failure: Int) -> Bool {
  (tray.status is :sorted(latest) and was_told_of(db, id, latest, failure))
    or any booking in tray.bookings {
      booking.ended.status is :sorted(earlier) and was_told_of(db, id, earlier, failure)
    }
}

spec fn is_near(db: State, id: Text, measured: Int, number: Int) -> Bool {
  db.trays.row((id, number)) is some(tray)
    and tray.status is :sorted(_)
    and db.trays.row((id, measured)) is some(failed)
    and names.key(tray.part) == names.key(failed.part)
    and every between: Int {
      if number < between < measured or measured < between < number {
        not stays_good(db, id, measured, between)
      }
    }
}

spec fn has_its_faults(db: State, id: Text, tray: SortedTray) -> Bool {
  db.trays.row((id, tray.number)) is some(row) and every number: Int {
    was_ever_told_of(db, id, row, number)
      == (tray.was_sorted_for(number) and db.checks.row((id, number))?.verdict == :failed)
  }
}
