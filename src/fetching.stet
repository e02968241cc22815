// Which listed trays are out. That's worked out from the lists, so it needs no row of its own, and
// holds for the lists that an earlier build saved.
import ./invariants { is_valid }
import ./own_warnings
import ./own_warnings { has_own_warning }
import ./passes
import ./passes { is_listed, listed_after_its_check }
import ./records { Tray }
import ./state { State }

// The parts that have left in a tray, which is none while it's in the shop. Only a failure that's
// later than check number `since` can have it out. One that `is_overlooked` has a warning of its
// own.
pub data Departure { parts: Int, since: Int, is_overlooked: Bool }

// Many lists can name one tray, so this reads each of them once.
pub fn departures(db: State, id: Text, numbers: [Int]) -> Map<Int, Departure> {
  claim has_departures(db, id, numbers, result)

  var found = Map<Int, Departure>()
  for done, number in numbers {
    invariant has_departures(db, id, numbers[..done], found)

    if not found.has(number) and db.trays.get((id, number)) is some(tray) {
      found[number] = departure(db, id, tray)
    }
  }

  found
}

fn departure(db: State, id: Text, tray: Tray) -> Departure {
  claim is_departure(db, id, tray, result)

  last_booked = tray.bookings.map(booking => booking.checks_before).max()
  since = last_booked else tray.status.check_number() else 0
  is_overlooked = not own_warnings.failures_behind(db, id, tray).is_empty()
  Departure { parts: tray.parts_released(), since, is_overlooked }
}

// The trays of a failure's list that it still has out, in order.
pub fn still_out(failure: Int, listed: [Int], left: Map<Int, Departure>) -> List<Int> {
  claim every number: Int {
    result.has(number) == (listed.has(number) and is_away(left.get(number), failure))
  }

  listed.filter(number => left.get(number) is some(it) and it.parts > 0 and it.since < failure)
}

// `parts` are those that left. `first_list` is the earliest failure that has it out, and
// `is_signed_off` says that all such lists are, and that it has no warning of its own.
pub data Out { parts: Int, first_list: Int, is_signed_off: Bool }

// Those of these trays that are out, by number.
pub fn among(db: State, id: Text, numbers: [Int]) -> Map<Int, Out> {
  claim every number, it in result { numbers.has(number) and may_book(db, id, number, it) }
  claim if is_valid(db) {
    every number in numbers {
      is_true_to_lists(db, id, number, result.get(number), db.checks.count_in(:under(id)))
    }
  }

  left = departures(db, id, numbers)
  earliest = earliest_departure(left)
  lists = db.lists_after(id, earliest)
  proof {
    if is_valid(db) {
      out_if_away(db, id, numbers, left)
      listed_after_its_check(db, id)
    }
  }

  prove if is_valid(db) {
    every number in numbers {
      every failure: Int { not is_out_on(db, id, failure, number) or lists.has(failure) }
    }
  }

  prove every i in 0..lists.size {
    every j in i + 1..lists.size { lists[i] < lists[j] }
  }

  var out = Map<Int, Out>()
  for done, failure in lists {
    invariant every number, it in out { numbers.has(number) and may_book(db, id, number, it) }
    invariant if is_valid(db) {
      every number in numbers {
        is_true_to_lists(
          db,
          id,
          number,
          out.get(number),
          if done == 0 { earliest } else { lists[done - 1] },
        )
      }
    }

    asked_for = still_out(failure, passes.to_fetch_back(db, id, failure), left)
    prove if is_valid(db) {
      every number in numbers { asked_for.has(number) == is_out_on(db, id, failure, number) }
    }

    prove every between: Int {
      not (lists.has(between)
        and (if done == 0 { earliest } else { lists[done - 1] }) < between < failure)
    }

    add_list(edit out, failure, asked_for, left, db.sign_offs.has((id, failure)))
  }

  out
}

fn earliest_departure(left: Map<Int, Departure>) -> Int {
  claim every _, it in left { it.parts <= 0 or result <= it.since }

  left.values().filter(it => it.parts > 0).map(it => it.since).min() else Int.max_value()
}

fn add_list(
  edit out: Map<Int, Out>,
  failure: Int,
  trays: [Int],
  left: Map<Int, Departure>,
  is_signed_off: Bool,
) {
  require every number in trays { left.has(number) }
  claim every number: Int {
    out.get(number)
      == if trays.has(number) {
        some(with_list((old out).get(number), left[number], failure, is_signed_off))
      } else {
        (old out).get(number)
      }
  }

  for done, number in trays {
    invariant every other: Int {
      out.get(other)
        == if trays[..done].has(other) {
          some(with_list((old out).get(other), left[other], failure, is_signed_off))
        } else {
          (old out).get(other)
        }
    }

    out[number] = with_list(out.get(number), left[number], failure, is_signed_off)
  }
}

fn with_list(so_far: Out?, left: Departure, failure: Int, is_signed_off: Bool) -> Out {
  out = so_far
    else Out { parts: left.parts, first_list: failure, is_signed_off: not left.is_overlooked }
  Out { ..out, is_signed_off: out.is_signed_off and is_signed_off }
}

// ## What's proved

// The rule in NOTES.md: the failure lists it, parts left in it, and it hasn't been booked in since.
pub spec fn is_out_on(db: State, id: Text, failure: Int, number: Int) -> Bool {
  is_listed(db, id, failure, number)
    and db.trays.row((id, number)) is some(tray)
    and tray.parts_released() > 0
    and every booking in tray.bookings { booking.checks_before < failure }
}

// Whether this is what the lists up to check number `through` make of a tray.
pub spec fn is_true_to_lists(db: State, id: Text, number: Int, found: Out?, through: Int) -> Bool {
  out = found
    else return every failure: Int { failure > through or not is_out_on(db, id, failure, number) }

  out.first_list <= through
    and is_out_on(db, id, out.first_list, number)
    and (every failure: Int {
      failure >= out.first_list or not is_out_on(db, id, failure, number)
    })
    and out.is_signed_off
      == (not has_own_warning(db, id, number) and every failure: Int {
        if failure <= through and is_out_on(db, id, failure, number) {
          db.sign_offs.row((id, failure)) is not none
        }
      })
}

pub spec fn may_book(db: State, id: Text, number: Int, out: Out) -> Bool {
  out.parts > 0
    and db.trays.row((id, number))?.parts_released() == out.parts
    and db.checks.row((id, out.first_list))?.lists_trays() == true
}

pub spec fn has_departures(db: State, id: Text, numbers: [Int], left: Map<Int, Departure>) -> Bool {
  every number: Int {
    match left.get(number) {
      some(it) => numbers.has(number)
        and db.trays.row((id, number)) is some(tray)
        and is_departure(db, id, tray, it)
      none => not numbers.has(number) or db.trays.row((id, number)) is none
    }
  }
}

spec fn is_departure(db: State, id: Text, tray: Tray, it: Departure) -> Bool {
  it.parts == tray.parts_released()
    and it.is_overlooked == (any failure: Int { own_warnings.is_warned_for(db, id, failure, tray) })
    and if tray.bookings.is_empty() {
      it.since == (tray.status.check_number() else 0)
    } else {
      (every booking in tray.bookings { booking.checks_before <= it.since })
        and any booking in tray.bookings { booking.checks_before == it.since }
    }
}

pub spec fn is_away(found: Departure?, failure: Int) -> Bool {
  found is some(it) and it.parts > 0 and it.since < failure
}

pub proof fn out_if_away(db: State, id: Text, numbers: [Int], left: Map<Int, Departure>) {
  require is_valid(db) and id.size <= Size.max_items() and has_departures(db, id, numbers, left)
  claim every number: Int, failure: Int {
    if numbers.has(number) {
      is_out_on(db, id, failure, number)
        == (is_listed(db, id, failure, number) and is_away(left.get(number), failure))
    }
  }

  listed_after_its_check(db, id)
}
