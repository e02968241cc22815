// Which listed trays are out. That's worked out from the lists, so it needs no row of its own, and
// holds for the lists that an earlier build saved.
import ./invariants { is_valid }
import ./own_warnings
import ./own_warnings { has_own_warning }
import ./passes
import ./passes { is_listed, listed_after_its_check }
import ./records { Tray }
import ./state { State }

// What's known of any tray before the lists are read. No parts are gone while it's in the shop, and
// only a failure that's later than check number `since` can have it out.
pub data Whereabouts { parts_gone: Int, since: Int, has_own_warning: Bool }

// Many lists can name one tray, so this reads each of them once.
pub fn whereabouts_by_number(db: State, id: Text, numbers: [Int]) -> Map<Int, Whereabouts> {
  claim has_all_whereabouts(db, id, numbers, result)

  var found = Map<Int, Whereabouts>()
  for done, number in numbers {
    invariant has_all_whereabouts(db, id, numbers[..done], found)

    if not found.has(number) and db.trays.get((id, number)) is some(tray) {
      found[number] = whereabouts(db, id, tray)
    }
  }

  found
}

fn whereabouts(db: State, id: Text, tray: Tray) -> Whereabouts {
  claim is_true_to_tray(db, id, tray, result)

  last_booked = tray.bookings.map(booking => booking.checks_before).max()
  since = last_booked else tray.status.check_number() else 0
  has_own_warning = not own_warnings.failures_behind(db, id, tray).is_empty()
  Whereabouts { parts_gone: tray.parts_released(), since, has_own_warning }
}

// The trays of a failure's list that it still has out, in order.
pub fn still_out(failure: Int, listed: [Int], left: Map<Int, Whereabouts>) -> List<Int> {
  claim every number: Int {
    result.has(number) == (listed.has(number) and is_out_if_listed(left.get(number), failure))
  }

  listed.filter(number => left.get(number) is some(it) and it.parts_gone > 0 and it.since < failure)
}

// A tray that some list has out. `parts` are those that left. `first_list` is the earliest failure
// that has it out, and `is_signed_off` says that all such lists are, and that it has no warning of
// its own.
pub data OutTray { parts: Int, first_list: Int, is_signed_off: Bool }

// Those of these trays that are out, by number.
pub fn out_trays(db: State, id: Text, numbers: [Int]) -> Map<Int, OutTray> {
  claim every number, it in result { numbers.has(number) and may_book(db, id, number, it) }
  claim if is_valid(db) {
    every number in numbers {
      is_true_to_lists(db, id, number, result.get(number), db.checks.count_in(:under(id)))
    }
  }

  left = whereabouts_by_number(db, id, numbers)
  earliest = earliest_since(left)
  lists = db.lists_after(id, earliest)
  proof {
    if is_valid(db) {
      lists_and_whereabouts_decide(db, id, numbers, left)
      listed_after_its_check(db, id)
    }
  }

  prove if is_valid(db) {
    every number in numbers {
      every failure: Int {
        not is_out_on_list(db, id, failure, number) or lists.has(failure)
      }
    }
  }

  prove every i in 0..lists.size {
    every j in i + 1..lists.size { lists[i] < lists[j] }
  }

  var out = Map<Int, OutTray>()
  for done, failure in lists {
    invariant every number, it in out { numbers.has(number) and may_book(db, id, number, it) }
    invariant if is_valid(db) {
      every number in numbers {
        is_true_to_lists(
          db,
          id,
          number,
          out.get(number),
          if done == 0 { earliest } else { lists[done - 1] },
        )
      }
    }

    out_on_list = still_out(failure, passes.to_fetch_back(db, id, failure), left)
    prove if is_valid(db) {
      every number in numbers {
        out_on_list.has(number) == is_out_on_list(db, id, failure, number)
      }
    }

    prove every between: Int {
      not (lists.has(between)
        and (if done == 0 { earliest } else { lists[done - 1] }) < between < failure)
    }

    add_list(edit out, failure, out_on_list, left, db.sign_offs.has((id, failure)))
  }

  out
}

// No list up to this check can have any of them out.
fn earliest_since(left: Map<Int, Whereabouts>) -> Int {
  claim every _, it in left { it.parts_gone <= 0 or result <= it.since }

  left.values().filter(it => it.parts_gone > 0).map(it => it.since).min() else Int.max_value()
}

fn add_list(
  edit out: Map<Int, OutTray>,
  failure: Int,
  trays: [Int],
  left: Map<Int, Whereabouts>,
  is_signed_off: Bool,
) {
  require every number in trays { left.has(number) }
  claim every number: Int {
    out.get(number)
      == if trays.has(number) {
        some(with_list((old out).get(number), left[number], failure, is_signed_off))
      } else {
        (old out).get(number)
      }
  }

  for done, number in trays {
    invariant every other: Int {
      out.get(other)
        == if trays[..done].has(other) {
          some(with_list((old out).get(other), left[other], failure, is_signed_off))
        } else {
          (old out).get(other)
        }
    }

    out[number] = with_list(out.get(number), left[number], failure, is_signed_off)
  }
}

fn with_list(so_far: OutTray?, left: Whereabouts, failure: Int, is_signed_off: Bool) -> OutTray {
  out = so_far else OutTray {
    parts: left.parts_gone,
    first_list: failure,
    is_signed_off: not left.has_own_warning,
  }

  OutTray { ..out, is_signed_off: out.is_signed_off and is_signed_off }
}

// ## What's proved

// The failure lists it, parts left in it, and it hasn't been booked in since.
pub spec fn is_out_on_list(db: State, id: Text, failure: Int, number: Int) -> Bool {
  is_listed(db, id, failure, number)
    and db.trays.row((id, number)) is some(tray)
    and tray.parts_released() > 0
    and every booking in tray.bookings { booking.checks_before < failure }
}

// Whether this is what the lists up to check number `through` make of a tray.
pub spec fn is_true_to_lists(
  db: State,
  id: Text,
  number: Int,
  found: OutTray?,
  through: Int,
) -> Bool {
  out = found else return every failure: Int {
    failure > through or not is_out_on_list(db, id, failure, number)
  }

  out.first_list <= through
    and is_out_on_list(db, id, out.first_list, number)
    and (every failure: Int {
      failure >= out.first_list or not is_out_on_list(db, id, failure, number)
    })
    and out.is_signed_off
      == (not has_own_warning(db, id, number) and every failure: Int {
        if failure <= through and is_out_on_list(db, id, failure, number) {
          db.sign_offs.row((id, failure)) is not none
        }
      })
}

pub spec fn may_book(db: State, id: Text, number: Int, out: OutTray) -> Bool {
  out.parts > 0
    and db.trays.row((id, number))?.parts_released() == out.parts
    and db.checks.row((id, out.first_list))?.lists_trays() == true
}

pub spec fn has_all_whereabouts(
  db: State,
  id: Text,
  numbers: [Int],
  left: Map<Int, Whereabouts>,
) -> Bool {
  every number: Int {
    match left.get(number) {
      some(it) => numbers.has(number)
        and db.trays.row((id, number)) is some(tray)
        and is_true_to_tray(db, id, tray, it)
      none => not numbers.has(number) or db.trays.row((id, number)) is none
    }
  }
}

spec fn is_true_to_tray(db: State, id: Text, tray: Tray, it: Whereabouts) -> Bool {
  it.parts_gone == tray.parts_released()
    and it.has_own_warning
      == (any failure: Int { own_warnings.is_warned_for(db, id, failure, tray) })
    and if tray.bookings.is_empty() {
      it.since == (tray.status.check_number() else 0)
    } else {
      (every booking in tray.bookings { booking.checks_before <= it.since })
        and any booking in tray.bookings { booking.checks_before == it.since }
    }
}

// Whether a tray would be out on this failure's list, if that has it.
pub spec fn is_out_if_listed(found: Whereabouts?, failure: Int) -> Bool {
  found is some(it) and it.parts_gone > 0 and it.since < failure
}

// So a list and its trays' whereabouts are enough to tell which of them it has out.
pub proof fn lists_and_whereabouts_decide(
  db: State,
  id: Text,
  numbers: [Int],
  left: Map<Int, Whereabouts>,
) {
  require is_valid(db)
    and id.size <= Size.max_items()
    and has_all_whereabouts(db, id, numbers, left)
  claim every number: Int, failure: Int {
    if numbers.has(number) {
      is_out_on_list(db, id, failure, number)
        == (is_listed(db, id, failure, number) and is_out_if_listed(left.get(number), failure))
    }
  }

  listed_after_its_check(db, id)
}
