// Which listed trays are out. That's worked out from the lists, so it needs no row of its own, and
// holds for the lists that an earlier build saved.
import ./passes
import ./records { Tray }
import ./state { State }

// The parts that have left in a tray, which is none while it's in the shop. Only a failure that's
// later than check number `since` can have it out.
pub data Departure { parts: Int, since: Int }

// Many lists can name one tray, so this reads each of them once.
pub fn departures(db: State, id: Text, numbers: [Int]) -> Map<Int, Departure> {
  var found = Map<Int, Departure>()
  for number in numbers {
    if not found.has(number) and db.trays.get((id, number)) is some(tray) {
      found[number] = departure(tray)
    }
  }

  found
}

fn departure(tray: Tray) -> Departure {
  last_booked = tray.bookings.map(booking => booking.checks_before).max()
  since = last_booked else tray.status.check_number() else 0
  Departure { parts: tray.parts_released(), since }
}

// The trays of a failure's list that it still has out, in order.
pub fn still_out(failure: Int, listed: [Int], left: Map<Int, Departure>) -> List<Int> {
  listed.filter(number => left.get(number) is some(it) and it.parts > 0 and it.since < failure)
}

// `parts` are those that left. `first_list` is the earliest failure that has it out, and
// `is_signed_off` says that all such lists are.
pub data Out { parts: Int, first_list: Int, is_signed_off: Bool }

// Those of these trays that are out, by number.
pub fn among(db: State, id: Text, numbers: [Int]) -> Map<Int, Out> {
  left = departures(db, id, numbers)
  earliest = left.values().filter(it => it.parts > 0).map(it => it.since).min() else return Map()
  var out = Map<Int, Out>()
  for (_, failure) in db.checks.all_with_key(it => it.listing, id).keys() {
    if failure <= earliest { continue }
    is_signed_off = db.sign_offs.has((id, failure))
    for number in still_out(failure, passes.to_fetch_back(db, id, failure), left) {
      out[number] = match out.get(number) {
        some(so_far) => Out { ..so_far, is_signed_off: so_far.is_signed_off and is_signed_off }
        none => Out { parts: left[number].parts, first_list: failure, is_signed_off }
      }
    }
  }

  out
}
