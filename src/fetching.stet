// Which listed trays are out. That's worked out from the lists, so it needs no row of its own, and
// holds for the lists that an earlier build saved.
import ./passes
import ./records { Tray }
import ./state { State }

// `parts` are those that left. `first_list` is the earliest failure that has it out, and
// `is_signed_off` says that all such lists are.
pub data Out { parts: Int, first_list: Int, is_signed_off: Bool }

// The trays of a failure's list that it still has out, in order.
pub fn still_out(db: State, id: Text, failure: Int, listed: [Int]) -> List<Int> {
  listed.filter(number => {
    db.trays.get((id, number)) is some(tray)
      and tray.parts_released() > 0
      and not tray.came_back_after(failure)
  })
}

// Those of these trays that are out, by number.
pub fn among(db: State, id: Text, numbers: [Int]) -> Map<Int, Out> {
  var released = Map<Int, Tray>(), earliest = Int.max_value()
  for number in numbers {
    tray = db.trays.get((id, number)) else continue
    if tray.parts_released() > 0 and tray.first_status().check_number() is some(deciding) {
      earliest = min(earliest, deciding)
      released[number] = tray
    }
  }

  // Only a failure that's later than the check which released or held a tray can have listed it.
  var out = Map<Int, Out>()
  for (_, failure) in db.checks.all_with_key(it => it.listing, id).keys() {
    if failure <= earliest { continue }
    is_signed_off = db.sign_offs.has((id, failure))
    for number in passes.to_fetch_back(db, id, failure) {
      tray = released.get(number) else continue
      if tray.came_back_after(failure) { continue }
      parts = tray.parts_released()
      edit found = out.get_or_insert(number, Out { parts, first_list: failure, is_signed_off })
      if not is_signed_off { found.is_signed_off = false }
    }
  }

  out
}
