// Booking in the trays that have been fetched back, which holds them for sorting.
import calls { Seen }
import server/backend { Tx }
import ./access
import ./fetching
import ./fetching { Out }
import ./records { Booking, Stamp, Tray }
import ./state { stamp, State }

// An out tray, as someone saw it when they chose to book it in. If it has come back and left again
// since then, it has another `first_list`.
pub data Arrival { key number: Int, parts: Int, first_list: Int }

pub fn arrival(number: Int, out: Out) -> Arrival {
  Arrival { number, parts: out.parts, first_list: out.first_list }
}

export mutation book_in(edit db: State, edit tx: Tx, machine_id: Text, seen: Seen<List<Arrival>>) {
  _ = access.machine(db, machine_id)
  if seen.value.is_empty() { fail calls.invalid("Choose the trays that have come back.") }

  out = fetching.among(db, machine_id, seen.value.map(it => it.number))
  for it in seen.value {
    found = out.get(it.number)
      else fail calls.invalid("Tray {it.number} isn't out, so nothing was booked in.")
    if it != arrival(it.number, found) {
      fail calls.invalid(
        "Tray {it.number} has come back and left again since you looked, so nothing was booked in."
      )
    }
  }

  checks_before = db.checks.count_under(machine_id)
  for number, found in out {
    tray = access.tray(db, machine_id, number)
    db.trays.put((machine_id, number), booked(tray, found, stamp(tx), checks_before))
  }
}

// Being held by the earliest failure, its sorter is told of the later ones' faults too.
fn booked(tray: Tray, out: Out, made: Stamp, checks_before: Int) -> Tray {
  booking = Booking {
    ended: tray.latest_stay(),
    made,
    checks_before,
    recounts_before: tray.recounts.size,
  }

  Tray {
    ..tray,
    parts: out.parts,
    status: :held(out.first_list),
    bookings: tray.bookings + [booking],
  }
}
