// Logging trays as a machine fills them.
import calls { Seen }
import server/backend { Tx }
import ./access
import ./invariants { is_valid, logging_keeps_rows_valid }
import ./records { Contents, Machine, most_waiting_trays, Status, Tray }
import ./state { stamp, State }

// What an operator was shown of the tray that they're about to log. If two of them log the same
// tray at once, the second finds that its number has gone.
pub data NextTray { machine_id: Text, number: Int, part: Text, is_held: Bool }

pub fn next_tray(db: State, machine_id: Str, machine: Machine) -> NextTray {
  NextTray {
    machine_id,
    number: db.trays.count_under(machine_id) + 1,
    part: machine.setup.part,
    is_held: machine.stopped_by is not none,
  }
}

export mutation log(edit db: State, edit tx: Tx, seen: Seen<NextTray>, parts: Contents) {
  claim if succeeds {
    db.trays.row((seen.value.machine_id, seen.value.number))?.parts == parts
  }

  claim if succeeds and is_valid(old db) { is_valid(db) }

  machine_id = seen.value.machine_id
  machine = access.machine(db, machine_id)
  if machine.is_retired {
    fail calls.invalid("{machine.setup.name} has been retired, so it takes no more trays.")
  }

  next = next_tray(db, machine_id, machine)
  seen.check_unchanged(next, message: what_changed(seen.value, next))
  if db.trays.count_by(it => it.waiting, machine_id) >= most_waiting_trays {
    count = most_waiting_trays.with_commas()
    fail calls.invalid("{machine.setup.name} has {count} unchecked trays. Have one checked first.")
  }

  status: Status = if machine.stopped_by is some(failure) { :held(failure) } else { :waiting }
  tray = Tray { part: machine.setup.part, parts, logged: stamp(tx), status }
  db.trays.insert((machine_id, next.number), tray)
  proof {
    if is_valid(old db) {
      logging_keeps_rows_valid(old db, db, (machine_id, next.number))
    }
  }
}

fn what_changed(seen: NextTray, next: NextTray) -> Text {
  if seen.number < next.number {
    "Tray {seen.number} has just been logged. If yours is another, log it as tray {next.number}."
  } else if seen.is_held and not next.is_held {
    "A fix has just been recorded, so this tray won't be held. If it has older parts, tell an inspector."
  } else {
    "This machine has changed since you looked. Make sure of the tray, and then log it again."
  }
}
