// Putting right a tray that was logged wrongly. Each correction is signed, and stays on its tray.
import calls { Seen }
import server/backend { Tx }
import ./access
import ./records { Contents, most_recounts_while_waiting, Reason, Recount, Remark, Tray }
import ./stages { Stage, stage_of }
import ./state { stamp, State }

// A tray as someone saw it when they chose to correct it.
pub data Subject { machine_id: Text, number: Int, parts: Int, stage: Stage }

pub fn subject(machine_id: Str, number: Int, tray: Tray) -> Subject {
  Subject { machine_id, number, parts: tray.parts, stage: stage_of(tray.status) }
}

export mutation recount(
  edit db: State,
  edit tx: Tx,
  seen: Seen<Subject>,
  parts: Contents,
  note: Reason,
) {
  Subject { machine_id, number, .. } = seen.value
  var tray = access.tray_to_correct(db, tx, machine_id, number, :recount)
  seen.check_unchanged(subject(machine_id, number, tray))
  if parts == tray.parts {
    fail calls.invalid("That's the number that it has now.", field: "parts")
  }

  if tray.status is :waiting and tray.recounts.size >= most_recounts_while_waiting {
    fail calls.invalid("That tray has been corrected too often. Strike it out, and log it again.")
  }

  tray.recounts.push(Recount {
    was: tray.parts,
    became: parts,
    remark: Remark { note, made: stamp(tx) },
    while_held: tray.status.is_held(),
  })

  tray.parts = parts
  db.trays.put((machine_id, number), tray)
}

// For a tray that doesn't exist, as when it was logged twice or on the wrong machine.
export mutation strike_out(edit db: State, edit tx: Tx, seen: Seen<Subject>, note: Reason) {
  Subject { machine_id, number, .. } = seen.value
  tray = access.tray_to_correct(db, tx, machine_id, number, :strike_out)
  seen.check_unchanged(subject(machine_id, number, tray))
  db.trays.put((machine_id, number), Tray {
    ..tray,
    status: :struck_out(Remark { note, made: stamp(tx) }),
    struck_from: tray.status.check_number(),
  })
}
