// What came of one failure.
import calls
import server/backend { User }
import ./access
import ./account { signed_note, SignedNote }
import ./floor { Failure, Finding }
import ./history { TrayLine }
import ./invariants { is_valid }
import ./passes { is_last_good }
import ./state { State }

// `trays` are those that the failure held, oldest first, even if they've been struck out since.
pub data Report {
  machine: Text,
  failure: Failure,
  last_good: Finding?,
  fix: SignedNote?,
  trays: List<TrayLine>,
}

export query of_failure(_: User, db: State, machine_id: Text, number: Int) -> Report {
  claim if is_valid(db) {
    succeeds == (db.checks.row((machine_id, number))?.verdict == :failed)
  }

  claim if succeeds and is_valid(db) {
    result.failure.number == number
      and floor.has_whole_list(db, machine_id, result.failure)
      and db.checks.row((machine_id, number)) is some(failure)
      and is_last_good(db, machine_id, number, failure.tray, result.last_good?.tray)
  }

  claim if succeeds {
    every tray: Int {
      result.trays.any(line => line.number == tray) == db.was_held_by((machine_id, number), tray)
    }
  }

  machine = access.machine(db, machine_id)
  check = access.check(db, machine_id, number)
  if check.verdict is :passed {
    fail calls.not_found("That check passed, so it has no report.")
  }

  // If the machine failed again before it was fixed, the fix is saved under the later failure.
  fixes = db.fixes.all().under(machine_id).from((machine_id, number)).limit(1).values()
  Report {
    machine: machine.setup.name,
    failure: floor.failure(db, machine_id, number),
    last_good: floor.last_good_before(db, machine_id, number, check.tray),
    fix: fixes.first().map(fix => signed_note(db, fix)),
    trays: db.trays_held_by((machine_id, number)).map(it => history.tray_line(db, machine_id, it)),
  }
}
