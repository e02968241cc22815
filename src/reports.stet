// What came of one failure.
import calls
import server/backend { User }
import ./access
import ./account { signature, Signature }
import ./floor { Finding }
import ./history { TrayLine }
import ./records { CheckKey }
import ./state { State }

pub data ShownFix { note: Text, made: Signature }

// `trays` are those that the failure held, oldest first. `escaped` has the numbers of any that it
// came too late to hold.
pub data Report {
  machine: Text,
  failure: Finding,
  last_good: Finding?,
  fix: ShownFix?,
  trays: List<TrayLine>,
  escaped: List<Int>,
}

export query of_failure(_: User, db: State, machine_id: Text, number: Int) -> Report {
  machine = access.machine(db, machine_id)
  check = access.check(db, machine_id, number)
  if check.verdict is :passed {
    fail calls.not_found("That check passed, so it has no report.")
  }

  // If the machine failed again before it was fixed, the fix is saved under the later failure.
  fixes = db.fixes.all().under(machine_id).from((machine_id, number)).limit(1).values()
  last_good = floor.last_good_before(db, machine_id, number, check.tray)
  Report {
    machine: machine.setup.name,
    failure: floor.finding(db, number, check),
    last_good,
    escaped: if check.was_released {
      escaped(db, (machine_id, number), check.tray, last_good)
    } else {
      []
    },
    fix: fixes.first().map(fix => ShownFix { note: fix.note, made: signature(db, fix.made) }),
    trays: db.trays_covered_by((machine_id, number))
      .map(it => history.tray_line(db, machine_id, it)),
  }
}

// The trays since the last good one that passes had released by the time of the failure. If the
// measured tray was released by sorting, the bad part was a sorter's miss, and casts no doubt on
// the others.
fn escaped(db: State, failure: CheckKey, measured: Int, last_good: Finding?) -> List<Int> {
  machine_id = failure.0
  if access.tray(db, machine_id, measured).status is :sorted(_) { return [measured] }

  var numbers = List<Int>()
  for number in (last_good?.number else 0) + 1..failure.1 {
    if access.check(db, machine_id, number).verdict is :passed {
      numbers.append(db.trays_covered_by((machine_id, number)))
    }
  }

  numbers
}
