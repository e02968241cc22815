// The sorting that's still to be done.
import server/backend { User }
import ./access
import ./account
import ./floor { Finding }
import ./records { Counts, Tray, TrayKey }
import ./sorting { Claim }
import ./state { State }

// A held tray. `counts` are those that its sorter has saved so far.
pub data Job {
  key number: Int,
  part: Text,
  parts: Int,
  claim: Claim? = none,
  counts: Counts = Counts { good: 0, rejected: 0 },
  is_mine: Bool = false,
}

// The trays that one failure is still holding.
pub data Hold { machine_id: Text, machine: Text, failure: Finding, jobs: List<Job> = [] }

// The oldest failure comes first.
export query open(user: User, db: State) -> List<Hold> {
  var holds = Map<(Text, Int), Hold>()
  for (id, machine) in access.machines(db) {
    for (key, tray) in db.trays.all_with_key(it => it.held, id).to_list() {
      number = tray.status.check_number() else panic("a held tray has a failure")
      failure = floor.finding(db, number, access.check(db, id, number))
      edit hold = holds.get_or_insert((id, number), Hold {
        machine_id: id,
        machine: machine.setup.name,
        failure,
      })

      hold.jobs.push(job(user, db, key, tray))
    }
  }

  holds.values().sorted_by(hold => hold.failure.made.at)
}

fn job(user: User, db: State, key: TrayKey, tray: Tray) -> Job {
  unclaimed = Job { number: key.1, part: tray.part, parts: tray.parts }
  :claimed(sorting) = tray.status else return unclaimed
  Job {
    ..unclaimed,
    claim: Claim {
      machine_id: key.0,
      number: key.1,
      sorter: account.signature(db, sorting.sorter),
    },
    counts: sorting.counts,
    is_mine: sorting.sorter.by == user.id,
  }
}
