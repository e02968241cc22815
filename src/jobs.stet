// The sorting that's still to be done.
import server/backend { User }
import ./access
import ./account
import ./floor { Finding }
import ./records { Tray, TrayKey }
import ./sorting { Claim, Entry, entry_of }
import ./state { State }

// A held tray. `entry` has the counts that its sorter has saved so far.
pub data Job {
  key number: Int,
  part: Text,
  parts: Int,
  claim: Claim? = none,
  entry: Entry = Entry {},
  is_mine: Bool = false,
}

// The trays that one failure is still holding. `look_for` is what it found, and then what the
// machine's later failures found, since those hold the same trays too.
pub data Hold {
  machine_id: Text,
  machine: Text,
  failure: Finding,
  look_for: List<Text>,
  jobs: List<Job>,
}

// The oldest failure comes first.
export query open(user: User, db: State) -> List<Hold> {
  var holds = List<Hold>()
  for (machine_id, machine) in access.machines(db) {
    for number, jobs in jobs_by_failure(user, db, machine_id) {
      failure = floor.finding(db, number, access.check(db, machine_id, number))
      look_for = faults_since(db, machine_id, number)
      holds.push(Hold { machine_id, machine: machine.setup.name, failure, look_for, jobs })
    }
  }

  holds.sorted_by(hold => hold.failure.made.at)
}

fn jobs_by_failure(user: User, db: State, machine_id: Str) -> Map<Int, List<Job>> {
  var jobs = Map<Int, List<Job>>()
  for (key, tray) in db.trays.all_with_key(it => it.held, machine_id).to_list() {
    failure = tray.status.check_number() else panic("a held tray has a failure")
    jobs.get_or_insert(failure, []).push(job(user, db, key, tray))
  }

  jobs
}

fn faults_since(db: State, machine_id: Str, failure: Int) -> List<Text> {
  var faults = List<Text>()
  for number in failure..=db.checks.count_under(machine_id) {
    check = access.check(db, machine_id, number)
    if check.verdict is :failed and not faults.has(check.note) { faults.push(check.note) }
  }

  faults
}

fn job(user: User, db: State, key: TrayKey, tray: Tray) -> Job {
  unclaimed = Job { number: key.1, part: tray.part, parts: tray.parts }
  :claimed(sorting) = tray.status else return unclaimed
  Job {
    ..unclaimed,
    claim: Claim {
      machine_id: key.0,
      number: key.1,
      sorter: account.signature(db, sorting.sorter),
    },
    entry: entry_of(sorting.counts),
    is_mine: sorting.sorter.by == user.id,
  }
}
