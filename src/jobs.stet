// The sorting that's still to be done.
import server/backend { User }
import ./access
import ./account
import ./floor { Finding }
import ./records { CheckKey, Tray, TrayKey }
import ./sorting { Claim, Entry, entry_of }
import ./state { State }

// A held tray. `entry` has the counts that its sorter has saved so far.
pub data Job {
  key number: Int,
  part: Text,
  parts: Int,
  claim: Claim? = none,
  entry: Entry = Entry {},
  is_mine: Bool = false,
}

// The trays that one failure is still holding. `look_for` has each fault that they may have.
pub data Hold {
  machine_id: Text,
  machine: Text,
  failure: Finding,
  look_for: List<Text>,
  jobs: List<Job>,
}

// The oldest failure comes first.
export query open(user: User, db: State) -> List<Hold> {
  var holds = List<Hold>()
  for (machine_id, machine) in access.machines(db) {
    for number, jobs in jobs_by_failure(user, db, machine_id) {
      failure = floor.finding(db, number, access.check(db, machine_id, number))
      look_for = faults(db, machine_id, number)
      holds.push(Hold { machine_id, machine: machine.setup.name, failure, look_for, jobs })
    }
  }

  holds.sorted_by(hold => hold.failure.made.at)
}

fn jobs_by_failure(user: User, db: State, machine_id: Str) -> Map<Int, List<Job>> {
  var jobs = Map<Int, List<Job>>()
  for (key, tray) in db.trays.all_with_key(it => it.held, machine_id).to_list() {
    failure = tray.status.check_number() else panic("a held tray has a failure")
    jobs.get_or_insert(failure, []).push(job(user, db, key, tray))
  }

  jobs
}

// What this failure found, with any earlier one that hadn't been fixed by then, and any later one,
// since that holds the same trays too.
fn faults(db: State, machine_id: Str, failure: Int) -> List<Text> {
  var first = failure, notes = List<Text>()
  while is_unfixed_failure(db, (machine_id, first - 1)) { first -= 1 }
  for number in first..=db.checks.count_under(machine_id) {
    check = access.check(db, machine_id, number)
    if check.verdict is :failed and not notes.has(check.note) { notes.push(check.note) }
  }

  notes
}

fn is_unfixed_failure(db: State, key: CheckKey) -> Bool {
  db.checks.get(key)?.verdict == :failed and not db.fixes.has(key)
}

fn job(user: User, db: State, key: TrayKey, tray: Tray) -> Job {
  unclaimed = Job { number: key.1, part: tray.part, parts: tray.parts }
  :claimed(sorting) = tray.status else return unclaimed
  Job {
    ..unclaimed,
    claim: Claim {
      machine_id: key.0,
      number: key.1,
      sorter: account.signature(db, sorting.sorter),
    },
    entry: entry_of(sorting.counts),
    is_mine: sorting.sorter.by == user.id,
  }
}
