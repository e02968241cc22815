// The sorting that's still to be done.
import server/backend { User }
import ./access
import ./account
import ./faults
import ./faults { tells_of_every_fault }
import ./findings
import ./findings { Finding }
import ./invariants { is_valid, stays_name_checks }
import ./new_faults
import ./records { Tray, TrayKey }
import ./sorting { Claim, Entry, entry_of }
import ./state { State }

// A held tray. `entry` has the counts that its sorter has saved so far, and `has_new_fault` says
// that they have to count its good parts again.
pub data Job {
  key number: Int,
  part: Text,
  parts: Int,
  is_fetched_back: Bool,
  claim: Claim? = none,
  entry: Entry = Entry {},
  has_new_fault: Bool = false,
  is_mine: Bool = false,
}

// The trays that one failure is still holding. `look_for` has each fault that they may have.
pub data Hold {
  machine_id: Text,
  machine: Text,
  failure: Finding,
  look_for: List<Text>,
  jobs: List<Job>,
}

// The oldest failure comes first.
export query open(user: User, db: State) -> List<Hold> {
  claim if is_valid(db) { succeeds }
  claim if succeeds and is_valid(db) {
    every hold in result { is_true_to_rows(db, hold) }
  }

  claim if succeeds and is_valid(db) {
    every key: TrayKey {
      holder(db.trays.row(key)) is not some(failure)
        or any hold in result { hold.machine_id == key.0 and hold.failure.number == failure }
    }
  }

  var holds = List<Hold>()
  machines = access.machines(db)
  for done, (machine_id, machine) in machines {
    invariant if is_valid(db) {
      every hold in holds { is_true_to_rows(db, hold) }
    }

    invariant every i in 0..done { has_every_hold(db, machines[i].0, holds) }

    by_failure = jobs_by_failure(user, db, machine_id)
    for number, jobs in by_failure {
      invariant if is_valid(db) {
        every hold in holds { is_true_to_rows(db, hold) }
      }

      invariant every i in 0..done { has_every_hold(db, machines[i].0, holds) }
      invariant every other, _ in by_failure {
        _rest.has(other)
          or holds.any(hold => hold.machine_id == machine_id and hold.failure.number == other)
      }

      failure = findings.finding(db, number, access.check(db, machine_id, number))
      look_for = faults.to_look_for(db, machine_id, number)
      holds.push(Hold { machine_id, machine: machine.setup.name, failure, look_for, jobs })
    }
  }

  prove every id: Text { db.machines.row(id) is none or has_every_hold(db, id, holds) }
  prove if is_valid(db) {
    every key: TrayKey {
      db.trays.row(key) is none or db.machines.row(key.0) is not none
    }
  }

  prove if is_valid(db) {
    every key: TrayKey {
      holder(db.trays.row(key)) is not some(failure)
        or any hold in holds { hold.machine_id == key.0 and hold.failure.number == failure }
    }
  }

  holds.sorted_by(hold => hold.failure.made.at)
}

fn jobs_by_failure(user: User, db: State, machine_id: Str) -> Map<Int, List<Job>> {
  claim every failure, jobs in result { has_just_its_trays(db, machine_id, failure, jobs) }
  claim if is_valid(db) {
    every failure, _ in result { db.checks.row((machine_id, failure)) is not none }
  }

  claim every number: Int {
    holder(db.trays.row((machine_id, number))) is not some(failure) or result.has(failure)
  }

  var jobs = Map<Int, List<Job>>()
  held = db.trays.all_with_key(it => it.held, machine_id).to_list()
  prove every number: Int {
    held.map(row => row.0).has((machine_id, number))
      == (holder(db.trays.row((machine_id, number))) is not none)
  }

  prove every row in held {
    row.0.0 == machine_id and db.trays.row(row.0) == row.1 and holder(row.1) is not none
  }

  for done, (key, tray) in held {
    invariant every i in 0..done {
      holder(held[i].1) is some(cause)
        and jobs.get(cause) is some(listed)
        and listed.any(it => it.number == held[i].0.1)
    }

    invariant if is_valid(db) {
      every cause, _ in jobs { db.checks.row((machine_id, cause)) is not none }
    }

    invariant every cause, listed in jobs {
      every it in listed {
        holder(db.trays.row((machine_id, it.number))) == cause
          and is_true_to_tray(db, machine_id, it)
      }
    }

    failure = tray.status.check_number() else panic("a held tray has a failure")
    proof {
      if is_valid(db) { stays_name_checks(db, key) }
    }

    jobs.get_or_insert(failure, []).push(job(user, db, key, tray))
  }

  jobs
}

fn job(user: User, db: State, key: TrayKey, tray: Tray) -> Job {
  unclaimed = Job {
    number: key.1,
    part: tray.part,
    parts: tray.parts,
    is_fetched_back: not tray.bookings.is_empty(),
  }

  :claimed(sorting) = tray.status else return unclaimed
  Job {
    ..unclaimed,
    claim: Claim {
      machine_id: key.0,
      number: key.1,
      sorter: account.signature(db, sorting.sorter),
    },
    entry: entry_of(new_faults.counts_so_far(db, key, sorting)),
    has_new_fault: db.new_faults.has(key),
    is_mine: sorting.sorter.by == user.id,
  }
}

// ## What's proved

spec fn is_true_to_rows(db: State, hold: Hold) -> Bool {
  has_just_its_trays(db, hold.machine_id, hold.failure.number, hold.jobs)
    and tells_of_every_fault(db, hold.machine_id, hold.failure.number, hold.look_for)
}

spec fn has_every_hold(db: State, id: Text, holds: [Hold]) -> Bool {
  every number: Int {
    holder(db.trays.row((id, number))) is not some(failure)
      or holds.any(hold => hold.machine_id == id and hold.failure.number == failure)
  }
}

// The hold's jobs are the trays that its failure is holding, each with its contents and counts.
spec fn has_just_its_trays(db: State, id: Text, failure: Int, jobs: [Job]) -> Bool {
  (every number: Int {
    jobs.any(job => job.number == number) == (holder(db.trays.row((id, number))) == failure)
  }) and every job in jobs { is_true_to_tray(db, id, job) }
}

// A claimed tray that a new fault has marked has no good count, and keeps its rejects.
spec fn is_true_to_tray(db: State, id: Text, job: Job) -> Bool {
  tray = db.trays.row((id, job.number)) else return false
  tray.parts == job.parts
    and if tray.status is :claimed(sorting) {
      job.has_new_fault == (db.new_faults.row((id, job.number)) is not none)
        and (job.entry.good else 0) == (if job.has_new_fault { 0 } else { sorting.counts.good })
        and (job.entry.rejected else 0) == sorting.counts.rejected
    }
}

spec fn holder(tray: Tray?) -> Int? {
  match tray?.status {
    some(:held(failure)) => failure
    some(:claimed(sorting)) => sorting.failure
    else => none
  }
}
