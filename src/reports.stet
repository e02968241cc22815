// What came of one failure.
import calls
import server/backend { User }
import ./access
import ./account { signed_note, SignedNote }
import ./already_held
import ./already_held { AlreadyHeld, is_held_since_before }
import ./bookings
import ./bookings { Arrival }
import ./fetching
import ./findings
import ./findings { Failure, Finding, has_whole_list }
import ./invariants { is_valid }
import ./passes { is_last_good, listed_after_its_check }
import ./records { Counts, Stay, Tray }
import ./stages { Stage, stage_now, stage_of }
import ./state { State }
import ./stays

// What came of a tray over this failure, whatever has happened to it over a later one. `counts` are
// there once it has been sorted. If it was listed, `left` is how many parts had left in it, and
// `arrival` is there to be booked in while it's out.
pub data Line {
  key number: Int,
  stage: Stage,
  parts: Int,
  counts: Counts? = none,
  struck_out: SignedNote? = none,
  left: Int? = none,
  arrival: Arrival? = none,
}

// Where the listed parts are.
pub data Tally {
  listed: Int = 0,
  extra: Int = 0,
  out: Int = 0,
  missing: Int = 0,
  to_sort: Int = 0,
  good: Int = 0,
  rejected: Int = 0,
}

// `trays` are those that the failure held, even if they've been struck out since, and `listed`
// those that it listed. Each has the oldest first.
pub data Report {
  machine: Text,
  failure: Failure,
  last_good: Finding?,
  fix: SignedNote?,
  already_held: AlreadyHeld,
  trays: List<Line>,
  listed: List<Line>,
  tally: Tally,
}

export query of_failure(_: User, db: State, machine_id: Text, number: Int) -> Report {
  claim if is_valid(db) {
    succeeds == (db.checks.row((machine_id, number))?.verdict == :failed)
  }

  claim if succeeds and is_valid(db) {
    result.failure.number == number
      and has_whole_list(db, machine_id, result.failure)
      and db.checks.row((machine_id, number)) is some(saved)
      and is_last_good(db, machine_id, number, saved.tray, result.last_good?.tray)
  }

  claim if succeeds {
    every tray: Int {
      result.trays.any(line => line.number == tray) == db.was_held_by((machine_id, number), tray)
    }
  }

  // It leaves out no tray that has been waiting since then to be sorted for its fault.
  claim if succeeds {
    every tray: Int {
      if is_held_since_before(db, machine_id, number, tray) { result.already_held.trays.has(tray) }
    }
  }

  claim if succeeds {
    result.listed.map(line => line.number) == result.failure.fetch_back
      and result.tally.listed == result.listed.sum(line => line.left else 0)
      and adds_up(result.tally)
  }

  machine = access.machine(db, machine_id)
  check = access.check(db, machine_id, number)
  if check.verdict is :passed {
    fail calls.not_found("That check passed, so it has no report.")
  }

  // If the machine failed again before it was fixed, the fix is saved under the later failure.
  fixes = db.fixes.all().under(machine_id).from((machine_id, number)).limit(1).values()
  failure = findings.failure(db, machine_id, number)
  proof {
    if is_valid(db) { listed_after_its_check(db, machine_id) }
  }

  (listed, tally) = listed_lines(db, machine_id, failure)
  Report {
    machine: machine.setup.name,
    failure,
    last_good: findings.last_good_before(db, machine_id, number, check.tray),
    fix: fixes.first().map(fix => signed_note(db, fix)),
    already_held: already_held.at(db, machine_id, number, check.made.at),
    trays: db.trays_held_by((machine_id, number)).map(it => held_line(db, machine_id, it)),
    listed,
    tally,
  }
}

fn held_line(db: State, id: Text, number: Int) -> Line {
  first = access.tray(db, id, number).stay(0)
  struck_out = if first.status is :struck_out(remark) {
    some(signed_note(db, remark))
  } else {
    none
  }

  Line { ..line_for(number, first), struck_out }
}

fn line_for(number: Int, stay: Stay) -> Line {
  counts = if stay.status is :sorted(sorting) { some(sorting.counts) } else { none }
  Line { number, stage: stage_of(stay.status), parts: stay.parts, counts }
}

fn listed_lines(db: State, id: Text, failure: Failure) -> (List<Line>, Tally) {
  claim if every number in failure.fetch_back { db.trays.row((id, number)) is not none } {
    succeeds
  }

  claim if succeeds {
    result.0.map(line => line.number) == failure.fetch_back
      and result.1.listed == result.0.sum(line => line.left else 0)
      and adds_up(result.1)
  }

  out = fetching.out_trays(db, id, failure.out)
  var lines = List<Line>(), tally = Tally {}
  for done, number in failure.fetch_back {
    invariant lines.map(line => line.number) == failure.fetch_back[..done]
    invariant tally.listed == lines.sum(line => line.left else 0) and adds_up(tally)

    tray = access.tray(db, id, number)
    met = stays.met_by(failure.number, tray)
    left = met.stay.parts_released()
    tally.add(left, met.next)
    line = if met.next is some(stay) {
      line_for(number, stay)
    } else {
      found = out.get(number)
      arrival = found.map(it => bookings.arrival(number, it))
      Line { number, stage: stage_now(tray.status, found), parts: left, arrival }
    }

    lines.push(Line { ..line, left })
  }

  (lines, tally)
}

// `back` is the stay that began when those parts were booked in.
fn Tally.add(edit self, left: Int, back: Stay?) {
  @listed += left
  stay = back else {
    @out += left
    return
  }

  if stay.parts > left { @extra += stay.parts - left } else { @missing += left - stay.parts }
  if stay.status is :sorted(sorting) {
    @good += sorting.counts.good
    @rejected += sorting.counts.rejected
  } else {
    @to_sort += stay.parts
  }
}

// Every listed part is accounted for.
spec fn adds_up(it: Tally) -> Bool {
  it.listed + it.extra == it.out + it.missing + it.to_sort + it.good + it.rejected
}
