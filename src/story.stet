// All that has happened to one tray.
import server/backend { User }
import ./access
import ./access { Correction }
import ./account { signature, Signature }
import ./bookings
import ./bookings { Arrival }
import ./corrections { Subject }
import ./fetching
import ./floor { Failure, Finding }
import ./invariants { is_valid }
import ./passes { is_listed }
import ./records { Counts, Tray, TrayKey }
import ./state { State }

pub type Happening =
  | logged(parts: Int)
  | recounted(was: Int, became: Int, note: Text)
  | passed(Finding)
  | held(Finding)
  | failed_again(Finding)  // This tray was measured after a check had released it or held it.
  | claimed
  | sorted(Counts)
  | struck_out(note: Text)

pub data Event { what: Happening, made: Signature }

// `listed_by` has each failure that lists the tray to be fetched back, oldest first. `corrections`
// are those that the user may make, and `arrival` is there to be booked in if the tray is out.
pub data Story {
  subject: Subject,
  machine: Text,
  part: Text,
  events: List<Event>,
  listed_by: List<Failure>,
  corrections: List<Correction>,
  arrival: Arrival?,
}

export query of_tray(user: User, db: State, machine_id: Text, number: Int) -> Story {
  claim if is_valid(db) { succeeds == (db.trays.row((machine_id, number)) is not none) }
  claim if succeeds and is_valid(db) {
    has_every_warning(db, (machine_id, number), result.listed_by)
  }

  machine = access.machine(db, machine_id)
  tray = access.tray(db, machine_id, number)
  out = fetching.among(db, machine_id, [number]).get(number)
  events = logging(db, tray) + checking(db, (machine_id, number), tray) + closing(db, tray)
  Story {
    subject: corrections.subject(machine_id, number, tray),
    machine: machine.setup.name,
    part: tray.part,
    // A tray that's logged on a stopped machine is held by a failure that's older than it is.
    events: events.sorted_by(event => max(event.made.at, tray.logged.at)),
    listed_by: failures_listing(db, (machine_id, number), tray),
    corrections: access.corrections(user, tray, db.was_measured((machine_id, number))),
    arrival: out.map(it => bookings.arrival(number, it)),
  }
}

// Only a failure that's later than the check which released or held the tray can have listed it.
fn failures_listing(db: State, key: TrayKey, tray: Tray) -> List<Failure> {
  claim succeeds
  claim if succeeds and is_valid(db) and db.trays.row(key) == tray {
    has_every_warning(db, key, result)
  }

  (machine_id, number) = key
  deciding = tray.first_status().check_number() else return []
  with_lists = db.checks.all_with_key(it => it.listing, machine_id).keys()
  prove every check in with_lists { check.0 == machine_id }
  prove every other: Int {
    if db.checks.row((machine_id, other))?.lists_trays() == true {
      with_lists.has((machine_id, other))
    }
  }

  prove if is_valid(db) and db.trays.row(key) == tray {
    every other: Int {
      if is_listed(db, machine_id, other, number) {
        other > deciding and with_lists.has((machine_id, other))
      }
    }
  }

  var listing = List<Failure>()
  for done, (_, check) in with_lists {
    invariant if is_valid(db) {
      every shown in listing {
        is_listed(db, machine_id, shown.number, number)
          and floor.has_whole_list(db, machine_id, shown)
      }
    }

    invariant if is_valid(db) {
      every i in 0..done {
        with_lists[i].1 <= deciding
          or not is_listed(db, machine_id, with_lists[i].1, number)
          or listing.any(shown => shown.number == with_lists[i].1)
      }
    }

    if check <= deciding { continue }
    failure = floor.failure(db, machine_id, check)
    if failure.fetch_back.has(number) { listing.push(failure) }
  }

  listing
}

fn logging(db: State, tray: Tray) -> List<Event> {
  first_count: Int = tray.recounts.first()?.was else tray.parts
  var events: List<Event> = [Event { what: :logged(first_count), made: signature(db, tray.logged) }]
  for recount in tray.recounts {
    what = Happening.recounted(recount.was, recount.became, recount.remark.note)
    events.push(Event { what, made: signature(db, recount.remark.made) })
  }

  events
}

fn checking(db: State, key: TrayKey, tray: Tray) -> List<Event> {
  var events = List<Event>()
  deciding = tray.status.check_number()
  if deciding is some(number) {
    found = floor.finding(db, number, access.check(db, key.0, number))
    events.push(Event {
      what: if tray.status is :passed(_) { :passed(found) } else { :held(found) },
      made: found.made,
    })
  }

  for ((_, number), check) in db.checks.all_with_key(it => it.measured, key).to_list() {
    if number == deciding { continue }
    found = floor.finding(db, number, check)
    events.push(Event { what: :failed_again(found), made: found.made })
  }

  events
}

fn closing(db: State, tray: Tray) -> List<Event> {
  match tray.status {
    :claimed(sorting) => [Event { what: :claimed, made: signature(db, sorting.sorter) }]
    :sorted(sorting) => [
      Event { what: :sorted(sorting.counts), made: signature(db, sorting.sorter) },
    ]
    :struck_out(remark) => [
      Event { what: :struck_out(remark.note), made: signature(db, remark.made) },
    ]
    :waiting | :passed(_) | :held(_) => []
  }
}

// The warnings are those of the failures that list the tray, and each has its whole list.
spec fn has_every_warning(db: State, key: TrayKey, shown: [Failure]) -> Bool {
  (every number: Int {
    shown.any(failure => failure.number == number) == is_listed(db, key.0, number, key.1)
  }) and every failure in shown { floor.has_whole_list(db, key.0, failure) }
}
