// All that has happened to one tray.
import server/backend { User }
import ./access
import ./access { Correction }
import ./account { signature, Signature }
import ./bookings
import ./bookings { Arrival, Booked }
import ./corrections { Subject }
import ./fetching
import ./floor { Failure, Finding, Stage }
import ./invariants { is_valid, stays_name_checks }
import ./overlooked
import ./overlooked { is_asked_for, is_true_to_checks, Overlooked }
import ./passes
import ./passes { is_listed, listed_after_its_check }
import ./records { Booking, Check, CheckKey, Counts, Recount, Remark, Status, Stay, Tray, TrayKey }
import ./state { State }

pub type Happening =
  | logged(parts: Int)
  | recounted(was: Int, became: Int, note: Text)
  | passed(Finding)
  | held(Finding)
  | failed_again(Finding)  // This tray was measured after a check had released it or held it.
  | booked_in(parts: Int, cause: Finding)
  | cancelled(note: Text)
  | signed_off(note: Text)
  | claimed
  | sorted(Counts)
  | struck_out(note: Text)

pub data Event { what: Happening, made: Signature }

// `listed_by` has each failure that lists the tray to be fetched back, oldest first. `corrections`
// are those that the user may make, and `arrival` is there to be booked in if the tray is out.
// `booked` is there if the user may cancel its booking, and `if_cancelled` has the faults that it
// would then be `overlooked` for. `to_sign_off` is there if the user may sign that warning off.
pub data Story {
  subject: Subject,
  stage: Stage,
  machine: Text,
  part: Text,
  events: List<Event>,
  listed_by: List<Failure>,
  overlooked: Overlooked?,
  corrections: List<Correction>,
  arrival: Arrival?,
  booked: Booked?,
  if_cancelled: List<Text>,
  to_sign_off: Booked?,
}

export query of_tray(user: User, db: State, machine_id: Text, number: Int) -> Story {
  claim if is_valid(db) { succeeds == (db.trays.row((machine_id, number)) is not none) }
  claim if succeeds and is_valid(db) {
    has_every_warning(db, (machine_id, number), result.listed_by)
  }

  claim if succeeds {
    match result.overlooked {
      some(it) => it.number == number and is_true_to_checks(db, machine_id, it)
      none => not is_asked_for(db, machine_id, number)
    }
  }

  machine = access.machine(db, machine_id)
  tray = access.tray(db, machine_id, number)
  out = fetching.among(db, machine_id, [number]).get(number)
  booked = Booked { machine_id, number, times_booked: tray.times_booked() }
  warning = overlooked.warning(db, (machine_id, number), tray)
  Story {
    subject: corrections.subject(machine_id, number, tray),
    stage: floor.stage_now(tray.status, out),
    machine: machine.setup.name,
    part: tray.part,
    events: events_of(db, (machine_id, number), tray),
    listed_by: failures_listing(db, (machine_id, number), tray),
    overlooked: warning,
    corrections: access.corrections(user, tray, db.was_measured((machine_id, number))),
    arrival: out.map(it => bookings.arrival(number, it)),
    booked: if access.may_cancel_booking(user, tray) { booked } else { none },
    if_cancelled: overlooked.if_cancelled(db, machine_id, tray),
    to_sign_off: if access.may_sign_off_tray(user, warning is not none) { booked } else { none },
  }
}

// Only a failure that's later than the check which released or held the tray can have listed it.
fn failures_listing(db: State, key: TrayKey, tray: Tray) -> List<Failure> {
  claim succeeds
  claim if succeeds and is_valid(db) and db.trays.row(key) == tray {
    has_every_warning(db, key, result)
  }

  (machine_id, number) = key
  deciding = tray.first_status().check_number() else return []
  proof {
    if is_valid(db) { listed_after_its_check(db, machine_id) }
  }

  listing = db.lists_after(machine_id, deciding)
    .filter(failure => passes.to_fetch_back(db, machine_id, failure).has(number))
  prove if is_valid(db) and db.trays.row(key) == tray {
    every failure: Int {
      listing.has(failure) == is_listed(db, machine_id, failure, number)
    }
  }

  floor.failures(db, machine_id, listing)
}

// The rows say which stay each thing belongs to, so only the order within one goes by the clock.
fn events_of(db: State, key: TrayKey, tray: Tray) -> List<Event> {
  claim if is_valid(db) and db.trays.row(key) == tray { succeeds }

  first_check = tray.first_status().check_number()
  failures =
    db.checks.all_with_key(it => it.measured, key).to_list().filter(row => row.0.1 != first_check)

  proof {
    if is_valid(db) { stays_name_checks(db, key) }
  }

  chapters = chapters_of(tray)
  var events = List<Event>()
  for i, chapter in chapters {
    events.append(events_in(db, key.0, tray, chapter, chapters.get(i + 1)?.began, failures))
  }

  events
}

// A stay, with the booking that began it unless it's the first. If a cancellation ended it, the
// tray may have been signed off after that.
data Chapter { began: Booking?, stay: Stay, cancelled: Remark? = none, signed_off: Remark? = none }

// Each of the tray's stays, oldest first, whether or not its booking stands.
fn chapters_of(tray: Tray) -> List<Chapter> {
  claim every chapter in result { is_stay_of(tray, chapter.stay) }

  var chapters = List<Chapter>()
  for kept in 0..=tray.bookings.size {
    invariant every chapter in chapters { is_stay_of(tray, chapter.stay) }

    chapters.push(Chapter { began: tray.bookings.get(kept - 1), stay: tray.stay(kept) })
    for i, it in tray.cancellations {
      invariant every chapter in chapters { is_stay_of(tray, chapter.stay) }

      if it.bookings_kept == kept {
        signed_off =
          tray.sign_offs.first_where(signed => signed.cancellations_before == i + 1)?.remark
        chapters.push(Chapter {
          began: it.booking,
          stay: it.stay,
          cancelled: it.remark,
          signed_off,
        })
      }
    }
  }

  chapters
}

// What happened from the tray's logging, or from one of its bookings, until its next booking.
fn events_in(
  db: State,
  id: Text,
  tray: Tray,
  chapter: Chapter,
  ended: Booking?,
  failures: [(CheckKey, Check)],
) -> List<Event> {
  claim if chapter.stay.status.check_number() is not some(number)
      or db.checks.row((id, number)) is not none {
    succeeds
  }

  Chapter { began, stay, cancelled, signed_off } = chapter
  last_recount = ended?.recounts_before else tray.recounts.size
  recounts = tray.recounts[(began?.recounts_before else 0)..last_recount]
  parts: Int = recounts.first()?.was else stay.parts
  cause = deciding_check(db, id, stay.status)

  var opening = Event { what: :logged(parts), made: signature(db, tray.logged) }
  var during = recounts.map(recount => correcting(db, recount))
  if cause is some(check) {
    if began is some(booking) {
      opening = Event { what: :booked_in(parts, check), made: signature(db, booking.made) }
    } else {
      what: Happening = if stay.status is :passed(_) { :passed(check) } else { :held(check) }
      during.push(Event { what, made: check.made })
    }
  }

  found = failures.filter(row => {
    (began?.checks_before else 0) < row.0.1 <= (ended?.checks_before else row.0.1)
  })

  // A tray that's logged on a stopped machine is held by a failure that's older than it is.
  during.append(failing(db, found, false) + closing(db, stay.status))
  during.sort_by(event => max(event.made.at, opening.made.at))
  if cancelled is some(remark) {
    during.push(Event { what: :cancelled(remark.note), made: signature(db, remark.made) })
  }

  var afterward = failing(db, found, true)
  if signed_off is some(remark) {
    afterward.push(Event { what: :signed_off(remark.note), made: signature(db, remark.made) })
    afterward.sort_by(event => event.made.at)
  }

  [opening] + during + afterward
}

fn correcting(db: State, recount: Recount) -> Event {
  what = Happening.recounted(recount.was, recount.became, recount.remark.note)
  Event { what, made: signature(db, recount.remark.made) }
}

fn deciding_check(db: State, id: Str, status: Status) -> Finding? {
  number = try status.check_number()
  floor.finding(db, number, access.check(db, id, number))
}

// Those of these failures that came after a release, or else those that came before one.
fn failing(db: State, failures: [(CheckKey, Check)], was_released: Bool) -> List<Event> {
  failures.filter(row => row.1.was_released == was_released).map((((_, number), check)) => {
    found = floor.finding(db, number, check)
    Event { what: :failed_again(found), made: found.made }
  })
}

fn closing(db: State, status: Status) -> List<Event> {
  match status {
    :claimed(sorting) => [Event { what: :claimed, made: signature(db, sorting.sorter) }]
    :sorted(sorting) => [
      Event { what: :sorted(sorting.counts), made: signature(db, sorting.sorter) },
    ]
    :struck_out(remark) => [
      Event { what: :struck_out(remark.note), made: signature(db, remark.made) },
    ]
    :waiting | :passed(_) | :held(_) => []
  }
}

spec fn is_stay_of(tray: Tray, stay: Stay) -> Bool {
  stay.status == tray.status
    or tray.bookings.any(it => it.ended.status == stay.status)
    or tray.cancellations.any(it => it.stay.status == stay.status)
}

// The warnings are those of the failures that list the tray, and each has its whole list.
spec fn has_every_warning(db: State, key: TrayKey, shown: [Failure]) -> Bool {
  (every number: Int {
    shown.any(failure => failure.number == number) == is_listed(db, key.0, number, key.1)
  }) and every failure in shown { floor.has_whole_list(db, key.0, failure) }
}
