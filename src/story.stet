// All that has happened to one tray.
import json { Json }
import server/backend { User }
import ./access
import ./access { Correction }
import ./account { signature, Signature }
import ./bookings
import ./bookings { Arrival, Booked }
import ./corrections { Subject }
import ./fetching
import ./findings
import ./findings { Failure, Finding, has_whole_list }
import ./invariants { is_valid, stays_name_checks }
import ./own_warnings
import ./own_warnings { has_own_warning, is_true_to_checks, OwnWarning }
import ./passes
import ./passes { is_listed, listed_after_its_check }
import ./records { Check, CheckKey, Counts, Recount, Status, Tray, TrayKey }
import ./stages { Stage, stage_now }
import ./state { State }
import ./stays
import ./stays { Chapter }

pub type Happening =
  | logged(parts: Int)
  | recounted(was: Int, became: Int, note: Text)
  | passed(Finding)
  | held(Finding)
  // This tray was measured after a check had released it or held it.
  | failed_again(Finding)
  | booked_in(parts: Int, cause: Finding)
  | cancelled(note: Text)
  | signed_off(note: Text)
  | claimed
  | sorted(Counts)
  | struck_out(note: Text)

pub data Event { what: Happening, made: Signature }

// `listed_by` has each failure that lists the tray to be fetched back, oldest first. `corrections`
// are those that the user may make, and `arrival` is there to be booked in if the tray is out.
// `to_cancel` is there if the user may cancel its booking, and `if_cancelled` has the faults that
// its own warning would then name. `to_sign_off` is there if the user may sign that warning off.
pub data Story {
  subject: Subject,
  stage: Stage,
  machine: Text,
  part: Text,
  events: List<Event>,
  listed_by: List<Failure>,
  own_warning: OwnWarning?,
  corrections: List<Correction>,
  arrival: Arrival?,
  to_cancel: Booked?,
  if_cancelled: List<Text>,
  to_sign_off: Booked?,
}

// A page that was opened before an upgrade still reads these names.
pub Story is Json {
  own_warning as "overlooked"
  to_cancel as "booked"
}

export query of_tray(user: User, db: State, machine_id: Text, number: Int) -> Story {
  claim if is_valid(db) { succeeds == (db.trays.row((machine_id, number)) is not none) }
  claim if succeeds and is_valid(db) {
    has_every_warning(db, (machine_id, number), result.listed_by)
  }

  claim if succeeds {
    match result.own_warning {
      some(it) => it.number == number and is_true_to_checks(db, machine_id, it)
      none => not has_own_warning(db, machine_id, number)
    }
  }

  machine = access.machine(db, machine_id)
  tray = access.tray(db, machine_id, number)
  out = fetching.out_trays(db, machine_id, [number]).get(number)
  booked = Booked { machine_id, number, times_booked: tray.times_booked() }
  warning = own_warnings.of_tray(db, (machine_id, number), tray)
  Story {
    subject: corrections.subject(machine_id, number, tray),
    stage: stage_now(tray.status, out),
    machine: machine.setup.name,
    part: tray.part,
    events: events_of(db, (machine_id, number), tray),
    listed_by: failures_listing(db, (machine_id, number), tray),
    own_warning: warning,
    corrections: access.corrections(user, tray, db.was_measured((machine_id, number))),
    arrival: out.map(it => bookings.arrival(number, it)),
    to_cancel: if access.may_cancel_booking(user, tray) { booked } else { none },
    if_cancelled: own_warnings.if_cancelled(db, machine_id, tray),
    to_sign_off: if access.may_sign_off_tray(user, warning is not none) { booked } else { none },
  }
}

// Only a failure that's later than the check which released or held the tray can have listed it.
fn failures_listing(db: State, key: TrayKey, tray: Tray) -> List<Failure> {
  claim succeeds
  claim if succeeds and is_valid(db) and db.trays.row(key) == tray {
    has_every_warning(db, key, result)
  }

  (machine_id, number) = key
  first_check = tray.first_status().check_number() else return []
  proof {
    if is_valid(db) { listed_after_its_check(db, machine_id) }
  }

  listing = db.lists_after(machine_id, first_check)
    .filter(failure => passes.to_fetch_back(db, machine_id, failure).has(number))
  prove if is_valid(db) and db.trays.row(key) == tray {
    every failure: Int {
      listing.has(failure) == is_listed(db, machine_id, failure, number)
    }
  }

  findings.failures(db, machine_id, listing)
}

// The rows say which stay each thing belongs to, so only the order within one goes by the clock.
fn events_of(db: State, key: TrayKey, tray: Tray) -> List<Event> {
  claim if is_valid(db) and db.trays.row(key) == tray { succeeds }

  first_check = tray.first_status().check_number()
  failures =
    db.checks.all_with_key(it => it.measured, key).to_list().filter(row => row.0.1 != first_check)

  proof {
    if is_valid(db) { stays_name_checks(db, key) }
  }

  var events = List<Event>()
  for chapter in stays.chapters_of(tray) {
    found = failures.filter(row => chapter.has_check(row.0.1))
    events.append(
      in_the_shop(db, key.0, tray, chapter, found.filter(row => not row.1.was_released))
    )
    events.append(after_leaving(db, chapter, found.filter(row => row.1.was_released)))
  }

  events
}

// From the tray's logging or booking, until its release or the booking's cancellation.
fn in_the_shop(
  db: State,
  id: Text,
  tray: Tray,
  chapter: Chapter,
  failures: [(CheckKey, Check)],
) -> List<Event> {
  claim if chapter.stay.status.check_number() is not some(number)
      or db.checks.row((id, number)) is not none {
    succeeds
  }

  cause = deciding_check(db, id, chapter.stay.status)
  opened = opening(db, tray, chapter, cause)
  var during = stays.recounts_in(chapter, tray).map(recount => correcting(db, recount))
  during.append(deciding(chapter, cause))
  during.append(failing(db, failures))
  during.append(closing(db, chapter.stay.status))

  // A tray that's logged on a stopped machine is held by a failure that's older than it is.
  during.sort_by(event => max(event.made.at, opened.made.at))
  [opened] + during + cancelling(db, chapter)
}

// The failures that came too late to hold it, with any sign-off in its place among them.
fn after_leaving(db: State, chapter: Chapter, failures: [(CheckKey, Check)]) -> List<Event> {
  var events = failing(db, failures)
  remark = chapter.signed_off else return events
  events.push(Event { what: :signed_off(remark.note), made: signature(db, remark.made) })
  events.sort_by(event => event.made.at)
  events
}

// It has the tray's contents as they were before any correction.
fn opening(db: State, tray: Tray, chapter: Chapter, cause: Finding?) -> Event {
  parts: Int = stays.recounts_in(chapter, tray).first()?.was else chapter.stay.parts
  if chapter.began is some(booking) and cause is some(check) {
    Event { what: :booked_in(parts, check), made: signature(db, booking.made) }
  } else {
    Event { what: :logged(parts), made: signature(db, tray.logged) }
  }
}

// The check that released the tray or held it. A booking's own event already names that.
fn deciding(chapter: Chapter, cause: Finding?) -> List<Event> {
  if chapter.began is not none { return [] }
  check = cause else return []
  what: Happening = if chapter.stay.status is :passed(_) { :passed(check) } else { :held(check) }
  [Event { what, made: check.made }]
}

fn cancelling(db: State, chapter: Chapter) -> List<Event> {
  remark = chapter.cancelled else return []
  [Event { what: :cancelled(remark.note), made: signature(db, remark.made) }]
}

fn correcting(db: State, recount: Recount) -> Event {
  what = Happening.recounted(recount.was, recount.became, recount.remark.note)
  Event { what, made: signature(db, recount.remark.made) }
}

fn deciding_check(db: State, id: Str, status: Status) -> Finding? {
  number = try status.check_number()
  findings.finding(db, number, access.check(db, id, number))
}

fn failing(db: State, failures: [(CheckKey, Check)]) -> List<Event> {
  failures.map((((_, number), check)) => {
    found = findings.finding(db, number, check)
    Event { what: :failed_again(found), made: found.made }
  })
}

fn closing(db: State, status: Status) -> List<Event> {
  match status {
    :claimed(sorting) => [Event { what: :claimed, made: signature(db, sorting.sorter) }]
    :sorted(sorting) => [
      Event { what: :sorted(sorting.counts), made: signature(db, sorting.sorter) },
    ]
    :struck_out(remark) => [
      Event { what: :struck_out(remark.note), made: signature(db, remark.made) },
    ]
    :waiting | :passed(_) | :held(_) => []
  }
}

// The warnings are those of the failures that list the tray, and each has its whole list.
spec fn has_every_warning(db: State, key: TrayKey, shown: [Failure]) -> Bool {
  (every number: Int {
    shown.any(failure => failure.number == number) == is_listed(db, key.0, number, key.1)
  }) and every failure in shown { has_whole_list(db, key.0, failure) }
}
