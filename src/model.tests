// Plays long, muddled shifts on the real server, and compares each answer with a plain model that's
// written from the brief. Many of the steps are mistakes, which both have to refuse.
import calls { Edit, Seen }
import random
import test_tabs { css, BrowserTab }
import extra/data_table { Query }
import server/scenarios { TestClient, kill, start }
import ./account { Signature }
import ./bookings { Booked }
import ./checks
import ./corrections
import ./floor { Condition }
import ./history
import ./jobs { Hold, Job }
import ./machines
import ./main { play }
import ./recalls { Outlook }
import ./records { Counts, Setup }
import ./reports { Tally }
import ./shop { booking, faults_shown, logging, open_shop, releasing, setup_of, Shop, signing_off }
import ./sign_offs
import ./sorting { Claim, Entry, entry_of }
import ./stages { Stage }
import ./story

type Move =
  | log
  | pass
  | reject
  | fix
  | take_tray
  | count_some
  | count_up
  | hand_back
  | recount
  | strike_out
  | change_part
  | retire
  | bring_back
  | sign_off
  | book_in
  | cancel
  | sign_off_tray

// `person` is a position in the crew, and `miscount` is how far a sorter's total is out. `choice`
// picks the fault that's found, the new part, the contents on a recount or the parts counted.
// `check` is the one whose list is to be signed off, and `others` are booked in with the tray.
data Step {
  move: Move,
  person: Int,
  tray: Int,
  miscount: Int = 0,
  choice: Int = 0,
  check: Int = 0,
  others: List<Int> = [],
}

// There are six faults, and each is typed in two ways.
fn Step.fault(self) -> Text {
  if @choice < 6 { "Fault {@choice}" } else { "FAULT {@choice - 6}" }
}

fn is_same_fault(a: Str, b: Str) -> Bool { a.bytes.last() == b.bytes.last() }

fn Step.part(self) -> Text {
  if @choice < 6 { "Pin" } else { "Bush" }
}

fn Step.contents(self) -> Int { 9 + @choice }
fn Step.counts_so_far(self) -> Counts { Counts { good: 3 * @choice, rejected: 1 } }

// Now and then, every part is rejected.
fn Step.final_counts(self, parts: Int) -> Counts {
  rejected = if @choice == 0 { parts } else { min(3, parts) }
  Counts { good: parts - rejected, rejected }
}

const no_counts = Counts { good: 0, rejected: 0 }

// `held_by` is a failure's number, and `faults` is what its sorter has to be told. `correctors`
// are those who have corrected it while it was held. `sorted_for` and `rejects` are from all its
// sortings, and `lists` are the failures that have named it since its last release. `shown_on` are
// those whose reports follow what's happening to it now. `found_while_back` has the faults since
// its latest booking, and `own_warning` those that cancelled bookings have left it to answer for.
// `held_during` are the failures that have found it held, since it was logged or booked in.
data PlainTray {
  stage: Stage,
  part: Text,
  parts: Int,
  logger: Int,
  sorter: Int? = none,
  counts: Counts = no_counts,
  has_new_fault: Bool = false,
  held_by: Int? = none,
  faults: List<Text> = [],
  correctors: List<Int> = [],
  was_passed: Bool = false,
  has_come_back: Bool = false,
  sorted_for: List<Text> = [],
  rejects: Int? = none,
  lists: List<Int> = [],
  shown_on: List<Int> = [],
  found_while_back: List<Text> = [],
  own_warning: List<Text> = [],
  held_during: List<Int> = [],
}

fn PlainTray.is_held(self) -> Bool { @stage is :held | :claimed }

fn PlainTray.parts_that_left(self) -> Int {
  if @stage is :sorted { @counts.good } else { @parts }
}

fn PlainTray.is_out(self) -> Bool { not @lists.is_empty() and @parts_that_left() > 0 }

// What a report shows for a tray. A listed one has the parts that `left`, and no `stage` until it
// has been booked in.
data PlainRow { parts: Int, stage: Stage? = none, counts: Counts? = none, left: Int? = none }

// A tray that a failure found already held, and the reports that count it.
data PlainHeld { to_sort: Int, counted_on: List<Int> }

// What a failure's report says, which is settled when the failure is recorded. `sorted_near` has
// the sorted trays of its part with no good tray in between, whatever they were sorted for.
// `faults` grows, and has what the sorter of a tray that this failure holds has to be told.
data PlainReport {
  number: Int,
  tray: Int,
  last_good: Int?,
  fetch_back: List<Int>,
  sorted_near: List<Int>,
  faults: List<Text>,
}

// `good` has each tray whose own pass still stands, and `unfixed` each fault since the last fix.
// `rows` and `already_held` are by failure and tray. `before_booking` has each tray as its latest
// booking found it.
data PlainMachine {
  part: Text = "Pin",
  is_retired: Bool = false,
  needs_first_check: Bool = true,
  trays: List<PlainTray> = [],
  unfixed: List<Text> = [],
  check_count: Int = 0,
  good: List<Int> = [],
  reports: List<PlainReport> = [],
  signed_off: List<Int> = [],
  rows: Map<(Int, Int), PlainRow> = Map(),
  already_held: Map<(Int, Int), PlainHeld> = Map(),
  before_booking: Map<Int, PlainTray> = Map(),
}

fn PlainMachine.is_stopped(self) -> Bool { not @unfixed.is_empty() }

// The reports whose trays the floor has to ask for.
fn PlainMachine.open_lists(self) -> List<PlainReport> {
  @reports.filter(it => not it.fetch_back.is_empty() and not @signed_off.has(it.number))
}

fn PlainMachine.shown_stage(self, tray: Int) -> Stage {
  found = @trays[tray - 1]
  if not found.is_out() { return found.stage }
  if not found.own_warning.is_empty() { return :to_fetch }
  if found.lists.all(list => @signed_off.has(list)) { :signed_off } else { :to_fetch }
}

// The trays that have a warning of their own.
fn PlainMachine.warned_trays(self) -> List<Int> {
  List.filled_by(@trays.size, i => i + 1).filter(it => not @trays[it - 1].own_warning.is_empty())
}

fn PlainMachine.out_on(self, report: PlainReport) -> List<Int> {
  report.fetch_back.filter(
    it => @trays[it - 1].is_out() and @trays[it - 1].lists.has(report.number)
  )
}

fn PlainMachine.out_trays(self) -> List<Int> {
  List.filled_by(@trays.size, i => i + 1).filter(it => @trays[it - 1].is_out())
}

fn PlainMachine.back_and_unclaimed(self) -> List<Int> {
  @numbers_in(:held).filter(it => @trays[it - 1].has_come_back)
}

// How many claimed trays have good parts saved.
fn PlainMachine.counted_trays(self) -> Int {
  @trays.count(it => it.stage is :claimed and it.counts.good > 0)
}

// The setup has a check due after every third tray.
fn PlainMachine.condition(self) -> Condition {
  waiting = @numbers_in(:waiting).size
  if @is_retired { return :retired }
  if @is_stopped() { return :stopped }
  if @needs_first_check and waiting >= 1 { return :first_check_due }
  if waiting >= 3 { :check_due } else { :running }
}

// The crew is two operators, an inspector and a supervisor.
const crew_names: List<Text> = ["ann", "bo", "ida", "Supervisor"]
const inspector = 2
const supervisor = 3

// No two trays are logged at the same size, so a total that counts the wrong one is wrong.
fn contents(tray: Int) -> Int { 10 + tray }

// Returns whether the step is allowed.
fn PlainMachine.apply(edit self, step: Step) -> Bool {
  is_allowed = @take_step(step)
  for i, tray in @trays {
    for failure in tray.shown_on {
      edit row = @rows.get_or_insert((failure, i + 1), PlainRow { parts: tray.parts })
      row.parts = tray.parts
      row.stage = tray.stage
      if tray.stage is :sorted { row.counts = tray.counts }
    }

    for failure in tray.held_during {
      to_sort = if tray.is_held() { tray.parts } else { 0 }
      @already_held[(failure, i + 1)] = PlainHeld { to_sort, counted_on: tray.shown_on }
      if tray.stage is :struck_out { _ = @already_held.swap_remove((failure, i + 1)) }
    }
  }

  is_allowed
}

fn PlainMachine.take_step(edit self, step: Step) -> Bool {
  stage = @trays.get(step.tray - 1)?.stage
  may_inspect = step.person >= inspector
  has_waiting = not @numbers_in(:waiting).is_empty()
  match step.move {
    :log if not @is_retired => {
      @trays.push(PlainTray {
        stage: :waiting,
        part: @part,
        parts: contents(@trays.size + 1),
        logger: step.person,
      })

      if @is_stopped() { @hold_waiting_trays() }
    }
    :pass if may_inspect and stage == :waiting => {
      for i in 0..step.tray {
        if @trays[i].stage is :waiting {
          @trays[i].stage = :passed
          @trays[i].was_passed = true
        }
      }

      @check_count += 1
      @good.push(step.tray)
      @needs_first_check = false
    }
    :reject if may_inspect and stage is not none and stage != :struck_out => {
      @check_count += 1
      @write_report(step.tray, step.fault())
      @unfixed.push(step.fault())
      for edit report in @reports { report.faults.push(step.fault()) }
      for edit tray in @trays {
        if tray.stage is :claimed and not tray.faults.any(it => is_same_fault(it, step.fault())) {
          tray.counts.good = 0
          tray.has_new_fault = true
        }

        if tray.is_held() { tray.faults.push(step.fault()) }
        if tray.is_held() { tray.held_during.push(@check_count) }
        if tray.is_held() and tray.has_come_back { tray.found_while_back.push(step.fault()) }
      }

      @hold_waiting_trays()
    }
    :fix if @is_stopped() => {
      @unfixed.clear()
      @needs_first_check = true
    }
    :change_part if may_inspect and step.part() == @part => {}
    :change_part if may_inspect and not has_waiting => {
      @part = step.part()
      @needs_first_check = true
    }
    :retire if step.person == supervisor and not has_waiting => @is_retired = true
    :bring_back if step.person == supervisor => @is_retired = false
    :sign_off if may_inspect and @open_lists().any(it => it.number == step.check) =>
      @signed_off.push(step.check)
    :book_in if (step.others + [step.tray]).all(it => @out_trays().has(it)) => for number in Set.of(
      step.others + [step.tray]
    ) {
      @book_in(number)
    }
    :cancel if may_inspect and @back_and_unclaimed().has(step.tray) => @cancel(step.tray)
    :sign_off_tray if may_inspect and @warned_trays().has(step.tray) =>
      @trays[step.tray - 1].own_warning.clear()
    :strike_out if @reports.any(report => report.tray == step.tray) => return false
    :take_tray | :count_some | :count_up | :hand_back | :recount | :strike_out
      if stage is not none => return @trays[step.tray - 1].apply(step)
    else => return false
  }

  true
}

fn PlainTray.apply(edit self, step: Step) -> Bool {
  may_inspect = step.person >= inspector
  is_sorter = @stage is :claimed and @sorter == step.person
  may_correct = if @stage is :waiting {
    may_inspect or @logger == step.person
  } else {
    @is_held() and may_inspect and not is_sorter
  }

  so_far = step.counts_so_far()
  match step.move {
    :take_tray if @stage is :held and not @correctors.has(step.person) => {
      @stage = :claimed
      @sorter = step.person
    }
    :take_tray => return is_sorter
    :count_some if is_sorter and so_far.good + so_far.rejected <= @parts => @counts = so_far
    :count_up if is_sorter and step.miscount == 0 => {
      @stage = :sorted
      @counts = step.final_counts(@parts)
      @sorted_for.extend(@faults)
      @rejects = (@rejects else 0) + @counts.rejected
    }
    :hand_back if @stage is :claimed and (is_sorter or may_inspect) => {
      @stage = :held
      @sorter = none
      @counts = no_counts
    }
    :recount if may_correct and step.contents() != @parts => {
      @parts = step.contents()
      if @is_held() { @correctors.push(step.person) }
    }
    :strike_out if may_correct and @stage is not :claimed and not @has_come_back =>
      @stage = :struck_out
    else => return false
  }

  if step.move is :count_some | :count_up | :hand_back { @has_new_fault = false }
  true
}

fn PlainMachine.hold_waiting_trays(edit self) {
  for edit tray in @trays {
    if tray.stage is :waiting {
      tray.stage = :held
      tray.held_by = @check_count
      tray.faults = @unfixed
      tray.shown_on = [@check_count]
    }
  }
}

fn PlainMachine.book_in(edit self, number: Int) {
  was = copy @trays[number - 1]
  earliest = @reports.first_where(it => was.lists.has(it.number)) else panic("it's on a list")
  @trays[number - 1] = PlainTray {
    ..was,
    stage: :held,
    parts: was.parts_that_left(),
    sorter: none,
    counts: no_counts,
    held_by: earliest.number,
    faults: earliest.faults,
    has_come_back: true,
    lists: [],
    shown_on: was.lists,
    found_while_back: [],
    own_warning: [],
    held_during: [],
  }

  @before_booking[number] = was
}

// It's out again as it was, on each list that the booking answered. Only its correctors are kept,
// and the faults that were found meanwhile.
fn PlainMachine.cancel(edit self, number: Int) {
  was = copy @before_booking[number]
  left = was.parts_that_left()
  for failure in was.lists { @rows[(failure, number)] = PlainRow { parts: left, left } }
  back = copy @trays[number - 1]
  for failure in back.held_during { _ = @already_held.swap_remove((failure, number)) }
  @trays[number - 1] = PlainTray {
    ..was,
    correctors: back.correctors,
    own_warning: was.own_warning + back.found_while_back,
  }
}

fn PlainMachine.write_report(edit self, tray: Int, fault: Str) {
  last_good = @good.filter(it => it < tray).max()
  var too_late = List<Int>()
  if @trays[tray - 1].was_passed {
    too_late = @numbers_in(:passed).filter(it => it > (last_good else 0))
  }

  if @trays[tray - 1].stage is :sorted { too_late.push(tray) }

  @good.retain(it => not too_late.has(it))
  sorted_near = @numbers_in(:sorted).filter(it => {
    @trays[it - 1].part == @trays[tray - 1].part
      and not @good.any(good => min(it, tray) < good < max(it, tray))
  })

  recalled = sorted_near.filter(it => {
    it != tray and not @trays[it - 1].sorted_for.any(told => is_same_fault(told, fault))
  })

  fetch_back = (too_late + recalled).sorted()
  for listed in fetch_back {
    left = @trays[listed - 1].parts_that_left()
    @trays[listed - 1].lists.push(@check_count)
    @rows[(@check_count, listed)] = PlainRow { parts: left, left }
  }

  @reports.push(PlainReport {
    number: @check_count,
    tray,
    last_good,
    fetch_back,
    sorted_near,
    faults: @unfixed,
  })
}

// The trays that a failure found held, their parts still to sort, and the reports that count them.
fn PlainMachine.held_before(self, failure: Int) -> (List<Int>, Int, List<Int>) {
  trays = @already_held.keys().filter(key => key.0 == failure).map(key => key.1).sorted()
  found = trays.map(tray => copy @already_held[(failure, tray)])
  counted_on =
    @reports.map(it => it.number).filter(it => found.any(held => held.counted_on.has(it)))
  (trays, found.sum(it => it.to_sort), counted_on)
}

fn PlainMachine.numbers_in(self, stage: Stage) -> List<Int> {
  List.filled_by(@trays.size, i => i + 1).filter(it => @trays[it - 1].stage == stage)
}

fn PlainMachine.parts_in(self, stages: [Stage]) -> Int {
  @trays.filter(tray => stages.has(tray.stage)).sum(tray => tray.parts)
}

fn holds_on(person: TestClient, id: Str) -> List<Hold> {
  person.send(Server.jobs.open()).filter(hold => hold.machine_id == id)
}

fn job_for(person: TestClient, id: Str, tray: Int) -> Job? {
  holds_on(person, id).flat_map(hold => hold.jobs).first_where(job => job.number == tray)
}

// Each call is made from what this person's screen would show. If it shows no such job or claim,
// the call is still sent, for the server to refuse.
fn send_step(person: TestClient, id: Str, step: Step) {
  shown = person.send(Server.floor.one(id))
  match step.move {
    :log => person.send(logging(person, id, contents(shown.next.number)))
    :pass => person.send(Server.checks.record_pass(id, step.tray, ""))
    :reject => _ = person.send(Server.checks.record_failure(id, step.tray, step.fault()))
    :fix => person.send(
      Server.machines.record_fix(id, Seen.of(shown.unfixed.last()?.number else 0), "Done")
    )
    :take_tray => person.send(Server.sorting.claim_tray(id, step.tray))
    :count_some => {
      saved = job_for(person, id, step.tray)?.entry else Entry {}
      change = Edit.of(saved, entry_of(step.counts_so_far()))
      _ = person.send(
        Server.sorting.save_counts(id, step.tray, faults_shown(person, id, step.tray), change)
      )
    }
    :count_up => {
      parts = person.send(Server.story.of_tray(id, step.tray)).subject.parts
      right = step.final_counts(parts)
      counts = Counts { ..right, rejected: right.rejected + step.miscount }
      person.send(releasing(person, id, step.tray, counts))
    }
    :hand_back => {
      nobody = Signature { by: "", at: Moment.epoch() }
      sorter = job_for(person, id, step.tray)?.claim?.sorter else nobody
      person.send(Server.sorting.hand_back(Seen.of(Claim {
        machine_id: id,
        number: step.tray,
        sorter,
      })))
    }
    :recount => {
      seen = Seen.of(person.send(Server.story.of_tray(id, step.tray)).subject)
      person.send(Server.corrections.recount(seen, step.contents(), "Weighed it"))
    }
    :strike_out => {
      seen = Seen.of(person.send(Server.story.of_tray(id, step.tray)).subject)
      person.send(Server.corrections.strike_out(seen, "Logged twice"))
    }
    :change_part => {
      change = Edit.of(shown.setup, Setup { ..shown.setup, part: step.part() })
      _ = person.send(Server.machines.set_up(id, change))
    }
    :retire | :bring_back => person.send(Server.machines.set_retired(id, step.move is :retire))
    :sign_off => person.send(Server.sign_offs.sign_off(id, step.check, "Scrapped"))
    :sign_off_tray => person.send(signing_off(person, id, step.tray))
    :book_in => person.send(booking(person, id, step.others + [step.tray]))
    :cancel => {
      events = person.send(Server.story.of_tray(id, step.tray)).events
      times_booked = events.count(event => event.what is :booked_in(_, _))
      seen = Seen.of(Booked { machine_id: id, number: step.tray, times_booked })
      person.send(Server.bookings.cancel(seen, "Wrong tray ticked"))
    }
  }
}

// A mistake has to be turned down with a reason, and not by a panic or a rule that stops the save.
fn is_accepted(person: TestClient, id: Str, step: Step) -> Bool {
  send_step(person, id, step) catch e {
    expect e.kind is :invalid | :forbidden | :not_found
    return false
  }

  true
}

fn expect_agreement(person: TestClient, id: Str, model: PlainMachine) {
  shown = person.send(Server.floor.one(id))
  expect shown.waiting.sum(tile => tile.parts) == model.parts_in([:waiting])
  expect shown.held.sum(tile => tile.parts) == model.parts_in([:held, :claimed])
  expect shown.last_good?.tray == model.good.max()
  expect shown.condition == model.condition() and shown.setup.part == model.part
  expect shown.unfixed.map(failure => failure.note) == model.unfixed
  open_lists = (shown.unsigned + shown.unfixed.filter(it => not it.fetch_back.is_empty())).filter(
    it => it.sign_off is none
  )
  expect open_lists.map(it => it.fetch_back) == lists_of(model.open_lists())
  expect open_lists.map(it => it.out) == model.open_lists().map(it => model.out_on(it))
  expect shown.to_fetch.map(tile => (tile.number, tile.parts))
    == model.out_trays()
      .filter(it => model.shown_stage(it) is :to_fetch)
      .map(it => (it, model.trays[it - 1].parts_that_left()))
  expect shown.own_warnings.map(it => (it.number, it.faults))
    == model.warned_trays().map(it => (it, without_repeats(model.trays[it - 1].own_warning)))
  expect shown.latest.all(tile => tile.stage == model.shown_stage(tile.number))

  listed = person.send(Server.history.trays(id, Query { page_size: 100 })).rows.reversed()
  expect listed.size == model.trays.size
  for i, tray in model.trays {
    expect listed[i].part == tray.part and listed[i].parts == tray.parts
    expect listed[i].logged.by == crew_names[tray.logger]
    expect listed[i].stage == model.shown_stage(i + 1)
    expect listed[i].rejected == tray.rejects
  }
}

fn expect_same_jobs(person: TestClient, position: Int, id: Str, model: PlainMachine) {
  holds = holds_on(person, id)
  expect holds.flat_map(hold => hold.jobs.map(job => job.number)).sorted()
    == (model.numbers_in(:held) + model.numbers_in(:claimed)).sorted()

  for hold in holds {
    for job in hold.jobs {
      tray = model.trays[job.number - 1]
      expect hold.failure.number == tray.held_by and job.parts == tray.parts
      expect job.is_fetched_back == tray.has_come_back
      expect hold.look_for == without_repeats(tray.faults)
      expect job.claim?.sorter.by == tray.sorter.map(sorter => crew_names[sorter])
      expect job.is_mine == (tray.sorter == position) and job.has_new_fault == tray.has_new_fault
      expect Counts { good: job.entry.good else 0, rejected: job.entry.rejected else 0 }
        == tray.counts
    }
  }
}

fn without_repeats(faults: [Text]) -> List<Text> {
  var seen = List<Text>()
  for fault in faults {
    if not seen.any(earlier => is_same_fault(earlier, fault)) { seen.push(fault) }
  }

  seen
}

fn expect_same_reports(person: TestClient, id: Str, model: PlainMachine) {
  for expected in model.reports {
    report = person.send(Server.reports.of_failure(id, expected.number))
    expect report.last_good?.tray == expected.last_good
    expect report.failure.fetch_back == expected.fetch_back
    expect (report.failure.sign_off is not none) == model.signed_off.has(expected.number)

    // It has every tray that the failure held or listed, whatever has become of it.
    rows = List
      .filled_by(model.trays.size, i => i + 1)
      .filter_map(tray => model.rows.get((expected.number, tray)).map(row => (tray, copy row)))
    (held, listed) =
      (rows.filter(it => it.1.left is none), rows.filter(it => it.1.left is not none))
    expect (report.trays + report.listed).map(
      it => (it.number, it.stage, it.parts, it.counts, it.left)
    )
      == (held + listed).map(((tray, row)) => {
        (tray, row.stage else model.shown_stage(tray), row.parts, row.counts, row.left)
      })

    expect report.tally == tally_of(listed.map(it => it.1))
    found = report.already_held
    expect (found.trays, found.to_sort, found.counted_on.map(it => it.number))
      == model.held_before(expected.number)
  }
}

fn tally_of(rows: [PlainRow]) -> Tally {
  Tally {
    listed: rows.sum(row => row.left else 0),
    extra: rows.sum(row => max(0, row.parts - (row.left else 0))),
    out: rows.filter(row => row.stage is none).sum(row => row.parts),
    missing: rows.sum(row => max(0, (row.left else 0) - row.parts)),
    to_sort: rows.filter(row => row.stage is some(:held | :claimed)).sum(row => row.parts),
    good: rows.sum(row => Int(row.counts?.good else 0)),
    rejected: rows.sum(row => Int(row.counts?.rejected else 0)),
  }
}

const moves: List<Move> = [
  :log, :log, :log, :log, :pass, :pass, :reject, :reject, :fix, :fix, :take_tray, :take_tray,
  :take_tray, :count_some, :count_some, :count_up, :count_up, :count_up, :hand_back, :recount,
  :recount, :strike_out, :change_part, :change_part, :retire, :retire, :bring_back, :sign_off,
  :book_in, :book_in, :cancel, :take_tray, :hand_back, :sign_off, :sign_off_tray,
]

// The stages at which a tray might take this move.
table ready_for(move: Move) -> List<Stage> {
  :take_tray                             => [:held]
  :count_some or :count_up or :hand_back => [:claimed]
  :recount or :strike_out                => [:waiting, :held, :claimed]
  :cancel                                => [:held, :claimed]
  else                                   => [:waiting]
}

// Half of the steps name one of the last few trays, or the next, which doesn't exist. The rest name
// a tray that's ready for that move, and mostly its sorter, or hardly any sorting would get done.
fn random_step(edit rng: random.Rng, model: PlainMachine) -> Step {
  var step = Step {
    move: moves[rng.below(moves.size)],
    person: [0, 1, 2, 2, 3][rng.below(5)],
    tray: max(1, model.trays.size + 1 - rng.below(5)),
    miscount: [0, 0, 0, -1, 1][rng.below(5)],
    choice: rng.below(12),
    check: model.check_count + 1 - rng.below(4),
  }

  if rng.below(2) == 0 and model.open_lists().first() is some(oldest) { step.check = oldest.number }

  // A retired machine takes no trays, so it's offered one and soon brought back.
  if model.is_retired { step.move = [step.move, :log, :bring_back][rng.below(3)] }
  if step.move is :retire | :bring_back and rng.below(2) == 0 { step.person = supervisor }

  ready = ready_for(step.move).flat_map(stage => model.numbers_in(stage))
  if rng.below(2) == 0 and not ready.is_empty() {
    step.tray = ready[rng.below(ready.size)]
    if model.trays[step.tray - 1].sorter is some(sorter) and rng.below(3) > 0 {
      step.person = sorter
    }
  }

  out = model.out_trays()
  if step.move is :book_in and not out.is_empty() {
    step.others = [out[rng.below(out.size)]]
    if rng.below(3) > 0 { step.tray = out[rng.below(out.size)] }
  }

  // Few trays come back, so someone has to try failing or cancelling before they've all been
  // claimed.
  back = model.back_and_unclaimed()
  if not back.is_empty() and rng.below(6) == 0 {
    step.move = if rng.below(3) == 0 { :reject } else { :cancel }
    step.tray = back[rng.below(back.size)]
  }

  // Nor does a count stay saved for long, so a stopped machine has to fail again while it is.
  if model.is_stopped() and model.counted_trays() > 0 and rng.below(8) == 0 { step.move = :reject }

  // Very few trays have warnings of their own.
  warned_of = model.warned_trays()
  if not warned_of.is_empty() and rng.below(8) == 0 {
    step.move = :sign_off_tray
    step.tray = warned_of[rng.below(warned_of.size)]
  }

  step
}

test "a muddled shift on two machines agrees with a plain model" with scenarios {
  set_time_limit(3m)
  play(() => {
    shop = open_shop()
    crew = [copy shop.ann, copy shop.bo, copy shop.ida, copy shop.supervisor]
    ids = [copy shop.lathe, shop.supervisor.send(Server.machines.add(setup_of("L32")))]
    var rng = random.new(each(1, 2, 3, 4))
    var models = [PlainMachine {}, PlainMachine {}]
    var allowed = Set<Move>(), refused = Set<Move>(), counts_lost = 0, counts_kept = 0
    for turn in 0..800 {
      if turn == 400 {
        kill()
        start([])
      }

      at = rng.below(2)
      step = random_step(edit rng, models[at])
      counted = models[at].counted_trays()
      is_allowed = models[at].apply(step)
      if step.move is :reject and is_allowed {
        counts_lost += counted - models[at].counted_trays()
        counts_kept += models[at].counted_trays()
      }

      expect is_accepted(crew[step.person], ids[at], step) == is_allowed
      for i, id in ids {
        expect_agreement(crew[step.person], id, models[i])
        expect_same_jobs(crew[step.person], step.person, id, models[i])
      }

      if is_allowed { allowed.add(step.move) } else { refused.add(step.move) }
    }

    for i, id in ids { expect_same_reports(shop.ann, id, models[i]) }

    // A shift in which some kind of step never worked, or never failed, would have tested little.
    expect Move.all.filter(move => not (allowed.has(move) and refused.has(move))) == []
    expect counts_lost > 0 and counts_kept > 0
  })
}

// ## Second thoughts
// The muddled shift seldom fails a released tray, and never an old one. These shifts often do.

// Returns the steps of one job that the inspector does properly, except that they may try to fail
// any tray at all.
fn second_thoughts(edit rng: random.Rng, model: PlainMachine) -> List<Step> {
  (job, trays): (List<Move>, List<Int>) = match rng.below(21) {
    0 => ([:reject], List.filled_by(model.trays.size, i => i + 1))
    1 => ([:reject], model.numbers_in(:passed))
    2 => ([:reject], model.numbers_in(:sorted))
    3 => ([:take_tray, :count_up], model.numbers_in(:held))
    4..=7 if model.is_stopped() => ([:fix, :log, :log], [0])
    4..=7 => ([:log, :pass], model.numbers_in(:waiting) + [model.trays.size + 1])
    8 => ([:strike_out], model.numbers_in(:waiting))
    9 if model.numbers_in(:waiting).is_empty() => ([:change_part, :change_part], [0])
    10 if not model.open_lists().is_empty() => ([:sign_off, :log], [0])
    11 if not model.warned_trays().is_empty() => ([:sign_off_tray], model.warned_trays())
    12 | 13 => ([:book_in], model.out_trays())
    14 | 15 => ([:book_in, :take_tray, :count_up], model.out_trays())
    16 => ([:reject], model.numbers_in(:held).filter(it => model.trays[it - 1].was_passed))
    17 => ([:recount, :take_tray, :count_up], model.numbers_in(:held))
    18 => ([:cancel], model.back_and_unclaimed())
    19 => ([:recount, :cancel], model.back_and_unclaimed())
    20 => ([:book_in, :reject, :cancel], model.out_trays())
    else => ([:log], [0])
  }

  if trays.is_empty() { return [] }
  tray = trays[rng.below(trays.size)]
  lists = model.open_lists()
  check = if job.has(:sign_off) { lists[rng.below(lists.size)].number } else { 0 }

  // The supervisor makes the corrections, so that the inspector may still sort the tray.
  job.map(move => {
    person = if move is :recount { supervisor } else { inspector }
    Step { move, person, tray, choice: rng.below(12), check }
  })
}

// The dialog has to have warned of the sorted trays near the latest failure, and offered each fault
// that they were sorted for, once.
fn expect_foreseen(outlook: Outlook, model: PlainMachine) {
  expect outlook.sorted == model.reports.last()?.sorted_near
  told = outlook.sorted.flat_map(tray => model.trays[tray - 1].sorted_for)
  expect outlook.sorted_for.all(offered => told.has(offered))
  for fault in told {
    expect outlook.sorted_for.count(offered => is_same_fault(offered, fault)) == 1
  }
}

// Plays a shift, and returns the model as it ends.
fn play_second_thoughts(
  shop: Shop,
  id: Str,
  seed: u64,
  after_failure: fn(PlainMachine),
) -> PlainMachine {
  ida = shop.ida
  var rng = random.new(seed), model = PlainMachine {}
  for _ in 0..72 {
    for step in second_thoughts(edit rng, model) {
      outlook = ida.send(Server.recalls.if_failed(id, step.tray))
      foretold = if step.move is :cancel {
        ida.send(Server.story.of_tray(id, step.tray)).if_cancelled
      } else {
        []
      }

      is_allowed = model.apply(step)
      if step.move is :cancel {
        expect foretold == without_repeats(model.trays[step.tray - 1].own_warning)
      }

      expect is_allowed or model.trays[step.tray - 1].stage is :struck_out or step.move is :recount
      if step.move is :reject { expect outlook.is_struck_out == not is_allowed }
      person = if step.person == supervisor { shop.supervisor } else { ida }
      expect is_accepted(person, id, step) == is_allowed
      expect_agreement(ida, id, model)
      expect_same_jobs(ida, inspector, id, model)
      if step.move is :reject and is_allowed {
        expect_foreseen(outlook, model)
        after_failure(model)
      }
    }
  }

  model
}

test "the last good tray and each report agree with the model, whichever trays fail"
    with scenarios {
  set_time_limit(2m)
  play(() => {
    shop = open_shop()
    var reports_seen = List<PlainReport>()
    var rows_seen = List<PlainRow>()
    var trays_seen = List<PlainTray>()
    for seed in 0..20 {
      id = shop.supervisor.send(Server.machines.add(setup_of("M{seed}")))
      model = play_second_thoughts(shop, id, u64(seed), _ => {})
      expect_same_reports(shop.ann, id, model)
      rows_seen.append(model.rows.values())
      trays_seen.append(model.trays)
      reports_seen.append(model.reports)
    }

    // The shifts have to reach each kind of report, or they'd have tested little.
    expect trays_seen.any(it => it.stage is :passed and not it.correctors.is_empty())
    expect trays_seen.any(it => it.stage is :passed and it.own_warning.size > 1)
      and trays_seen.any(it => it.stage is :sorted and not it.own_warning.is_empty())
    expect reports_seen.any(it => it.fetch_back.is_empty() and it.last_good is not none)
    expect reports_seen.any(it => it.fetch_back.size > 1 and it.last_good is none)
    expect reports_seen.any(it => it.fetch_back.size > 5 and it.last_good is not none)
    expect reports_seen.any(
      it => it.fetch_back == [it.tray] and it.last_good is some(good) and good < it.tray - 1
    )
    expect reports_seen.any(it => it.sorted_near.any(n => n < it.tray and it.fetch_back.has(n)))
    expect reports_seen.any(it => it.sorted_near.any(n => n > it.tray and it.fetch_back.has(n)))
    expect reports_seen.any(it => it.sorted_near.any(n => not it.fetch_back.has(n)))
    expect reports_seen.any(
      it => not it.fetch_back.has(it.tray) and it.fetch_back.any(n => not it.sorted_near.has(n))
    )
    expect rows_seen.any(it => it.left == 0)
    expect rows_seen.any(it => it.left is some(left) and it.parts < left)
    expect rows_seen.any(it => it.left is some(left) and it.parts > left)
    expect trays_seen.any(it => it.shown_on.size > 1)
      and trays_seen.any(it => it.has_come_back and it.is_out())
  })
}

// Reads each of a screen's warnings, such as "Fetch back trays 1, 3–5 and 9.", as a list of trays.
fn warnings(tab: BrowserTab) -> List<List<Int>> {
  tab.texts(css("main p:not(.legend)"))
    .filter(line => line.lower_ascii().contains("fetch"))
    .map(warning => numbers_from(warning))
}

fn numbers_from(line: Str) -> List<Int> {
  var numbers = List<Int>()
  for word in line.replace(",", "").replace(".", "").words() {
    (first, last) = word.cut_text("–")
    from = first.to_int() else continue
    for number in from..=(last?.to_int() else from) { numbers.push(number) }
  }

  numbers
}

fn expect_already_held(tab: BrowserTab, lathe: Str, model: PlainMachine, failure: Int) {
  (trays, to_sort, counted_on) = model.held_before(failure)
  expect tab.texts(css(".already-held strong")).flat_map(line => numbers_from(line))
    == if trays.is_empty() { trays } else { trays + [to_sort] }
  expect tab.count(css(".already-held a")) == counted_on.size
  for other in counted_on {
    expect tab.count(css(".already-held a[href='{lathe}/failures/{other}']")) == 1
  }
}

fn lists_of(reports: [PlainReport]) -> List<List<Int>> {
  reports.map(report => report.fetch_back).filter(trays => not trays.is_empty())
}

fn requests_of(model: PlainMachine, reports: [PlainReport]) -> List<List<Int>> {
  reports.map(report => model.out_on(report)).filter(trays => not trays.is_empty())
}

fn own_requests(trays: [Int]) -> List<List<Int>> { trays.map(tray => [tray]) }

test "every screen names the same trays to fetch back, whichever trays fail"
    with scenarios, test_tabs {
  set_time_limit(4m)
  play(() => {
    shop = open_shop()
    lathe: Text = "/machines/{shop.lathe}"
    tab = shop.ann.open_tab("/")
    model = play_second_thoughts(shop, shop.lathe, each(0, 1, 2, 3, 4, 5), so_far => {
      for address in [Text("/"), lathe] {
        tab.visit(address)
        expect warnings(tab)
          == requests_of(so_far, so_far.open_lists()) + own_requests(so_far.warned_trays())
      }

      tab.click("Record a fix on L20")
      expect tab.texts(css("dialog .alert p:first-child"))
          .map(line => Text(line.cut_text(": ").1 else ""))
        == so_far.unfixed

      latest = so_far.reports[so_far.reports.size - 1]
      tab.visit("{lathe}/failures/{latest.number}")
      expect warnings(tab) == requests_of(so_far, [latest])
      expect_already_held(tab, lathe, so_far, latest.number)
    })

    for tray in 1..=model.trays.size {
      listing = model.reports.filter(report => report.fetch_back.has(tray))
      tab.visit("{lathe}/trays/{tray}")
      expect warnings(tab)
        == requests_of(model, listing.filter(it => not model.signed_off.has(it.number)))
          + own_requests(model.warned_trays().filter(it => it == tray))
      for report in listing {
        expect tab.count(css(".alert a[href='{lathe}/failures/{report.number}']")) == 1
      }
    }

    expect model.reports.any(report => report.fetch_back.size > 1)
  })
}
