// A plain model of one machine, written from the brief and NOTES.md. It repeats the server's rules
// on purpose, so it mustn't call the server's code.
import ../floor { Condition }
import ../records { Counts }
import ../stages { Stage }
import ./steps { contents, inspector, is_same_fault, Step, supervisor }

const no_counts = Counts { good: 0, rejected: 0 }

// `held_by` is a failure's number, and `faults` is what its sorter has to be told. `correctors`
// are those who have corrected it while it was held. `sorted_for` and `rejects` are from all its
// sortings, and `lists` are the failures that have named it since its last release. `shown_on` are
// those whose reports follow what's happening to it now. `found_while_back` has the faults since
// its latest booking, and `own_warning` those that cancelled bookings have left it to answer for.
// `held_during` are the failures that have found it held, since it was logged or booked in.
pub data PlainTray {
  stage: Stage,
  part: Text,
  parts: Int,
  logger: Int,
  sorter: Int? = none,
  counts: Counts = no_counts,
  has_new_fault: Bool = false,
  held_by: Int? = none,
  faults: List<Text> = [],
  correctors: List<Int> = [],
  was_passed: Bool = false,
  has_come_back: Bool = false,
  sorted_for: List<Text> = [],
  rejects: Int? = none,
  lists: List<Int> = [],
  shown_on: List<Int> = [],
  found_while_back: List<Text> = [],
  own_warning: List<Text> = [],
  held_during: List<Int> = [],
}

fn PlainTray.is_held(self) -> Bool { @stage is :held | :claimed }

pub fn PlainTray.parts_that_left(self) -> Int {
  if @stage is :sorted { @counts.good } else { @parts }
}

pub fn PlainTray.is_out(self) -> Bool { not @lists.is_empty() and @parts_that_left() > 0 }

// What a report shows for a tray. A listed one has the parts that `left`, and no `stage` until it
// has been booked in.
pub data PlainRow { parts: Int, stage: Stage? = none, counts: Counts? = none, left: Int? = none }

// A tray that a failure found already held, and the reports that count it.
pub data PlainHeld { to_sort: Int, counted_on: List<Int> }

// What a failure's report says, which is settled when the failure is recorded. `sorted_near` has
// the sorted trays of its part with no good tray in between, whatever they were sorted for.
// `faults` grows, and has what the sorter of a tray that this failure holds has to be told.
pub data PlainReport {
  number: Int,
  tray: Int,
  last_good: Int?,
  fetch_back: List<Int>,
  sorted_near: List<Int>,
  faults: List<Text>,
}

// `good` has each tray whose own pass still stands, and `unfixed` each fault since the last fix.
// `rows` and `already_held` are by failure and tray. `before_booking` has each tray as its latest
// booking found it.
pub data PlainMachine {
  part: Text = "Pin",
  is_retired: Bool = false,
  needs_first_check: Bool = true,
  trays: List<PlainTray> = [],
  unfixed: List<Text> = [],
  check_count: Int = 0,
  good: List<Int> = [],
  reports: List<PlainReport> = [],
  signed_off: List<Int> = [],
  rows: Map<(Int, Int), PlainRow> = Map(),
  already_held: Map<(Int, Int), PlainHeld> = Map(),
  before_booking: Map<Int, PlainTray> = Map(),
}

pub fn PlainMachine.is_stopped(self) -> Bool { not @unfixed.is_empty() }

// The reports whose trays the floor has to ask for.
pub fn PlainMachine.open_lists(self) -> List<PlainReport> {
  @reports.filter(it => not it.fetch_back.is_empty() and not @signed_off.has(it.number))
}

pub fn PlainMachine.shown_stage(self, tray: Int) -> Stage {
  found = @trays[tray - 1]
  if not found.is_out() { return found.stage }
  if not found.own_warning.is_empty() { return :to_fetch }
  if found.lists.all(list => @signed_off.has(list)) { :signed_off } else { :to_fetch }
}

// The trays that have a warning of their own.
pub fn PlainMachine.warned_trays(self) -> List<Int> {
  List.filled_by(@trays.size, i => i + 1).filter(it => not @trays[it - 1].own_warning.is_empty())
}

pub fn PlainMachine.out_on(self, report: PlainReport) -> List<Int> {
  report.fetch_back.filter(
    it => @trays[it - 1].is_out() and @trays[it - 1].lists.has(report.number)
  )
}

pub fn PlainMachine.out_trays(self) -> List<Int> {
  List.filled_by(@trays.size, i => i + 1).filter(it => @trays[it - 1].is_out())
}

pub fn PlainMachine.back_and_unclaimed(self) -> List<Int> {
  @numbers_in(:held).filter(it => @trays[it - 1].has_come_back)
}

// How many claimed trays have good parts saved.
pub fn PlainMachine.counted_trays(self) -> Int {
  @trays.count(it => it.stage is :claimed and it.counts.good > 0)
}

// The setup has a check due after every third tray.
pub fn PlainMachine.condition(self) -> Condition {
  waiting = @numbers_in(:waiting).size
  if @is_retired { return :retired }
  if @is_stopped() { return :stopped }
  if @needs_first_check and waiting >= 1 { return :first_check_due }
  if waiting >= 3 { :check_due } else { :running }
}

// Returns whether the step is allowed.
pub fn PlainMachine.apply(edit self, step: Step) -> Bool {
  is_allowed = @take_step(step)
  for i, tray in @trays {
    for failure in tray.shown_on {
      edit row = @rows.get_or_insert((failure, i + 1), PlainRow { parts: tray.parts })
      row.parts = tray.parts
      row.stage = tray.stage
      if tray.stage is :sorted { row.counts = tray.counts }
    }

    for failure in tray.held_during {
      to_sort = if tray.is_held() { tray.parts } else { 0 }
      @already_held[(failure, i + 1)] = PlainHeld { to_sort, counted_on: tray.shown_on }
      if tray.stage is :struck_out { _ = @already_held.swap_remove((failure, i + 1)) }
    }
  }

  is_allowed
}

fn PlainMachine.take_step(edit self, step: Step) -> Bool {
  stage = @trays.get(step.tray - 1)?.stage
  may_inspect = step.person >= inspector
  has_waiting = not @numbers_in(:waiting).is_empty()
  match step.move {
    :log if not @is_retired => {
      @trays.push(PlainTray {
        stage: :waiting,
        part: @part,
        parts: contents(@trays.size + 1),
        logger: step.person,
      })

      if @is_stopped() { @hold_waiting_trays() }
    }
    :pass if may_inspect and stage == :waiting => {
      for i in 0..step.tray {
        if @trays[i].stage is :waiting {
          @trays[i].stage = :passed
          @trays[i].was_passed = true
        }
      }

      @check_count += 1
      @good.push(step.tray)
      @needs_first_check = false
    }
    :reject if may_inspect and stage is not none and stage != :struck_out => {
      @check_count += 1
      @write_report(step.tray, step.fault())
      @unfixed.push(step.fault())
      for edit report in @reports { report.faults.push(step.fault()) }
      for edit tray in @trays {
        if tray.stage is :claimed and not tray.faults.any(it => is_same_fault(it, step.fault())) {
          tray.counts.good = 0
          tray.has_new_fault = true
        }

        if tray.is_held() { tray.faults.push(step.fault()) }
        if tray.is_held() { tray.held_during.push(@check_count) }
        if tray.is_held() and tray.has_come_back { tray.found_while_back.push(step.fault()) }
      }

      @hold_waiting_trays()
    }
    :fix if @is_stopped() => {
      @unfixed.clear()
      @needs_first_check = true
    }
    :change_part if may_inspect and step.part() == @part => {}
    :change_part if may_inspect and not has_waiting => {
      @part = step.part()
      @needs_first_check = true
    }
    :retire if step.person == supervisor and not has_waiting => @is_retired = true
    :bring_back if step.person == supervisor => @is_retired = false
    :sign_off if may_inspect and @open_lists().any(it => it.number == step.check) =>
      @signed_off.push(step.check)
    :book_in if (step.others + [step.tray]).all(it => @out_trays().has(it)) => for number in Set.of(
      step.others + [step.tray]
    ) {
      @book_in(number)
    }
    :cancel if may_inspect and @back_and_unclaimed().has(step.tray) => @cancel(step.tray)
    :sign_off_tray if may_inspect and @warned_trays().has(step.tray) =>
      @trays[step.tray - 1].own_warning.clear()
    :strike_out if @reports.any(report => report.tray == step.tray) => return false
    :take_tray | :count_some | :count_up | :hand_back | :recount | :strike_out
      if stage is not none => return @trays[step.tray - 1].apply(step)
    else => return false
  }

  true
}

fn PlainTray.apply(edit self, step: Step) -> Bool {
  may_inspect = step.person >= inspector
  is_sorter = @stage is :claimed and @sorter == step.person
  may_correct = if @stage is :waiting {
    may_inspect or @logger == step.person
  } else {
    @is_held() and may_inspect and not is_sorter
  }

  so_far = step.counts_so_far()
  match step.move {
    :take_tray if @stage is :held and not @correctors.has(step.person) => {
      @stage = :claimed
      @sorter = step.person
    }
    :take_tray => return is_sorter
    :count_some if is_sorter and so_far.good + so_far.rejected <= @parts => @counts = so_far
    :count_up if is_sorter and step.miscount == 0 => {
      @stage = :sorted
      @counts = step.final_counts(@parts)
      @sorted_for.extend(@faults)
      @rejects = (@rejects else 0) + @counts.rejected
    }
    :hand_back if @stage is :claimed and (is_sorter or may_inspect) => {
      @stage = :held
      @sorter = none
      @counts = no_counts
    }
    :recount if may_correct and step.contents() != @parts => {
      @parts = step.contents()
      if @is_held() { @correctors.push(step.person) }
    }
    :strike_out if may_correct and @stage is not :claimed and not @has_come_back =>
      @stage = :struck_out
    else => return false
  }

  if step.move is :count_some | :count_up | :hand_back { @has_new_fault = false }
  true
}

fn PlainMachine.hold_waiting_trays(edit self) {
  for edit tray in @trays {
    if tray.stage is :waiting {
      tray.stage = :held
      tray.held_by = @check_count
      tray.faults = @unfixed
      tray.shown_on = [@check_count]
    }
  }
}

fn PlainMachine.book_in(edit self, number: Int) {
  was = copy @trays[number - 1]
  earliest = @reports.first_where(it => was.lists.has(it.number)) else panic("it's on a list")
  @trays[number - 1] = PlainTray {
    ..was,
    stage: :held,
    parts: was.parts_that_left(),
    sorter: none,
    counts: no_counts,
    held_by: earliest.number,
    faults: earliest.faults,
    has_come_back: true,
    lists: [],
    shown_on: was.lists,
    found_while_back: [],
    own_warning: [],
    held_during: [],
  }

  @before_booking[number] = was
}

// It's out again as it was, on each list that the booking answered. Only its correctors are kept,
// and the faults that were found meanwhile.
fn PlainMachine.cancel(edit self, number: Int) {
  was = copy @before_booking[number]
  left = was.parts_that_left()
  for failure in was.lists { @rows[(failure, number)] = PlainRow { parts: left, left } }
  back = copy @trays[number - 1]
  for failure in back.held_during { _ = @already_held.swap_remove((failure, number)) }
  @trays[number - 1] = PlainTray {
    ..was,
    correctors: back.correctors,
    own_warning: was.own_warning + back.found_while_back,
  }
}

fn PlainMachine.write_report(edit self, tray: Int, fault: Str) {
  last_good = @good.filter(it => it < tray).max()
  var too_late = List<Int>()
  if @trays[tray - 1].was_passed {
    too_late = @numbers_in(:passed).filter(it => it > (last_good else 0))
  }

  if @trays[tray - 1].stage is :sorted { too_late.push(tray) }

  @good.retain(it => not too_late.has(it))
  sorted_near = @numbers_in(:sorted).filter(it => {
    @trays[it - 1].part == @trays[tray - 1].part
      and not @good.any(good => min(it, tray) < good < max(it, tray))
  })

  recalled = sorted_near.filter(it => {
    it != tray and not @trays[it - 1].sorted_for.any(told => is_same_fault(told, fault))
  })

  fetch_back = (too_late + recalled).sorted()
  for listed in fetch_back {
    left = @trays[listed - 1].parts_that_left()
    @trays[listed - 1].lists.push(@check_count)
    @rows[(@check_count, listed)] = PlainRow { parts: left, left }
  }

  @reports.push(PlainReport {
    number: @check_count,
    tray,
    last_good,
    fetch_back,
    sorted_near,
    faults: @unfixed,
  })
}

// The trays that a failure found held, their parts still to sort, and the reports that count them.
pub fn PlainMachine.held_before(self, failure: Int) -> (List<Int>, Int, List<Int>) {
  trays = @already_held.keys().filter(key => key.0 == failure).map(key => key.1).sorted()
  found = trays.map(tray => copy @already_held[(failure, tray)])
  counted_on =
    @reports.map(it => it.number).filter(it => found.any(held => held.counted_on.has(it)))
  (trays, found.sum(it => it.to_sort), counted_on)
}

pub fn PlainMachine.numbers_in(self, stage: Stage) -> List<Int> {
  List.filled_by(@trays.size, i => i + 1).filter(it => @trays[it - 1].stage == stage)
}

pub fn PlainMachine.parts_in(self, stages: [Stage]) -> Int {
  @trays.filter(tray => stages.has(tray.stage)).sum(tray => tray.parts)
}

pub fn without_repeats(faults: [Text]) -> List<Text> {
  var seen = List<Text>()
  for fault in faults {
    if not seen.any(earlier => is_same_fault(earlier, fault)) { seen.push(fault) }
  }

  seen
}
