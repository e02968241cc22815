// Which faults a held tray may have, and which of a machine's are still to be fixed.
import ./invariants { is_valid }
import ./names
import ./records { CheckKey, Machine, Sorting }
import ./state { State }

// What this failure found, with any earlier one that hadn't been fixed by then, and any later one,
// since that holds the same trays too.
pub fn to_look_for(db: State, machine_id: Str, failure: Int) -> List<Text> {
  claim if is_valid(db) and db.checks.row((machine_id, failure)) is not none {
    tells_of_every_fault(db, machine_id, failure, result)
  }

  claim every note in result { is_unfixed_fault(db, machine_id, failure, note) }

  first = first_unfixed(db, machine_id, failure)
  checks = numbers_from(first, db.checks.count_under(machine_id))

  // So `found_by` doesn't panic.
  prove if is_valid(db) and db.checks.row((machine_id, failure)) is not none {
    every number in checks { db.checks.row((machine_id, number)) is not none }
  }

  found_by(db, machine_id, checks)
}

// Whether each of these faults is among those that were shown, however it's typed there.
pub fn were_all_shown(faults: [Text], shown: [Text]) -> Bool {
  claim result == every fault in faults { shown.any(note => names.key(note) == names.key(fault)) }

  keys = Set.of(shown.map(note => names.key(note)))
  faults.all(fault => keys.has(names.key(fault)))
}

// The first and last of the checks whose faults a tray's sorter was told to look for. If an earlier
// build released it, that's only known of the faults that had been found when it was held.
pub fn told_of(db: State, id: Str, sorting: Sorting) -> (Int, Int) {
  claim if is_valid(db) and db.checks.row((id, sorting.failure)) is not none {
    every number: Int {
      was_told_of(db, id, sorting, number)
        == (result.0 <= number <= result.1 and db.checks.row((id, number))?.verdict == :failed)
    }
  }

  last = match sorting.checks_before_release() {
    some(checks) => max(checks, sorting.failure)
    none => sorting.failure
  }

  (first_unfixed(db, id, sorting.failure), last)
}

// The numbers of the machine's failures that found this same fault.
pub fn failures_for(db: State, id: Str, fault: Str) -> List<Int> {
  claim if is_valid(db) {
    every number: Int { result.has(number) == found_fault(db, id, number, fault) }
  }

  wanted = names.key(fault)
  var numbers = List<Int>()
  for number in 1..db.checks.count_under(id) + 1 {
    invariant every other: Int {
      numbers.has(other) == (1 <= other < number and found_fault(db, id, other, fault))
    }

    if db.checks.get((id, number)) is some(check)
        and check.verdict is :failed
        and names.key(check.note) == wanted {
      numbers.push(number)
    }
  }

  numbers
}

// The numbers of the machine's failures that are later than one check, and no later than another.
pub fn failures_between(db: State, id: Str, after: Int, through: Int) -> List<Int> {
  claim every number: Int {
    result.has(number)
      == (after < number <= through and db.checks.row((id, number))?.verdict == :failed)
  }

  var numbers = List<Int>()
  for number in after + 1..=through {
    invariant every other: Int {
      numbers.has(other)
        == (after < other < number and db.checks.row((id, other))?.verdict == :failed)
    }

    if db.checks.get((id, number))?.verdict == :failed { numbers.push(number) }
  }

  numbers
}

// What the failures among these checks found. Each fault is named once, in its first wording.
pub fn found_by(db: State, id: Str, checks: [Int]) -> List<Text> {
  claim every number in checks {
    db.checks.row((id, number))?.verdict != :failed
      or result.any(note => found_fault(db, id, number, note))
  }

  claim every note in result { checks.any(number => failed_with(db, id, number, note)) }

  var notes = List<Text>(), keys = Set<Text>()
  for done, number in checks {
    invariant every earlier in checks[..done] {
      if db.checks.row((id, earlier)) is some(found) and found.verdict is :failed {
        keys.has(names.key(found.note))
      }
    }

    invariant every key in keys { notes.any(note => names.key(note) == key) }
    invariant every note in notes { checks.any(it => failed_with(db, id, it, note)) }

    check = db.checks.get((id, number)) else panic("a machine's checks are numbered without gaps")
    if check.verdict is :failed and keys.add(names.key(check.note)) { notes.push(check.note) }
  }

  notes
}

// The numbers of the failures that the machine's next fix will end, oldest first.
pub fn awaiting_fix(db: State, id: Str, machine: Machine) -> List<Int> {
  claim if is_valid(db) and db.machines.row(id) == machine {
    every number: Int { result.has(number) == awaits_fix(db, id, number) }
  }

  claim if is_valid(db) and db.machines.row(id) == machine { result.last() == machine.stopped_by }

  latest = db.checks.count_under(id)
  proof {
    if is_valid(db) {
      prove every number in 1..=latest {
        not awaits_fix(db, id, number) or db.machines.row(id)?.stopped_by == latest
      } by {
        stop_lasts_until_fix(db, id, number, latest)
      }
    }
  }

  if machine.stopped_by is none { return [] }
  numbers_from(first_unfixed(db, id, latest), latest)
}

fn numbers_from(first: Int, last: Int) -> List<Int> {
  claim every number: Int { result.has(number) == (first <= number <= last) }
  claim first > last or result.last() == last

  numbers = List.filled_by(last - first + 1, i => first + i)
  prove every number in first..=last { numbers[number - first] == number }
  numbers
}

// The failure that first stopped the machine, if it was already stopped when it had this one.
pub fn first_unfixed(db: State, id: Str, failure: Int) -> Int {
  claim result <= failure
  claim every number in result..failure { is_unfixed_failure(db, (id, number)) }
  claim if is_valid(db) and db.checks.row((id, failure)) is not none {
    1 <= result and every number in 1..result { not is_unfixed_at(db, id, number, failure) }
  }

  var first = failure
  while is_unfixed_failure(db, (id, first - 1)) {
    invariant every number in first..failure { is_unfixed_failure(db, (id, number)) }

    first -= 1
  }

  proof {
    if is_valid(db) and db.checks.row((id, failure)) is not none {
      prove every number in 1..first { not is_unfixed_at(db, id, number, failure) } by {
        stop_lasts_until_fix(db, id, number, first - 1)
      }
    }
  }

  first
}

fn is_unfixed_failure(db: State, key: CheckKey) -> Bool {
  db.checks.get(key)?.verdict == :failed and not db.fixes.has(key)
}

// ## What's proved

pub spec fn tells_of_every_fault(db: State, id: Text, failure: Int, notes: [Text]) -> Bool {
  every number: Int {
    if db.checks.row((id, number)) is some(check) and is_unfixed_at(db, id, number, failure) {
      notes.any(note => names.key(note) == names.key(check.note))
    }
  }
}

// A booked-in tray is held by the earliest failure that has it out, so this covers the others.
pub proof fn tells_of_later_faults(db: State, id: Text, failure: Int, later: Int, notes: [Text]) {
  require tells_of_every_fault(db, id, failure, notes) and failure <= later
  claim if db.checks.row((id, later)) is some(check) and check.verdict is :failed {
    notes.any(note => names.key(note) == names.key(check.note))
  }
}

// Whether this check is a failure whose fault the sorter of a sorted tray was told to look for.
pub spec fn was_told_of(db: State, id: Text, sorting: Sorting, number: Int) -> Bool {
  is_unfixed_at(db, id, number, sorting.failure)
    and (number <= sorting.checks_at_release or number <= sorting.failure)
}

pub spec fn found_fault(db: State, id: Text, number: Int, fault: Text) -> Bool {
  db.checks.row((id, number)) is some(check)
    and check.verdict is :failed
    and names.key(check.note) == names.key(fault)
}

// The same, in these very words.
spec fn failed_with(db: State, id: Text, number: Int, note: Text) -> Bool {
  db.checks.row((id, number)) is some(check) and check.verdict is :failed and check.note == note
}

spec fn is_unfixed_fault(db: State, id: Text, failure: Int, note: Text) -> Bool {
  any number: Int {
    db.checks.row((id, number))?.note == note and is_unfixed_at(db, id, number, failure)
  }
}

// Whether this check is a failure with no fix since.
pub spec fn awaits_fix(db: State, id: Text, number: Int) -> Bool {
  db.checks.row((id, number))?.verdict == :failed
    and every fixed: Int { fixed < number or db.fixes.row((id, fixed)) is none }
}

// Whether check `number` is a failure that hadn't been fixed by check `then`, as a later one
// hadn't. A fix ends the failure that it's saved under, and all of those before it.
pub spec fn is_unfixed_at(db: State, id: Text, number: Int, then: Int) -> Bool {
  db.checks.row((id, number))?.verdict == :failed and every fixed: Int {
    not (number <= fixed < then) or db.fixes.row((id, fixed)) is none
  }
}

// A stopped machine has no tray that could pass.
proof fn stop_lasts_until_fix(db: State, id: Text, number: Int, then: Int) {
  require is_valid(db) and id.size <= Size.max_items() and 1 <= number <= then <= Int.max_value()
  claim if is_unfixed_at(db, id, number, then) and db.checks.row((id, then)) is not none {
    db.checks.row((id, then))?.verdict == :failed
  }

  if number < then { stop_lasts_until_fix(db, id, number, then - 1) }
}
