// Nobody has looked for a new fault in the parts that a sorter has already counted as good. So a
// failure marks the claimed trays that its fault is new to, and their good counts are 0 until
// they're next saved. It doesn't rewrite those trays, since any number can be claimed, each with
// any number of corrections, and a failure has to fit in one save.
import server/store
import ./faults
import ./faults { found_fault, is_unfixed_at }
import ./invariants { is_valid, stays_name_checks }
import ./records { Counts, Sorting, TrayKey }
import ./state { State }

pub fn counts_so_far(db: State, key: TrayKey, sorting: Sorting) -> Counts {
  if db.new_faults.has(key) { Counts { ..sorting.counts, good: 0 } } else { sorting.counts }
}

// The claimed trays that this fault would be new to, if it were found now.
pub fn claimed_trays_to_mark(db: State, id: Text, fault: Str) -> List<Int> {
  claim if is_valid(db) {
    every number: Int {
      result.has(number) == must_start_again(db, (id, number), fault)
    }
  }

  claim every number in result { db.trays.row((id, number))?.status is some(:claimed(_)) }

  keys = db.trays.all_with_key(it => it.claimed, id).keys()
  prove every key in keys {
    key.0 == id and db.trays.row(key)?.status is some(:claimed(_))
  }

  prove every number: Int {
    keys.has((id, number)) == (db.trays.row((id, number))?.status is some(:claimed(_)))
  }

  claimed = keys.map(key => key.1)
  prove every number: Int { claimed.has(number) == keys.has((id, number)) }
  if claimed.is_empty() { return [] }
  repeats = faults.failures_for(db, id, fault)
  claimed.filter(number => is_untold(db, (id, number), repeats))
}

// Whether the tray's sorter has been told of none of these failures.
fn is_untold(db: State, key: TrayKey, failures: [Int]) -> Bool {
  claim if is_valid(db) and failures.all(it => db.checks.row((key.0, it))?.verdict == :failed) {
    result
      == (db.trays.row(key)?.status is some(:claimed(so_far))
        and every it in failures { not is_unfixed_at(db, key.0, it, so_far.failure) })
  }

  some(:claimed(sorting)) = db.trays.get(key)?.status else return false
  proof {
    if is_valid(db) { stays_name_checks(db, key) }
  }

  first = faults.first_unfixed(db, key.0, sorting.failure)
  failures.all(it => it < first)
}

pub fn mark(edit marks: store.Table<TrayKey, Int>, id: Text, numbers: [Int], failure: Int) {
  claim every key: TrayKey {
    marks.row(key)
      == if key.0 == id and numbers.has(key.1) { failure } else { (old marks).row(key) }
  }

  for done, number in numbers {
    invariant every key: TrayKey {
      marks.row(key)
        == if key.0 == id and numbers[..done].has(key.1) { failure } else { (old marks).row(key) }
    }

    marks.put((id, number), failure)
  }
}

// ## What's proved

// The rule in NOTES.md: the tray is claimed, and this isn't among the faults to look for in it.
pub spec fn must_start_again(db: State, key: TrayKey, fault: Text) -> Bool {
  db.trays.row(key)?.status is some(:claimed(sorting)) and every number: Int {
    not (found_fault(db, key.0, number, fault)
      and is_unfixed_at(db, key.0, number, sorting.failure))
  }
}
