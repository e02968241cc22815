// Nobody has looked for a new fault in the parts that a sorter has already counted as good. So a
// failure marks the claimed trays that its fault is new to, and their good counts are 0 until
// they're next saved. It doesn't rewrite those trays, since any number can be claimed, each with
// any number of corrections, and a failure has to fit in one save.
import server/store
import ./faults
import ./faults { is_new_to }
import ./invariants { is_valid, stays_name_checks }
import ./records { Counts, Sorting, TrayKey }
import ./state { State }

pub fn counts_so_far(db: State, key: TrayKey, sorting: Sorting) -> Counts {
  if db.new_faults.has(key) { Counts { ..sorting.counts, good: 0 } } else { sorting.counts }
}

// The claimed trays that this fault would be new to, if it were found now.
pub fn trays_for(db: State, id: Text, fault: Str) -> List<Int> {
  claim if is_valid(db) {
    every number: Int {
      result.has(number) == must_start_again(db, (id, number), fault)
    }
  }

  claimed = db.trays.all_with_key(it => it.claimed, id).to_list()
  if claimed.is_empty() { return [] }
  repeats = faults.failures_for(db, id, fault)
  var numbers = List<Int>()
  for done, (key, tray) in claimed {
    invariant if is_valid(db) {
      every number in numbers { must_start_again(db, (id, number), fault) }
    }

    invariant if is_valid(db) {
      every i in 0..done {
        numbers.has(claimed[i].0.1) or not must_start_again(db, claimed[i].0, fault)
      }
    }

    proof {
      if is_valid(db) { stays_name_checks(db, key) }
    }

    if tray.status is :claimed(sorting)
        and not faults.covers_any(db, id, sorting.failure, repeats) {
      numbers.push(key.1)
    }
  }

  numbers
}

pub fn mark(edit marks: store.Table<TrayKey, Int>, id: Text, numbers: [Int], failure: Int) {
  claim every key: TrayKey {
    marks.row(key)
      == if key.0 == id and numbers.has(key.1) { failure } else { (old marks).row(key) }
  }

  for done, number in numbers {
    invariant every key: TrayKey {
      marks.row(key)
        == if key.0 == id and numbers[..done].has(key.1) { failure } else { (old marks).row(key) }
    }

    marks.put((id, number), failure)
  }
}

// ## What's proved

// The rule in NOTES.md: the tray is claimed, and this isn't among the faults to look for in it.
pub spec fn must_start_again(db: State, key: TrayKey, fault: Text) -> Bool {
  db.trays.row(key)?.status is some(:claimed(sorting))
    and is_new_to(db, key.0, sorting.failure, fault)
}
