// Claiming a held tray, counting it, and releasing it or handing it back.
import calls { CallError, Edit, Seen }
import server/backend { Tx }
import ../share/refusals { another_fault }
import ./access
import ./account
import ./account { Signature }
import ./faults
import ./faults { tells_of_every_fault }
import ./invariants { is_valid, stays_name_checks }
import ./new_faults
import ./records { Count, Counts, Sorting, Tray }
import ./state { stamp, State }

export mutation claim_tray(edit db: State, edit tx: Tx, machine_id: Text, number: Int) {
  claim if (old db).trays.row((machine_id, number)) is some(free) and free.status is :held(_) {
    succeeds == every it in free.recounts { not it.while_held or it.remark.made.by != tx.user_id }
  }

  claim if succeeds { is_sorter(tx.user_id, db.trays.row((machine_id, number))) }

  tray = access.tray(db, machine_id, number)
  match tray.status {
    :held(failure) => {
      access.permit_claim(tx, tray)
      sorting = Sorting { failure, sorter: stamp(tx), counts: Counts { good: 0, rejected: 0 } }
      db.trays.put((machine_id, number), Tray { ..tray, status: :claimed(sorting) })
    }
    :claimed(sorting) => if sorting.sorter.by != tx.user_id {
      fail calls.invalid(
        "{account.name_of(db, sorting.sorter.by)} is already sorting tray {number}."
      )
    }
    else => fail calls.invalid("Tray {number} isn't held, so it needs no sorting.")
  }
}

// The counts so far, as a form has them. A zero is a blank field, so it needn't be deleted first.
pub data Entry { good: Count? = none, rejected: Count? = none }

pub fn entry_of(counts: Counts) -> Entry {
  Entry {
    good: if counts.good == 0 { none } else { counts.good },
    rejected: if counts.rejected == 0 { none } else { counts.rejected },
  }
}

// Keeps the counts so far, as over a break. The tray stays held.
export mutation save_counts(
  edit db: State,
  edit tx: Tx,
  machine_id: Text,
  number: Int,
  looked_for: Seen<List<Text>>,
  change: Edit<Entry>,
) -> Entry {
  claim if succeeds and is_valid(old db) {
    (old db).trays.row((machine_id, number))?.status is some(:claimed(so_far))
      and tells_of_every_fault(old db, machine_id, so_far.failure, looked_for.value)
  }

  claim if succeeds { db.new_faults.row((machine_id, number)) is none }

  tray = access.tray(db, machine_id, number)
  sorting = access.own_sorting(tx, tray)
  proof {
    if is_valid(db) { stays_name_checks(db, (machine_id, number)) }
  }

  check_all_shown(db, machine_id, sorting.failure, looked_for.value)
  entry = change.over(entry_of(new_faults.counts_so_far(db, (machine_id, number), sorting)))
  counts = Counts { good: entry.good else 0, rejected: entry.rejected else 0 }
  if counts.good + counts.rejected > tray.parts { fail miscounted(counts, tray.parts) }
  db.trays.put((machine_id, number), Tray {
    ..tray,
    status: :claimed(Sorting { ..sorting, counts }),
  })

  db.new_faults.remove((machine_id, number))
  entry_of(counts)
}

// `looked_for` has the faults that the sorter was shown. No failure lists a tray while it's
// held, so this is the last chance to stop one that wasn't sorted for a fault that's known.
export mutation release(
  edit db: State,
  edit tx: Tx,
  machine_id: Text,
  number: Int,
  looked_for: Seen<List<Text>>,
  counts: Counts,
) {
  spec held = (old db).trays.row((machine_id, number))
  claim if succeeds {
    is_sorter(tx.user_id, held) and held?.parts == counts.good + counts.rejected
  }

  claim if is_valid(old db) and held?.status is some(:claimed(sorting)) {
    succeeds
      == (sorting.sorter.by == tx.user_id
        and held?.parts == counts.good + counts.rejected
        and tells_of_every_fault(old db, machine_id, sorting.failure, looked_for.value))
  }

  claim if succeeds {
    db.trays.row((machine_id, number))?.status is some(:sorted(saved)) and saved.counts == counts
  }

  tray = access.tray(db, machine_id, number)
  failure = access.own_sorting(tx, tray).failure
  check_all_shown(db, machine_id, failure, looked_for.value)
  check_adds_up(counts, tray.parts)
  checks_at_release = db.checks.count_under(machine_id)
  sorting = Sorting { failure, sorter: stamp(tx), counts, checks_at_release }
  db.trays.put((machine_id, number), Tray { ..tray, status: :sorted(sorting) })
  db.new_faults.remove((machine_id, number))
}

fn check_all_shown(db: State, id: Str, failure: Int, shown: [Text]) {
  claim if is_valid(db) and db.checks.row((id, failure)) is not none {
    succeeds == tells_of_every_fault(db, id, failure, shown)
  }

  if not faults.were_all_shown(faults.to_look_for(db, id, failure), shown) {
    // The code tells the page that they've been warned, so that it doesn't stop them again.
    fail calls.invalid(another_fault).with_code("changed_elsewhere")
  }
}

spec fn is_sorter(user_id: Str, tray: Tray?) -> Bool {
  tray?.status is some(:claimed(sorting)) and sorting.sorter.by == user_id
}

fn check_adds_up(counts: Counts, contents: Int) {
  claim succeeds == (counts.good + counts.rejected == contents)

  if counts.good + counts.rejected != contents { fail miscounted(counts, contents) }
}

fn miscounted(counts: Counts, contents: Int) -> CallError {
  counted = counts.good + counts.rejected
  mismatch = "That makes {counted.with_commas()}, but the tray has {contents.with_commas()}."
  calls.invalid("{mismatch} Count again, or ask an inspector to correct its contents.")
}

// Whom someone saw sorting a tray, when they chose to hand it back.
pub data Claim { machine_id: Text, number: Int, sorter: Signature }

// Its counts so far are dropped, since whoever releases a tray answers for all of it.
export mutation hand_back(edit db: State, edit tx: Tx, seen: Seen<Claim>) {
  Claim { machine_id, number, .. } = seen.value
  tray = access.tray(db, machine_id, number)
  sorting = access.sorting_to_hand_back(tx, tray)
  seen.check_unchanged(Claim { machine_id, number, sorter: account.signature(db, sorting.sorter) })
  db.trays.put((machine_id, number), Tray { ..tray, status: :held(sorting.failure) })
  db.new_faults.remove((machine_id, number))
}
