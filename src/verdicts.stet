// What a pass and a failure do to a machine's trays. This is the heart of the app.
import ./records { Status, Tray, TrayKey }
import ./state { Trays }

// Releases the machine's waiting trays, up to and including the one that was measured.
pub fn release_through(edit trays: Trays, machine_id: Text, measured: Int, check: Int) {
  claim every key: TrayKey {
    trays.row(key)
      == moved_if(key.0 == machine_id and key.1 <= measured, (old trays).row(key), :passed(check))
  }

  claim has_same_counts(trays, old trays)

  waiting = trays.all_with_key(it => it.waiting, machine_id).keys()
  for done, key in waiting {
    invariant has_same_counts(trays, old trays)
    invariant every other: TrayKey {
      trays.row(other) == moved_if(
        waiting[..done].has(other) and other.1 <= measured,
        (old trays).row(other),
        :passed(check),
      )
    }

    if key.1 <= measured {
      _ = trays.update(key, tray => { tray.status = :passed(check) })
    }
  }
}

// Holds all of the machine's waiting trays. Which one was measured makes no difference, since the
// fault may have begun anywhere after the last good part, and lasts until it's fixed.
pub fn hold_all(edit trays: Trays, machine_id: Text, failure: Int) {
  claim every key: TrayKey {
    trays.row(key) == moved_if(key.0 == machine_id, (old trays).row(key), :held(failure))
  }

  // Nothing is left for a later pass to release.
  claim trays.count_by(it => it.waiting, machine_id) == 0

  claim has_same_counts(trays, old trays)

  waiting = trays.all_with_key(it => it.waiting, machine_id).keys()
  for done, key in waiting {
    invariant has_same_counts(trays, old trays)
    invariant every other: TrayKey {
      trays.row(other)
        == moved_if(waiting[..done].has(other), (old trays).row(other), :held(failure))
    }

    _ = trays.update(key, tray => { tray.status = :held(failure) })
  }

  // This takes the proof from the rows to the index that counts them.
  prove every key: TrayKey { not trays.rows_with(it => it.waiting, machine_id).has(key) }
}

// A waiting tray that a check covers gets the new status, and any other row stays as it is.
pub spec fn moved_if(is_covered: Bool, row: Tray?, status: Status) -> Tray? {
  if is_covered and row is some(tray) and tray.status is :waiting {
    Tray { ..tray, status }
  } else {
    row
  }
}

pub spec fn has_same_counts(trays: Trays, others: Trays) -> Bool {
  every id: Text { trays.count_in(:under(id)) == others.count_in(:under(id)) }
}
