// Rows as an earlier build saved them, which no mutation would save today.
import ./account
import ./already_held
import ./fetching
import ./findings
import ./invariants { has_valid_rows }
import ./new_faults
import ./own_warnings { OwnWarning }
import ./passes
import ./recalls
import ./records {
  Booking, Cancellation, Check, Counts, Machine, Remark, Setup, Sorting, Stamp, Status, Stay, Tray,
}
import ./state { State }

const stamp = Stamp { by: "ida", at: Moment.epoch() }
const remark = Remark { note: "Done", made: stamp }

fn failure(tray: Int, note: Str) -> Check { Check { tray, verdict: :failed, note, made: stamp } }

// A machine that has been fixed since the last of these checks.
fn saved(statuses: [Status], checks: [Check]) -> State {
  var db = State {}
  setup = Setup { name: "L20", part: "Pin", tray_size: 100, check_every: 3 }
  db.names.put("ida", "Ida")
  db.machines.put("m", Machine { setup })
  for i, status in statuses {
    db.trays.put(("m", i + 1), Tray { part: "Pin", parts: 100, logged: stamp, status })
  }

  for i, check in checks { db.checks.put(("m", i + 1), check) }
  db.fixes.put(("m", checks.size), remark)
  db
}

test "an old sorted tray counts as sorted for the faults that were known when it was held" {
  counts = Counts { good: 100, rejected: 0 }
  db = saved(
    [:held(1), :sorted(Sorting { failure: 2, sorter: stamp, counts })],
    [failure(1, "Bore"), failure(1, "Burr"), failure(1, "Crack")],
  )

  expect has_valid_rows(db)
  expect recalls.sorted_trays_to_list(db, "m", 1, each("Bore", "Burr")).is_empty()
  expect recalls.sorted_trays_to_list(db, "m", 1, "Crack") == [2]

  // The failure that first found the crack keeps its list.
  expect passes.to_fetch_back(db, "m", 3).is_empty()
}

test "an old failure on a struck-out tray stays, lists nothing and undoes no pass" {
  pass = Check { tray: 3, verdict: :passed, note: "", made: stamp }
  db = saved([:passed(1), :struck_out(remark), :passed(1)], [pass, failure(2, "Bore")])
  expect has_valid_rows(db)
  expect findings.failure(db, "m", 2).fetch_back.is_empty()
  expect findings.last_good_before(db, "m", 3, 4)?.tray == 3
}

test "the trays on a list that was saved before there were bookings are out" {
  sorted: Status =
    :sorted(Sorting { failure: 2, sorter: stamp, counts: Counts { good: 90, rejected: 10 } })
  pass = Check { tray: 2, verdict: :passed, note: "", made: stamp }
  bore = Check { ..failure(5, "Bore"), was_released: true, recalled: [3, 4] }
  var db = saved(
    [:passed(1), :passed(1), sorted, sorted, :passed(3), :passed(3), :held(4), :held(4)],
    [pass, failure(4, "Burr"), Check { ..pass, tray: 6 }, bore],
  )

  db.fixes.put(("m", 2), remark)
  expect has_valid_rows(db)
  out = fetching.out_trays(db, "m", [1, 2, 3, 4, 5, 6, 7, 8])
  expect out.keys() == [3, 4, 5, 6] and out.values().map(it => it.parts) == [90, 90, 100, 100]
}

test "a cancellation that an earlier build saved gives its tray its own warning too" {
  pass = Check { tray: 1, verdict: :passed, note: "", made: stamp }
  bore = Check { ..failure(2, "Bore"), was_released: true }
  var db =
    saved([:passed(1), :passed(2)], [pass, Check { ..pass, tray: 2 }, bore, failure(2, "Crack")])
  db.fixes.put(("m", 3), remark)
  db.sign_offs.put(("m", 3), remark)
  ended = Stay { status: :passed(2), parts: 100 }
  booking = Booking { ended, made: stamp, checks_before: 3, recounts_before: 0 }
  stay = Stay { status: :held(3), parts: 100 }
  _ = db.trays.update(("m", 2), tray => {
    tray.cancellations = [
      Cancellation { booking, stay, remark, checks_before: 4, bookings_kept: 0 },
    ]
  })

  expect has_valid_rows(db)
  expect own_warnings.on_machine(db, "m") == [OwnWarning { number: 2, faults: ["Crack"] }]
}

test "counts that an earlier build kept through a new fault stay until the next one" {
  sorting = Sorting { failure: 1, sorter: stamp, counts: Counts { good: 90, rejected: 5 } }
  db = saved([:claimed(sorting)], [failure(1, "Burr"), failure(1, "Crack")])
  expect has_valid_rows(db) and new_faults.counts_so_far(db, ("m", 1), sorting) == sorting.counts
  expect new_faults.claimed_trays_to_mark(db, "m", "Crack").is_empty()
  expect new_faults.claimed_trays_to_mark(db, "m", "Bore") == [1]
}

test "two people keep names that an earlier build took to be different" {
  var db = State {}
  db.names.put("first", "Işık")
  db.names.put("second", "IŞIK")
  expect has_valid_rows(db)
  account.set_name(edit db, "second", "IŞIK")
  expect account.set_name(edit db, "second", "ışık") fails _
  expect db.names.all().values() == ["Işık", "IŞIK"]
}

test "the clock says whether an old sorted tray was still held at a later failure" {
  (counts, recorded) = (Counts { good: 100, rejected: 0 }, stamp.at + 2h)
  statuses: List<Status> = [1h, 3h].map(after => {
    :sorted(Sorting { failure: 1, sorter: Stamp { ..stamp, at: stamp.at + after }, counts })
  })

  db = saved(statuses, [failure(2, "Burr"), failure(2, "Crack")])
  expect already_held.at(db, "m", 2, recorded).trays == [2]
}
