// Rows as an earlier build saved them, which no mutation would save today.
import ./account
import ./already_held
import ./fetching
import ./findings
import ./invariants { has_valid_rows }
import ./new_faults
import ./own_warnings { OwnWarning }
import ./passes
import ./recalls
import ./records { Booking, Cancellation, Check, Counts, Sorting, Stamp, Status, Stay }
import ./sample_rows { by, idas_check, idas_remark, late, machine_with, sorting_by }
import ./state { State }

fn failure(tray: Int, note: Str) -> Check { idas_check(tray, :failed, note: note) }

test "an old sorted tray counts as sorted for the faults that were known when it was held" {
  db = machine_with(
    [:held(1), :sorted(sorting_by("ann", failure: 2))],
    [failure(1, "Bore"), failure(1, "Burr"), failure(1, "Crack")],
  )

  expect has_valid_rows(db)
  expect recalls.sorted_trays_to_list(db, "m", 1, each("Bore", "Burr")).is_empty()
  expect recalls.sorted_trays_to_list(db, "m", 1, "Crack") == [2]

  // The failure that first found the crack keeps its list.
  expect passes.to_fetch_back(db, "m", 3).is_empty()
}

test "an old failure on a struck-out tray stays, lists nothing and undoes no pass" {
  db = machine_with(
    [:passed(1), :struck_out(idas_remark), :passed(1)],
    [idas_check(3, :passed), failure(2, "Bore")],
  )
  expect has_valid_rows(db)
  expect findings.failure(db, "m", 2).fetch_back.is_empty()
  expect findings.last_good_before(db, "m", 3, 4)?.tray == 3
}

test "the trays on a list that was saved before there were bookings are out" {
  sorted: Status = :sorted(sorting_by("ann", failure: 2))
  bore = Check { ..late(failure(5, "Bore")), recalled: [3, 4] }
  var db = machine_with(
    [:passed(1), :passed(1), sorted, sorted, :passed(3), :passed(3), :held(4), :held(4)],
    [idas_check(2, :passed), failure(4, "Burr"), idas_check(6, :passed), bore],
  )

  db.fixes.put(("m", 2), idas_remark)
  expect has_valid_rows(db)
  out = fetching.out_trays(db, "m", [1, 2, 3, 4, 5, 6, 7, 8])
  expect out.keys() == [3, 4, 5, 6] and out.values().map(it => it.parts) == [90, 90, 100, 100]
}

test "a cancellation that an earlier build saved gives its tray its own warning too" {
  passes = [idas_check(1, :passed), idas_check(2, :passed)]
  var db =
    machine_with([:passed(1), :passed(2)], passes + [late(failure(2, "Bore")), failure(2, "Crack")])
  db.fixes.put(("m", 3), idas_remark)
  db.sign_offs.put(("m", 3), idas_remark)
  ended = Stay { status: :passed(2), parts: 100 }
  booking = Booking { ended, made: by("bo"), checks_before: 3, recounts_before: 0 }
  stay = Stay { status: :held(3), parts: 100 }
  _ = db.trays.update(("m", 2), tray => {
    tray.cancellations = [
      Cancellation { booking, stay, remark: idas_remark, checks_before: 4, bookings_kept: 0 },
    ]
  })

  expect has_valid_rows(db)
  expect own_warnings.on_machine(db, "m") == [OwnWarning { number: 2, faults: ["Crack"] }]
}

test "counts that an earlier build kept through a new fault stay until the next one" {
  sorting = Sorting { ..sorting_by("ann"), counts: Counts { good: 90, rejected: 5 } }
  db = machine_with([:claimed(sorting)], [failure(1, "Burr"), failure(1, "Crack")])
  expect has_valid_rows(db) and new_faults.counts_so_far(db, ("m", 1), sorting) == sorting.counts
  expect new_faults.claimed_trays_to_mark(db, "m", "Crack").is_empty()
  expect new_faults.claimed_trays_to_mark(db, "m", "Bore") == [1]
}

test "two people keep names that an earlier build took to be different" {
  var db = State {}
  db.names.put("first", "Işık")
  db.names.put("second", "IŞIK")
  expect has_valid_rows(db)
  account.set_name(edit db, "second", "IŞIK")
  expect account.set_name(edit db, "second", "ışık") fails _
  expect db.names.all().values() == ["Işık", "IŞIK"]
}

test "the clock says whether an old sorted tray was still held at a later failure" {
  recorded = Moment.epoch() + 2h
  statuses: List<Status> = [1h, 3h].map(after => {
    :sorted(Sorting {
      ..sorting_by("ann"),
      sorter: Stamp { by: "ann", at: Moment.epoch() + after },
    })
  })

  db = machine_with(statuses, [failure(2, "Burr"), failure(2, "Crack")])
  expect already_held.at(db, "m", 2, recorded).trays == [2]
}
