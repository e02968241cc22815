// No mutation can save these rows, so the tests put them in by hand, as a faulty build might have.
import ./records { Booking, Cancellation, Stay, Tray }
import ./sample_rows {
  anns_tray, by, idas_check, idas_remark, late, machine_with, setup, sorting_by,
}

test "rows are only accepted if they're numbered from 1 with no gap" {
  (numbers, has_no_gap): (List<Int>, Bool) = each(
    ([], true),
    ([1, 2, 3], true),
    ([2], false),
    ([0, 1], false),
    ([1, 3], false),
    ([1, 2, 4, 5], false),
  )

  var db = State {}
  for key in [(Text("a"), 1), (Text("z"), 1)] + numbers.map(number => (Text("m"), number)) {
    db.trays.put(key, anns_tray(:waiting))
    db.checks.put(key, idas_check(1, :failed))
  }

  expect are_numbered(db.trays) == has_no_gap and are_numbered(db.checks) == has_no_gap
}

// Trays 2 and 4 passed, and then 5 failed. So did tray 1, too late, and then the machine was fixed.
fn sample() -> State {
  sorting = sorting_by("ann", failure: 3)
  statuses: List<Status> = [
    :passed(1), :passed(1), :passed(2), :passed(2),
    :sorted(sorting), :claimed(sorting), :held(3), :struck_out(idas_remark), :waiting,
  ]

  passes = [idas_check(2, :passed), idas_check(4, :passed)]
  machine_with(statuses, passes + [idas_check(5, :failed), late(idas_check(1, :failed))])
}

fn is_accepted(make_edit: fn(edit State)) -> Bool {
  var db = sample()
  make_edit(edit db)
  has_valid_rows(db)
}

fn accepts_tray(number: Int, status: Status) -> Bool {
  is_accepted(db => db.trays.put(("m", number), anns_tray(status)))
}

fn accepts_check(number: Int, check: Check) -> Bool {
  is_accepted(db => db.checks.put(("m", number), check))
}

test "a new shop is accepted, and so is one with every kind of row" {
  expect has_valid_rows(State {}) and has_valid_rows(sample())
  expect not accepts_tray(11, :waiting) and not accepts_check(6, idas_check(7, :failed))
}

test "a pass has to have released the tray that it measured, and none above it" {
  expect not accepts_tray(4, each(:held(3), :struck_out(idas_remark)))
  expect not accepts_check(2, each(idas_check(3, :passed), late(idas_check(4, :passed))))
  expect not accepts_tray(8, each(:passed(2), :passed(3), :passed(5)))
}

test "passes release trays in order, and leave none waiting behind them" {
  expect accepts_tray(3, :struck_out(idas_remark))
  expect not accepts_tray(3, :waiting)
  expect not accepts_tray(1, :passed(2))
}

test "a held tray names a failure" {
  expect not accepts_tray(
    7,
    each(:held(2), :claimed(sorting_by("ann", failure: 2)), :sorted(sorting_by("ann", failure: 5))),
  )
}

test "a failure came too late if a pass had released its tray, and not if it's still unreleased" {
  expect not accepts_check(4, idas_check(1, :failed))
  expect not accepts_check(4, late(idas_check(each(6, 7, 8), :failed)))
  expect not accepts_check(4, idas_check(each(9, 10), :failed))
  expect not accepts_check(3, late(idas_check(5, :failed)))

  // Tray 5 may have been sorted before the last failure, or after it.
  expect accepts_check(4, Check { ..idas_check(5, :failed), was_released: each(false, true) })
}

test "only a failure calls trays back, and only sorted ones that an earlier failure held" {
  expect accepts_check(4, Check { ..late(idas_check(1, :failed)), recalled: [5] })
  expect not accepts_check(4, Check {
    ..late(idas_check(1, :failed)),
    recalled: [5, each(4, 6, 10)],
  })

  expect not accepts_check(3, Check { ..idas_check(5, :failed), recalled: [5] })
  expect not accepts_check(2, Check { ..idas_check(4, :passed), recalled: [5] })
}

fn booked_in(passed: Int, checks_before: Int, held: Int) -> Tray {
  ended = Stay { status: :passed(passed), parts: 100 }
  booking = Booking { ended, made: by("bo"), checks_before, recounts_before: 0 }
  Tray { ..anns_tray(:held(held)), bookings: [booking] }
}

test "a tray that has come back is held by a failure, and its own pass had been undone" {
  (checks_before, held) = (each(3, 4, 5), each(2, 4))
  expect is_accepted(db => db.trays.put(("m", 4), booked_in(2, checks_before, held)))
    == (checks_before == 4 and held == 4)
}

test "a tray that came back twice was sorted for a failure in between" {
  (between, is_right): (Status, Bool) = each(
    (:sorted(sorting_by("ann", failure: 4)), true),
    (:sorted(sorting_by("ann", failure: 2)), false),
    (:passed(2), false),
  )
  var tray = booked_in(2, 4, 4)
  tray.bookings.push(Booking { ..tray.bookings[0], ended: Stay { status: between, parts: 100 } })
  expect is_accepted(db => db.trays.put(("m", 4), tray)) == is_right
}

test "a cancellation names real checks" {
  (checks_before, held) = (each(4, 5), each(4, 5))
  back = booked_in(2, 4, held)
  cancellation = Cancellation {
    booking: back.bookings[0],
    stay: back.latest_stay(),
    remark: idas_remark,
    checks_before,
    bookings_kept: 0,
  }

  out = Tray { ..anns_tray(:passed(2)), cancellations: [cancellation] }
  expect is_accepted(db => db.trays.put(("m", 4), out)) == (checks_before == 4 and held == 4)
}

test "a failure on a tray that's back and held calls back no tray whose pass stands" {
  // Check 4 undid the pass on tray 4 alone. Tray 3 has come back since, and has then failed.
  recalled = each(4, 2)
  expect is_accepted(db => {
    db.checks.put(("m", 4), late(idas_check(4, :failed)))
    db.trays.put(("m", 3), booked_in(2, 4, 4))
    db.checks.put(("m", 5), Check { ..idas_check(3, :failed), recalled: [recalled] })
    db.fixes.put(("m", 5), idas_remark)
  }) == (recalled == 4)
}

test "a waiting tray has the part of a running machine, and a pass never releases another part" {
  expect not is_accepted(db => db.machines.put("m", Machine { setup, is_retired: true }))
  expect not is_accepted(db => db.machines.remove("m"))
  number = each(3, 9)
  expect not is_accepted(db => _ = db.trays.update(("m", number), tray => { tray.part = "Bush" }))
}

test "a machine is stopped by its latest failure, just as long as that has no fix" {
  (stopped_by, has_fix, last): (Int?, Bool, Status) =
    (each(none, 2, 3, 4), each(false, true), each(:held(4), :waiting))
  expect is_accepted(db => {
    db.machines.put("m", Machine { setup, stopped_by })
    db.trays.put(("m", 9), anns_tray(last))
    if not has_fix { db.fixes.remove(("m", 4)) }
  }) == if has_fix { stopped_by is none } else { stopped_by == 4 and last is :held(_) }
}

test "a fix is for a failure" {
  expect not is_accepted(db => db.fixes.put(("m", each(2, 5)), idas_remark))
}
