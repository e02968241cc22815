// These tests break each rule on purpose. The mutations never do, so nothing else would notice if a
// rule were weakened or removed.
import server/saved_state
import ./records {
  Booking, Cancellation, Check, Machine, Recount, Remark, Setup, Sorting, Status, Stay, Tray,
  TrayKey, TraySignOff, Verdict,
}
import ./sample_rows { anns_tray, by, idas_check, late, machine_with, setup, sorting_by }

// The machine "m" has trays 1 and 2 waiting, "idle" has none, and "stopped" has tray 1 held.
fn sample_state() -> State {
  var sample = machine_with([:waiting, :waiting], [])
  sample.machines.insert("idle", Machine { setup: Setup { ..setup, name: "Idle" } })
  sample.machines.insert("stopped", Machine {
    setup: Setup { ..setup, name: "Stopped" },
    stopped_by: 1,
  })

  sample.trays.insert(("stopped", 1), anns_tray(:held(1)))
  sample.checks.insert(("stopped", 1), idas_check(1, :failed))
  sample
}

// Returns the name of the rule that stops `user_id` from making this edit, or "" if none does.
fn broken_rule(user_id: Str, role: Role, make_edit: fn(edit State)) -> Text {
  broken_rule_from(sample_state(), user_id, role, make_edit)
}

fn broken_rule_from(before: State, user_id: Str, role: Role, make_edit: fn(edit State)) -> Text {
  var after = copy before, tx = saved_state.fake_tx(user_id, Moment.epoch(), role.rank())
  make_edit(edit after)
  saved_state.run_rules(before, after, edit tx)
  if tx.broken_rule is some(rule) { "{rule.text()}" } else { "" }
}

test "only a supervisor can set someone else's name" {
  rule = "only a supervisor can set someone else's name"
  expect broken_rule("ann", :operator, db => db.names.put("ann", "Ann")) == ""
  expect broken_rule("bo", :inspector, db => db.names.put("ann", "Ann")) == rule
  expect broken_rule("bo", :supervisor, db => db.names.put("ann", "Ann")) == ""
}

test "nobody is given a name that someone else has" {
  rule = "nobody is given a name that someone else has"
  var before = sample_state()
  before.names.put("ann", "Ann")
  expect broken_rule_from(before, "ann", :operator, db => db.names.put("ann", "ANN")) == ""
  expect broken_rule_from(before, "bo", :operator, db => db.names.put("bo", "Ann B")) == ""
  expect broken_rule_from(before, "bo", :supervisor, db => db.names.put("bo", "ANN")) == rule
  expect broken_rule_from(before, "bo", :operator, db => db.names.put("bo", "An\u{200b}n")) == rule
  expect broken_rule_from(before, "bo", :operator, db => db.names.put("bo", "\u{202e}nnA")) == rule
}

test "a machine is changed only by those whose job it is, and is never deleted" {
  rule = "a machine is changed only by those whose job it is, and is never deleted"
  changed = Machine { setup: Setup { ..setup, name: "L32" } }
  retired = Machine { setup, is_retired: true }
  expect broken_rule("bo", :inspector, db => db.machines.put("m", changed)) == ""
  expect broken_rule("bo", :operator, db => db.machines.put("m", changed)) == rule
  expect broken_rule("bo", :supervisor, db => db.machines.put("new", changed)) == ""
  expect broken_rule("bo", :inspector, db => db.machines.put("new", changed)) == rule
  expect broken_rule("bo", :inspector, db => db.machines.put("m", retired)) == rule
  expect broken_rule("bo", :supervisor, db => db.machines.remove("m")) == rule
}

test "no machine is given a name that another has" {
  (name, is_free): (Text, Bool) =
    each(("Id\u{ad}le", false), ("\u{202e}eldI", false), ("Idle 2", true))
  named = Machine { setup: Setup { ..setup, name } }
  expect broken_rule("bo", :supervisor, db => db.machines.put(each("m", "new"), named))
    == if is_free { "" } else { "no machine is given a name that another has" }
}

test "a machine with trays waiting keeps its part and isn't retired" {
  rule = "a machine with trays waiting keeps its part and isn't retired"
  renamed = Setup { ..setup, name: "L32" }
  changed = each(
    Machine { setup: Setup { ..renamed, part: "Bush" } },
    Machine { setup: renamed, is_retired: true },
  )
  expect broken_rule("bo", :supervisor, db => db.machines.put("idle", changed)) == ""
  expect broken_rule("bo", :supervisor, db => db.machines.put("m", changed)) == rule
}

test "a machine notes which checks came before its part was changed" {
  rule = "a machine notes which checks came before its part was changed"
  (is_changed, noted) = (each(false, true), each(0, 1, 2))
  expect broken_rule("ida", :inspector, db => {
    _ = db.machines.update("stopped", machine => {
      if is_changed { machine.setup.part = "Bush" }
      machine.checks_before_part = noted
    })
  }) == if noted == Int(is_changed) { "" } else { rule }
}

test "trays are logged in order and in one's own name, and are never deleted" {
  rule = "trays are logged in order and in one's own name, and are never deleted"
  tray = anns_tray(:waiting)
  expect broken_rule("ann", :operator, db => db.trays.put(("m", 3), tray)) == ""
  expect broken_rule("bo", :supervisor, db => db.trays.put(("m", 3), tray)) == rule
  expect broken_rule("ann", :operator, db => db.trays.put(("m", each(0, 4)), tray)) == rule
  expect broken_rule("ann", :operator, db => db.trays.put(("nowhere", 1), tray)) == rule
  expect broken_rule("ann", :supervisor, db => db.trays.remove(("m", 2))) == rule

  other_part = Tray { ..tray, part: "Bush" }
  expect broken_rule("ann", :operator, db => db.trays.put(("m", each(2, 3)), other_part)) == rule

  relogged = Tray { ..tray, logged: by("bo") }
  expect broken_rule("bo", :supervisor, db => db.trays.put(("m", 2), relogged)) == rule

  var retired = sample_state()
  _ = retired.machines.update("idle", machine => { machine.is_retired = true })
  expect broken_rule_from(retired, "ann", :operator, db => db.trays.put(("idle", 1), tray)) == rule
}

// Records Ida's check of tray 1 on "m", and gives that machine's two trays these statuses.
fn force_check(edit db: State, verdict: Verdict, first: Status, second: Status) {
  db.checks.put(("m", 1), idas_check(1, verdict))
  db.trays.put(("m", 1), anns_tray(first))
  db.trays.put(("m", 2), anns_tray(second))
  if verdict is :failed { db.machines.put("m", Machine { setup, stopped_by: 1 }) }
}

fn broken_by_check(verdict: Verdict, first: Status, second: Status) -> Text {
  broken_rule("ida", :inspector, db => force_check(edit db, verdict, first, second))
}

const step_rule = "a tray is only released by a pass, or by its one sorter"

test "a tray is only released by a pass that covers it, and only held by a failure" {
  expect broken_by_check(:passed, :passed(1), :waiting) == ""
  expect broken_by_check(:failed, :held(1), :held(1)) == ""
  expect broken_by_check(:passed, :passed(1), each(:passed(1), :held(1))) == step_rule
  expect broken_by_check(:failed, :passed(1), :held(1)) == step_rule

  unchecked = anns_tray(each(:passed(1), :held(1)))
  expect broken_rule("ann", :supervisor, db => db.trays.put(("m", each(1, 3)), unchecked))
    == step_rule
}

test "a pass never releases a held tray, and a stopped machine's new tray is held" {
  expect broken_rule("ida", :inspector, db => {
    db.checks.put(("stopped", 2), idas_check(1, :passed))
    db.trays.put(("stopped", 1), anns_tray(:passed(2)))
  }) == step_rule

  expect broken_rule("ann", :operator, db => db.trays.put(("stopped", 2), anns_tray(:held(1))))
    == ""
  expect broken_rule("ann", :operator, db => db.trays.put(("stopped", 2), anns_tray(:waiting)))
    == step_rule
}

test "a sorted tray notes which checks came before its release" {
  rule = "a sorted tray notes which checks came before its release"
  var before = sample_state()
  before.trays.put(("stopped", 1), anns_tray(:claimed(sorting_by("ann"))))
  checks_at_release = each(0, 1, 2)
  sorted = anns_tray(:sorted(Sorting { ..sorting_by("ann"), checks_at_release }))
  expect broken_rule_from(before, "ann", :operator, db => db.trays.put(("stopped", 1), sorted))
    == if checks_at_release == 1 { "" } else { rule }
}

test "a new fault stays on a claimed tray until its sorter counts again, or the claim ends" {
  rule = "a new fault stays on a claimed tray until its sorter counts again, or the claim ends"
  (key, status): (TrayKey, Status) = (("stopped", 1), each(:held(1), :claimed(sorting_by("ann"))))
  var before = sample_state()
  before.trays.put(key, anns_tray(status))
  expect broken_rule_from(before, "ida", :inspector, db => db.new_faults.put(key, 1)) == rule
  expect broken_rule_from(before, "ida", :inspector, db => {
    db.checks.put(("stopped", 2), idas_check(1, :failed))
    _ = db.machines.update("stopped", machine => { machine.stopped_by = 2 })
    db.new_faults.put(key, 2)
  }) == if status is :claimed(_) { "" } else { rule }

  before.trays.put(key, anns_tray(:claimed(sorting_by("ann"))))
  before.new_faults.put(key, 1)
  expect broken_rule_from(before, "ann", :operator, db => db.new_faults.remove(key)) == ""
  expect broken_rule_from(before, "bo", :supervisor, db => db.new_faults.remove(key)) == rule
  is_removed = each(false, true)
  expect broken_rule_from(before, "ida", :inspector, db => {
    db.trays.put(key, anns_tray(:held(1)))
    if is_removed { db.new_faults.remove(key) }
  }) == if is_removed { "" } else { rule }
}

// Whether someone may give a tray of the stopped machine this status, when it has that one.
fn may_step(user_id: Str, role: Role, from: Status, to: Status) -> Bool {
  var before = sample_state()
  before.trays.put(("stopped", 1), anns_tray(from))
  broken_rule_from(before, user_id, role, db => db.trays.put(("stopped", 1), anns_tray(to)))
    != step_rule
}

test "an old failure can't hold a tray that has been waiting since" {
  expect not may_step("ida", :inspector, :waiting, :held(1))
}

test "a held tray has one sorter, and only they can release it" {
  (anns, bos) = (sorting_by("ann"), sorting_by("bo"))
  expect may_step("ann", :operator, :held(1), :claimed(anns))
  expect may_step("ann", :operator, :claimed(anns), :sorted(anns))
  expect may_step("ann", :operator, :claimed(anns), :held(1))
  expect may_step("bo", :inspector, :claimed(anns), :held(1))

  expect not may_step("bo", :operator, :claimed(anns), :held(1))
  expect not may_step("bo", :supervisor, :held(1), each(:claimed(anns), :sorted(bos), :waiting))
  expect not may_step(
    "bo",
    :supervisor,
    :claimed(anns),
    each(:claimed(bos), :sorted(bos), :sorted(anns)),
  )
  expect not may_step(
    "ann",
    :supervisor,
    each(:sorted(anns), :passed(1)),
    each(:held(1), :claimed(anns)),
  )
}

test "a held tray stays with the failure that held it" {
  (anns, moved) = (sorting_by("ann"), sorting_by("ann", failure: 2))
  expect not may_step("ann", :operator, :held(1), :claimed(moved))
  expect not may_step(
    "ann",
    :operator,
    :claimed(anns),
    each(:claimed(moved), :sorted(moved), :held(2)),
  )
}

test "only an unreleased tray that nobody is sorting can be struck out" {
  struck: Status = :struck_out(Remark { note: "Logged twice", made: by("bo") })
  expect may_step("bo", :inspector, each(:waiting, :held(1)), struck)
  expect not may_step("bo", :operator, each(:waiting, :held(1)), struck)
  expect not may_step("ida", :inspector, :waiting, struck)
  expect not may_step("bo", :supervisor, each(:passed(1), :claimed(sorting_by("ann"))), struck)
  expect not may_step("bo", :supervisor, struck, :waiting)
}

test "a measured tray isn't struck out, and any other held one stays with its failure" {
  rule = "a measured tray isn't struck out, and any other held one stays with its failure"
  var before = sample_state()
  before.trays.put(("stopped", 2), anns_tray(:held(1)))
  (number, struck_from): (Int, Int?) = (each(1, 2), each(none, 1, 2))
  struck = Tray { ..anns_tray(struck_by("ida")), struck_from }
  expect broken_rule_from(
    before,
    "ida",
    :inspector,
    db => db.trays.put(("stopped", number), struck),
  ) == if number == 2 and struck_from == 1 { "" } else { rule }

  // Nor can it be taken off the report later.
  before.trays.put(("stopped", 2), Tray { ..struck, struck_from: 1 })
  expect broken_rule_from(before, "ida", :inspector, db => db.trays.put(("stopped", 2), struck))
    == if struck_from == 1 { "" } else { rule }
}

fn bos_recount(while_held: Bool) -> Recount {
  Recount {
    was: 100,
    became: 98,
    remark: Remark { note: "Weighed it", made: by("bo") },
    while_held,
  }
}

fn broken_by_recount(user_id: Str, role: Role, status: Status, recounts: List<Recount>) -> Text {
  var before = sample_state()
  before.trays.put(("stopped", 1), anns_tray(status))
  recounted = Tray { ..anns_tray(status), parts: 98, recounts }
  broken_rule_from(before, user_id, role, db => db.trays.put(("stopped", 1), recounted))
}

test "a tray's contents only change by a signed correction, and never by its sorter" {
  rule = "a tray's contents only change by a signed correction, and never by its sorter"
  bos = bos_recount(true)
  expect broken_by_recount("bo", :inspector, :claimed(sorting_by("ann")), [bos]) == ""
  expect broken_by_recount("bo", :supervisor, each(:claimed(sorting_by("bo")), :passed(1)), [bos])
    == rule
  expect broken_by_recount("bo", :operator, :held(1), [bos]) == rule
  expect broken_by_recount("bo", :operator, :waiting, [bos_recount(false)]) == rule
  expect broken_by_recount("ida", :inspector, :held(1), [bos]) == rule
  expect broken_by_recount("bo", :inspector, :held(1), []) == rule

  // The record has to be true, and to be the only one that's added.
  untrue = each(Recount { ..bos, was: 99 }, Recount { ..bos, became: 99 }, bos_recount(false))
  expect broken_by_recount("bo", :inspector, :held(1), [untrue]) == rule
  expect broken_by_recount("bo", :inspector, :held(1), [bos, bos]) == rule
  expect broken_by_recount("bo", :inspector, :waiting, [bos]) == rule

  // Nor can someone become a tray's sorter and change its contents in one go.
  claimed = Tray { ..anns_tray(:claimed(sorting_by("bo"))), parts: 98, recounts: [bos] }
  expect broken_rule("bo", :inspector, db => db.trays.put(("stopped", 1), claimed)) == rule
}

test "nobody sorts a tray whose contents they corrected while it was held" {
  rule = "nobody sorts a tray whose contents they corrected while it was held"
  (sorter, while_held) = (each("ann", "bo"), each(false, true))
  corrected = Tray { ..anns_tray(:held(1)), parts: 98, recounts: [bos_recount(while_held)] }
  var before = sample_state()
  before.trays.put(("stopped", 1), corrected)
  claimed = Tray { ..corrected, status: :claimed(sorting_by(sorter)) }
  expect broken_rule_from(before, sorter, :supervisor, db => db.trays.put(("stopped", 1), claimed))
    == if sorter == "bo" and while_held { rule } else { "" }
}

test "a machine's waiting trays fit in one save" {
  rule = "a machine's waiting trays fit in one save"
  is_over = each(false, true)
  expected = if is_over { rule } else { "" }

  var crowded = sample_state()
  last = if is_over { 2_001 } else { 2_000 }
  for number in 3..last { crowded.trays.insert(("m", number), anns_tray(:waiting)) }
  expect broken_rule_from(
    crowded,
    "ann",
    :operator,
    db => db.trays.put(("m", last), anns_tray(:waiting)),
  ) == expected

  anns = Recount { was: 100, became: 98, remark: Remark { note: "Weighed it", made: by("ann") } }
  var corrected = sample_state()
  earlier = List.filled(if is_over { 10 } else { 9 }, anns)
  corrected.trays.put(("m", 1), Tray { ..anns_tray(:waiting), recounts: earlier })
  again = Tray { ..anns_tray(:waiting), parts: 98, recounts: earlier + [anns] }
  expect broken_rule_from(corrected, "ann", :operator, db => db.trays.put(("m", 1), again))
    == expected
}

test "only an inspector records a check, and it never changes" {
  rule = "only an inspector records a check, and it never changes"
  expect broken_rule("ida", :operator, db => force_check(edit db, :passed, :passed(1), :waiting))
    == rule
  expect broken_rule("bo", :inspector, db => force_check(edit db, :passed, :passed(1), :waiting))
    == rule
  expect broken_rule(
    "ida",
    :supervisor,
    db => db.checks.put(("stopped", 1), idas_check(1, :passed)),
  ) == rule
  expect broken_rule("ida", :supervisor, db => db.checks.remove(("stopped", 1))) == rule
  expect broken_rule("ida", :inspector, db => db.checks.put(("idle", 1), idas_check(1, :failed)))
    == rule
}

test "a new check takes its machine's next number" {
  rule = "a new check takes its machine's next number"
  number = each(2, 3, 0, -1)
  expect broken_rule("ida", :inspector, db => {
    db.checks.put(("stopped", number), idas_check(1, :failed))
    _ = db.machines.update("stopped", machine => { machine.stopped_by = number })
  }) == if number == 2 { "" } else { rule }
}

test "a check misses none of its trays" {
  rule = "a check misses none of its trays"
  expect broken_by_check(:passed, :waiting, :waiting) == rule
  expect broken_by_check(:failed, :held(1), :waiting) == rule
  expect broken_rule("ida", :inspector, db => {
    force_check(edit db, :failed, :held(1), :held(1))
    db.machines.put("m", Machine { setup })
  }) == rule
}

test "a check can't strike out a tray that it should hold or release" {
  rule = "the waiting trays that a check covers are released or held by it"
  expect broken_by_check(:failed, :held(1), struck_by("ida")) == rule
  expect broken_rule("ida", :inspector, db => {
    force_check(edit db, :passed, struck_by("ida"), :passed(1))
    db.checks.put(("m", 1), idas_check(2, :passed))
  }) == rule
}

const measured_rule =
  "a pass releases the waiting tray that it measured, and a check says if it came too late"

// "m" after tray 1 has passed and tray 2 has been held, and the fix. Tray 2 then has this status.
fn after_a_stop(second: Status) -> State {
  var sample = sample_state()
  sample.trays.put(("m", 1), anns_tray(:passed(1)))
  sample.trays.put(("m", 2), anns_tray(second))
  sample.checks.put(("m", 1), idas_check(1, :passed))
  sample.checks.put(("m", 2), idas_check(2, :failed))
  sample.fixes.put(("m", 2), Remark { note: "New insert", made: by("bo") })
  sample
}

fn sorted_after_stop() -> Status { :sorted(sorting_by("ann", failure: 2)) }
fn struck_by(user_id: Str) -> Status { :struck_out(Remark { note: "Twice", made: by(user_id) }) }

test "a pass releases the tray that it measured, which has to have been waiting" {
  expect broken_by_check(:passed, struck_by("ida"), :waiting) == measured_rule

  before = after_a_stop(each(:held(2), sorted_after_stop(), struck_by("ida")))
  pass = Check { ..idas_check(each(1, 2), :passed), was_released: each(false, true) }
  expect broken_rule_from(before, "ida", :inspector, db => db.checks.put(("m", 3), pass))
    == measured_rule
}

test "a check says that its tray had been released if it had, and only then" {
  claimed: Status = :claimed(sorting_by("ann", failure: 2))
  (tray, second, is_released): (Int, Status, Bool) = each(
    (1, :held(2), true),
    (2, sorted_after_stop(), true),
    (2, :held(2), false),
    (2, claimed, false),
  )

  was_released = each(false, true)
  expect broken_rule_from(after_a_stop(second), "ida", :inspector, db => {
    db.checks.put(("m", 3), Check { ..idas_check(tray, :failed), was_released })
    db.machines.put("m", Machine { setup, stopped_by: 3 })
  }) == if was_released == is_released { "" } else { measured_rule }
}

test "no check measures a struck-out tray" {
  was_released = each(false, true)
  expect broken_rule_from(after_a_stop(struck_by("ida")), "ida", :inspector, db => {
    db.checks.put(("m", 3), Check { ..idas_check(2, :failed), was_released })
    db.machines.put("m", Machine { setup, stopped_by: 3 })
  }) == if was_released { measured_rule } else { "no check measures a struck-out tray" }
}

test "a check of a waiting tray can't say that it came too late" {
  (verdict, first, second): (Verdict, Status, Status) =
    each((:passed, :passed(1), :waiting), (:failed, :held(1), :held(1)))
  expect broken_rule("ida", :inspector, db => {
    force_check(edit db, verdict, first, second)
    db.checks.put(("m", 1), Check { ..idas_check(1, verdict), was_released: true })
  }) == measured_rule
}

test "a machine is stopped from a failure until someone signs for its fix" {
  rule = "a machine is stopped from a failure until someone signs for its fix"
  running = Machine { setup: Setup { ..setup, name: "Stopped" } }
  expect broken_rule("bo", :supervisor, db => db.machines.put("stopped", running)) == rule

  expect broken_rule("bo", :supervisor, db => db.machines.put("m", Machine {
    setup,
    stopped_by: 1,
  })) == rule

  signer = each("bo", "ann")
  expect broken_rule("bo", :operator, db => {
    db.fixes.put(("stopped", 1), Remark { note: "New insert", made: by(signer) })
    db.machines.put("stopped", running)
  }) == if signer == "bo" { "" } else { rule }
}

test "a fix is only saved for the failure that has its machine stopped, and ends that stop" {
  rule = "a machine is stopped from a failure until someone signs for its fix"
  fix = Remark { note: "New insert", made: by("bo") }
  var twice_failed = sample_state()
  twice_failed.checks.put(("stopped", 2), idas_check(1, :failed))
  _ = twice_failed.machines.update("stopped", machine => { machine.stopped_by = 2 })

  // An earlier failure, one that hasn't happened yet, a running machine and an unknown one.
  stray: CheckKey = each(("stopped", 1), ("stopped", 3), ("m", 1), ("nowhere", 1))
  expect broken_rule_from(twice_failed, "bo", :operator, db => db.fixes.put(stray, fix)) == rule

  is_restarted = each(false, true)
  expect broken_rule_from(twice_failed, "bo", :operator, db => {
    db.fixes.put(("stopped", 2), fix)
    if is_restarted {
      _ = db.machines.update("stopped", machine => { machine.stopped_by = none })
    }
  }) == if is_restarted { "" } else { rule }
}

test "a failure that has been fixed can't stop its machine again" {
  stopped = Machine { setup, stopped_by: 2 }
  expect broken_rule_from(
    after_a_stop(:held(2)),
    "ida",
    :supervisor,
    db => db.machines.put("m", stopped),
  ) == "a machine is stopped from a failure until someone signs for its fix"
}

test "a fix never changes" {
  rule = "a machine is stopped from a failure until someone signs for its fix"
  before = after_a_stop(:held(2))
  reworded = Remark { note: "New tool", made: by("bo") }
  expect broken_rule_from(before, "bo", :supervisor, db => db.fixes.put(("m", 2), reworded)) == rule
  expect broken_rule_from(before, "bo", :supervisor, db => db.fixes.remove(("m", 2))) == rule
}

test "only an inspector signs off a list, and that never changes" {
  rule = "only an inspector signs off a list, and that never changes"
  var before = after_a_stop(sorted_after_stop())
  before.checks.put(
    ("m", 3),
    each(
      Check { ..idas_check(1, :failed), was_released: true },
      Check { ..idas_check(1, :failed), recalled: [2] },
    ),
  )

  idas = Remark { note: "Scrapped", made: by("ida") }
  expect broken_rule_from(before, "ida", :inspector, db => db.sign_offs.put(("m", 3), idas)) == ""
  expect broken_rule_from(before, "ida", :operator, db => db.sign_offs.put(("m", 3), idas)) == rule
  expect broken_rule_from(before, "bo", :supervisor, db => db.sign_offs.put(("m", 3), idas)) == rule

  // A pass, a failure with no list, and one that hasn't happened yet.
  stray: CheckKey = ("m", each(1, 2, 4))
  expect broken_rule_from(before, "ida", :inspector, db => db.sign_offs.put(stray, idas)) == rule

  before.sign_offs.put(("m", 3), Remark { ..idas, note: "Sorted again" })
  expect broken_rule_from(before, "ida", :inspector, db => db.sign_offs.put(("m", 3), idas)) == rule
  expect broken_rule_from(before, "ida", :supervisor, db => db.sign_offs.remove(("m", 3))) == rule
}

test "a booking is signed, holds the parts that left, and keeps the record of their release" {
  rule = "a booking is signed, holds the parts that left, and keeps the record of their release"
  var before = after_a_stop(sorted_after_stop())
  before.checks.put(("m", 3), Check { ..idas_check(2, :failed), was_released: true })
  ended = Stay { status: sorted_after_stop(), parts: 100 }
  bos = Booking { ended, made: by("bo"), checks_before: 3, recounts_before: 0 }
  back = Tray { ..anns_tray(:held(3)), parts: 90, bookings: [bos] }
  expect broken_rule_from(before, "bo", :operator, db => db.trays.put(("m", 2), back)) == ""

  for untrue in [
    Tray { ..back, parts: 100 },
    Tray { ..back, status: :held(2) },
    Tray { ..back, bookings: [bos, bos] },
    Tray { ..back, bookings: [Booking { ..bos, made: by("ann") }] },
    Tray { ..back, bookings: [Booking { ..bos, checks_before: 2 }] },
    Tray { ..back, bookings: [Booking { ..bos, recounts_before: 1 }] },
    Tray { ..back, bookings: [Booking { ..bos, ended: Stay { status: :passed(1), parts: 90 } }] },
  ] {
    expect broken_rule_from(before, "bo", :supervisor, db => db.trays.put(("m", 2), untrue)) == rule
  }

  // Nor can it be dropped or altered later.
  before.trays.put(("m", 2), back)
  altered = Tray { ..back, bookings: each([], [Booking { ..bos, checks_before: 4 }]) }
  expect broken_rule_from(before, "bo", :supervisor, db => db.trays.put(("m", 2), altered)) == rule
}

test "only an inspector cancels a booking, which is kept, and leaves its tray as it was released" {
  rule =
    "only an inspector cancels a booking, which is kept, and leaves its tray as it was released"
  var before = after_a_stop(sorted_after_stop())
  before.checks.put(("m", 3), Check { ..idas_check(2, :failed), was_released: true })
  ended = Stay { status: sorted_after_stop(), parts: 100 }
  booking = Booking { ended, made: by("bo"), checks_before: 3, recounts_before: 0 }
  back = Tray {
    ..anns_tray(:held(3)),
    parts: 98,
    recounts: [bos_recount(true)],
    bookings: [booking],
  }

  before.trays.put(("m", 2), back)

  remark = Remark { note: "Wrong tray ticked", made: by("ida") }
  idas = Cancellation {
    booking,
    stay: back.latest_stay(),
    remark,
    checks_before: 3,
    bookings_kept: 0,
  }

  out = Tray { ..anns_tray(ended.status), recounts: back.recounts, cancellations: [idas] }
  expect broken_rule_from(before, "ida", :inspector, db => db.trays.put(("m", 2), out)) == ""
  expect broken_rule_from(before, "ida", :operator, db => db.trays.put(("m", 2), out)) == rule
  expect broken_rule_from(before, "bo", :supervisor, db => db.trays.put(("m", 2), out)) == rule

  for untrue in [
    Tray { ..out, status: :passed(1) },
    Tray { ..out, status: :sorted(sorting_by("ida", failure: 2)) },
    Tray { ..out, recounts: [] },
    Tray { ..out, bookings: [booking], cancellations: [Cancellation { ..idas, bookings_kept: 1 }] },
    Tray { ..out, cancellations: [idas, idas] },
    Tray { ..out, cancellations: [Cancellation { ..idas, stay: ended }] },
    Tray { ..out, cancellations: [Cancellation { ..idas, checks_before: 2 }] },
    Tray { ..out, cancellations: [Cancellation { ..idas, bookings_kept: 1 }] },
    Tray {
      ..out,
      cancellations: [Cancellation { ..idas, booking: Booking { ..booking, made: by("ann") } }],
    },
  ] {
    expect broken_rule_from(before, "ida", :inspector, db => db.trays.put(("m", 2), untrue)) == rule
  }

  // Not even its own sorter can do it while the tray is claimed.
  claimed = Tray { ..back, status: :claimed(sorting_by("ida", failure: 2)) }
  own = Booking {
    ..booking,
    ended: Stay { ..ended, status: :sorted(sorting_by("ida", failure: 2)) },
  }

  before.trays.put(("m", 2), Tray { ..claimed, bookings: [own] })
  taken = Tray {
    ..out,
    status: own.ended.status,
    cancellations: [Cancellation { ..idas, booking: own, stay: claimed.latest_stay() }],
  }

  expect broken_rule_from(before, "ida", :inspector, db => db.trays.put(("m", 2), taken)) == rule

  // Nor can it be dropped or altered later.
  before.trays.put(("m", 2), out)
  altered = Tray { ..out, cancellations: each([], [Cancellation { ..idas, checks_before: 4 }]) }
  expect broken_rule_from(before, "ida", :inspector, db => db.trays.put(("m", 2), altered)) == rule
}

test "only an inspector signs off a tray, and that never changes" {
  rule = "only an inspector signs off a tray, and that never changes"
  var before = after_a_stop(sorted_after_stop())
  ended = Stay { status: sorted_after_stop(), parts: 100 }
  remark = Remark { note: "Scrapped", made: by("ida") }
  cancellation = Cancellation {
    booking: Booking { ended, made: by("bo"), checks_before: 1, recounts_before: 0 },
    stay: Stay { status: :held(2), parts: 90 },
    remark,
    checks_before: 2,
    bookings_kept: 0,
  }

  out = Tray { ..anns_tray(ended.status), cancellations: [cancellation] }
  before.trays.put(("m", 2), out)
  idas = TraySignOff { remark, cancellations_before: 1 }
  signed = Tray { ..out, sign_offs: [idas] }
  expect broken_rule_from(before, "ida", :inspector, db => db.trays.put(("m", 2), signed)) == ""
  expect broken_rule_from(before, "ida", :operator, db => db.trays.put(("m", 2), signed)) == rule
  expect broken_rule_from(before, "bo", :supervisor, db => db.trays.put(("m", 2), signed)) == rule
  untrue = Tray {
    ..out,
    sign_offs: each([idas, idas], [TraySignOff { remark, cancellations_before: 0 }]),
  }

  expect broken_rule_from(before, "ida", :inspector, db => db.trays.put(("m", 2), untrue)) == rule

  // Nor can it be dropped or altered later.
  before.trays.put(("m", 2), signed)
  reworded = TraySignOff { ..idas, remark: Remark { ..remark, note: "Shipped" } }
  altered = Tray { ..out, sign_offs: each([], [reworded]) }
  expect broken_rule_from(before, "ida", :inspector, db => db.trays.put(("m", 2), altered)) == rule
}
