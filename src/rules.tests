// These tests break each rule on purpose. The mutations never do, so nothing else would notice if a
// rule were weakened or removed.
import server/saved_state
import ./records { Machine, Setup, Stamp, Status, Tray }

const setup = Setup { name: "L20", part: "Pin", tray_size: 100, check_every: 3 }

fn by(user_id: Str) -> Stamp { Stamp { by: user_id, at: Moment.epoch() } }

fn anns_tray(status: Status) -> Tray { Tray { part: "Pin", parts: 100, logged: by("ann"), status } }

// The machine "m" has trays 1 and 2 waiting, and "idle" has none.
fn sample_state() -> State {
  var sample = State {}
  sample.machines.insert("m", Machine { setup })
  sample.machines.insert("idle", Machine { setup: Setup { ..setup, name: "Idle" } })
  for number in 1..=2 { sample.trays.insert(("m", number), anns_tray(:waiting)) }
  sample
}

// Returns the name of the rule that stops `user_id` from making this edit, or "" if none does.
fn broken_rule(user_id: Str, role: Role, make_edit: fn(edit State)) -> Text {
  before = sample_state()
  var after = copy before, tx = saved_state.fake_tx(user_id, Moment.epoch(), role.rank())
  make_edit(edit after)
  saved_state.run_rules(before, after, edit tx)
  if tx.broken_rule is some(rule) { "{rule.text()}" } else { "" }
}

test "only a supervisor can set someone else's name" {
  rule = "only a supervisor can set someone else's name"
  expect broken_rule("ann", :operator, db => db.names.put("ann", "Ann")) == ""
  expect broken_rule("bo", :inspector, db => db.names.put("ann", "Ann")) == rule
  expect broken_rule("bo", :supervisor, db => db.names.put("ann", "Ann")) == ""
}

test "a machine is changed only by those whose job it is, and is never deleted" {
  rule = "a machine is changed only by those whose job it is, and is never deleted"
  changed = Machine { setup: Setup { ..setup, name: "L32" } }
  retired = Machine { setup, is_retired: true }
  expect broken_rule("bo", :inspector, db => db.machines.put("m", changed)) == ""
  expect broken_rule("bo", :operator, db => db.machines.put("m", changed)) == rule
  expect broken_rule("bo", :supervisor, db => db.machines.put("new", changed)) == ""
  expect broken_rule("bo", :inspector, db => db.machines.put("new", changed)) == rule
  expect broken_rule("bo", :inspector, db => db.machines.put("m", retired)) == rule
  expect broken_rule("bo", :supervisor, db => db.machines.remove("m")) == rule
}

test "a machine with trays waiting keeps its part and isn't retired" {
  rule = "a machine with trays waiting keeps its part and isn't retired"
  renamed = Setup { ..setup, name: "L32" }
  changed = each(
    Machine { setup: Setup { ..renamed, part: "Bush" } },
    Machine { setup: renamed, is_retired: true },
  )
  expect broken_rule("bo", :supervisor, db => db.machines.put("idle", changed)) == ""
  expect broken_rule("bo", :supervisor, db => db.machines.put("m", changed)) == rule
}

test "trays are logged in order and in one's own name, and are never deleted" {
  rule = "trays are logged in order and in one's own name, and are never deleted"
  tray = anns_tray(:waiting)
  expect broken_rule("ann", :operator, db => db.trays.put(("m", 3), tray)) == ""
  expect broken_rule("bo", :supervisor, db => db.trays.put(("m", 3), tray)) == rule
  expect broken_rule("ann", :operator, db => db.trays.put(("m", each(0, 4)), tray)) == rule
  expect broken_rule("ann", :operator, db => db.trays.put(("nowhere", 1), tray)) == rule
  expect broken_rule("ann", :supervisor, db => db.trays.remove(("m", 2))) == rule

  other_part = Tray { ..tray, part: "Bush" }
  expect broken_rule("ann", :operator, db => db.trays.put(("m", each(2, 3)), other_part)) == rule
}
