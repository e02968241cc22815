// These tests break each rule on purpose. The mutations never do, so nothing else would notice if a
// rule were weakened or removed.
import server/saved_state
import ./records { Machine, Setup }

const setup = Setup { name: "L20", part: "Pin", tray_size: 100, check_every: 3 }

fn sample_state() -> State {
  var sample = State {}
  sample.machines.insert("m", Machine { setup })
  sample
}

// Returns the name of the rule that stops `user_id` from making this edit, or "" if none does.
fn broken_rule(user_id: Str, role: Role, make_edit: fn(edit State)) -> Text {
  before = sample_state()
  var after = copy before, tx = saved_state.fake_tx(user_id, Moment.epoch(), role.rank())
  make_edit(edit after)
  saved_state.run_rules(before, after, edit tx)
  if tx.broken_rule is some(rule) { "{rule.text()}" } else { "" }
}

test "only a supervisor can set someone else's name" {
  rule = "only a supervisor can set someone else's name"
  expect broken_rule("ann", :operator, db => db.names.put("ann", "Ann")) == ""
  expect broken_rule("bo", :inspector, db => db.names.put("ann", "Ann")) == rule
  expect broken_rule("bo", :supervisor, db => db.names.put("ann", "Ann")) == ""
}

test "a machine is changed only by those whose job it is, and is never deleted" {
  rule = "a machine is changed only by those whose job it is, and is never deleted"
  changed = Machine { setup: Setup { ..setup, name: "L32" } }
  retired = Machine { setup, is_retired: true }
  expect broken_rule("bo", :inspector, db => db.machines.put("m", changed)) == ""
  expect broken_rule("bo", :operator, db => db.machines.put("m", changed)) == rule
  expect broken_rule("bo", :supervisor, db => db.machines.put("new", changed)) == ""
  expect broken_rule("bo", :inspector, db => db.machines.put("new", changed)) == rule
  expect broken_rule("bo", :inspector, db => db.machines.put("m", retired)) == rule
  expect broken_rule("bo", :supervisor, db => db.machines.remove("m")) == rule
}
