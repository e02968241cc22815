// Adding machines, changing what they make, fixing them and retiring them.
import calls { Edit, Seen }
import server/backend { Tx }
import ./access
import ./names
import ./records { Remark, Machine, Reason, Setup }
import ./state { stamp, State }

export mutation add(edit db: State, edit tx: Tx, setup: Setup) -> Text {
  access.permit(tx, :manage_shop)
  id = tx.new_id()
  check_name_is_free(db, id, setup.name)
  db.machines.insert(id, Machine { setup })
  id
}

export mutation set_up(edit db: State, edit tx: Tx, id: Text, change: Edit<Setup>) -> Setup {
  access.permit(tx, :change_setup)
  var machine = access.machine(db, id)
  setup = change.over(machine.setup)
  if setup.name != machine.setup.name { check_name_is_free(db, id, setup.name) }
  if setup.part != machine.setup.part {
    check_nothing_waits(db, id, machine, "change the part")
    machine.checks_before_part = db.checks.count_under(id)
  }

  db.machines.put(id, Machine { ..machine, setup })
  setup
}

export mutation set_retired(edit db: State, edit tx: Tx, id: Text, is_retired: Bool) {
  access.permit(tx, :manage_shop)
  machine = access.machine(db, id)
  if is_retired { check_nothing_waits(db, id, machine, "retire it") }
  db.machines.put(id, Machine { ..machine, is_retired })
}

// Ends the stop that a failure began. Its held trays stay held.
export mutation record_fix(
  edit db: State,
  edit tx: Tx,
  id: Text,
  seen_failure: Seen<Int>,
  note: Reason,
) {
  machine = access.machine(db, id)
  failure = machine.stopped_by else fail calls.invalid("{machine.setup.name} is already running.")
  seen_failure.check_unchanged(failure, message: "There's been another failure since you looked.")
  db.fixes.insert((id, failure), Remark { note, made: stamp(tx) })
  db.machines.put(id, Machine { ..machine, stopped_by: none })
}

fn check_nothing_waits(db: State, id: Str, machine: Machine, step: Str) {
  if db.has_waiting_trays(id) {
    name = machine.setup.name
    fail calls.invalid("{name} has unchecked trays. Have the last one checked before you {step}.")
  }
}

fn check_name_is_free(db: State, id: Str, name: Str) {
  owner = db.machines.all()
    .to_list()
    .first_where(((other_id, other)) => other_id != id and names.are_alike(other.setup.name, name))
  if owner is some((_, other)) {
    fail calls.invalid("There's already a machine called {other.setup.name}.", field: "name")
  }

  if names.sets_direction(name) { fail calls.invalid(names.direction_refusal, field: "name") }
}
