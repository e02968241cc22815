// Adding machines, changing what they make, and retiring them.
import calls { Edit }
import unicode
import server/backend { Tx }
import ./access
import ./records { Machine, Setup }
import ./state { State }

export mutation add(edit db: State, edit tx: Tx, setup: Setup) -> Text {
  access.permit(tx, :manage_shop)
  id = tx.new_id()
  check_name_is_free(db, id, setup.name)
  db.machines.insert(id, Machine { setup })
  id
}

export mutation set_up(edit db: State, edit tx: Tx, id: Text, change: Edit<Setup>) -> Setup {
  access.permit(tx, :change_setup)
  machine = access.machine(db, id)
  setup = change.over(machine.setup)
  check_name_is_free(db, id, setup.name)
  db.machines.put(id, Machine { ..machine, setup })
  setup
}

export mutation set_retired(edit db: State, edit tx: Tx, id: Text, is_retired: Bool) {
  access.permit(tx, :manage_shop)
  machine = access.machine(db, id)
  db.machines.put(id, Machine { ..machine, is_retired })
}

fn check_name_is_free(db: State, id: Str, name: Str) {
  (owner_id, owner) = db.machines.find(it => it.name, unicode.name_key(name)) else return
  if owner_id != id {
    fail calls.invalid("There's already a machine called {owner.setup.name}.", field: "name")
  }
}
