// Where each machine stands right now.
import server/backend { User }
import ./access
import ./records { Machine, Setup }
import ./state { State }

pub data Standing { key id: Text, setup: Setup, is_retired: Bool }

export query machines(_: User, db: State) -> List<Standing> {
  access.machines(db).map(((id, machine)) => standing(id, machine))
}

export query one(_: User, db: State, id: Text) -> Standing { standing(id, access.machine(db, id)) }

fn standing(id: Str, machine: Machine) -> Standing {
  Standing { id, setup: machine.setup, is_retired: machine.is_retired }
}
