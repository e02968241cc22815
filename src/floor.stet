// Where each machine stands right now.
import server/backend { User }
import ./access
import ./records { Setup }
import ./state { State }

pub data Standing { key id: Text, setup: Setup }

// The machines that are in use.
export query machines(user: User, db: State) -> List<Standing> {
  access.machines(db, user)
    .filter(((_, machine)) => not machine.is_retired)
    .map(((id, machine)) => Standing { id, setup: machine.setup })
}
