// Who may do what. Queries and mutations ask these functions, and don't test the user themselves.
import extra/text_order
import server/backend { User }
import ./records { Machine }
import ./state { State }

// Every machine and its id, in the order of their names. The whole shop may see them.
pub fn machines(db: State, _user: User) -> List<(Text, Machine)> {
  var all = db.machines.all().to_list()
  text_order.sort_by(edit all, ((_, machine)) => machine.setup.name)
  all
}
