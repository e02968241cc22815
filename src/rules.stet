// The rules that every change has to keep, whichever mutation made it. `State.rules` names each
// one. They share no helpers with the mutations, so that one slip can't change both.
import server/saved_state { Tx }
import ./roles { Role }
import ./state { State }

fn is_at_least(tx: Tx, role: Role) -> Bool { tx.role >= role.rank() }

pub fn names_are_own(before: State, after: State, tx: Tx) -> Bool {
  is_at_least(tx, :supervisor)
    or after.names.all_changes(before.names, (user_id, _, _) => user_id == tx.user_id)
}

// ## Machines

pub fn machines_change_by_role(before: State, after: State, tx: Tx) -> Bool {
  after.machines.all_changes(before.machines, (_, old_machine, new_machine) => {
    machine = new_machine else return false
    was = old_machine else return is_at_least(tx, :supervisor)
    (machine.is_retired == was.is_retired or is_at_least(tx, :supervisor))
      and (machine.setup == was.setup or is_at_least(tx, :inspector))
  })
}
