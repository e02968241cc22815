// The rules that every change has to keep, whichever mutation made it. `State.rules` names each
// one. They share no helpers with the mutations, so that one slip can't change both.
import server/saved_state { Tx }
import ./roles { Role }
import ./state { State }

fn is_at_least(tx: Tx, role: Role) -> Bool { tx.role >= role.rank() }

pub fn names_are_own(before: State, after: State, tx: Tx) -> Bool {
  is_at_least(tx, :supervisor)
    or after.names.all_changes(before.names, (user_id, _, _) => user_id == tx.user_id)
}

// ## Machines

pub fn machines_change_by_role(before: State, after: State, tx: Tx) -> Bool {
  after.machines.all_changes(before.machines, (_, old_machine, new_machine) => {
    machine = new_machine else return false
    was = old_machine else return is_at_least(tx, :supervisor)
    (machine.is_retired == was.is_retired or is_at_least(tx, :supervisor))
      and (machine.setup == was.setup or is_at_least(tx, :inspector))
  })
}

// Otherwise a pass on a new part would release trays of the old one, or nobody would check them.
pub fn waiting_trays_pin_machine(before: State, after: State) -> Bool {
  after.machines.all_changes(before.machines, (id, old_machine, new_machine) => {
    (some(was), some(machine)) = (old_machine, new_machine) else return true
    (machine.setup.part == was.setup.part and (was.is_retired or not machine.is_retired))
      or after.trays.count_by(it => it.waiting, id) == 0
  })
}

// ## Trays

pub fn trays_are_logged_in_order(before: State, after: State, tx: Tx) -> Bool {
  after.trays.all_changes(before.trays, ((machine_id, number), old_tray, new_tray) => {
    tray = new_tray else return false
    if old_tray is some(was) { return tray.logged == was.logged and tray.part == was.part }
    machine = after.machines.get(machine_id) else return false
    1 <= number <= after.trays.count_under(machine_id)
      and tray.logged.by == tx.user_id
      and tray.part == machine.setup.part
      and not machine.is_retired
  })
}
