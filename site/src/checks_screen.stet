// The inspector's list: each machine that has unchecked trays, with the most pressing first.
import icons { Icon }
import ../../src/account
import ../../src/floor { Standing }
import ./history_tables { ChecksTable }
import ./record_check { CheckButton, CheckDialog }
import ./shell { Shell }
import ./standing { ConditionBadge, is_due, Unchecked }
import ./words

view ChecksScreen() at "/checks" in Shell {
  live me = await Server.account.me()
  live machines = await Server.floor.machines()
  live listed = @machines.filter(machine => not machine.waiting.is_empty()).sorted_by(urgency)

  // The dialog is drawn here, so that it stays if someone else's check takes its row off the list.
  var checking_id: Text? = none

  <title>"Checks"</title>
  <hgroup>
    <h1>"Checks"</h1>
    <p>"Those that are due come first, and then those with the most parts at stake."</p>
  </hgroup>
  if @listed.is_empty() {
    <div class="empty">
      <Icon name={icons.circle_check}/>
      <h2>"Nothing to check"</h2>
      <p>"No machine has a tray waiting."</p>
    </div>
  }
  <ul class="list check-list">
    for machine in @listed {
      <li>
        <div>
          <p class="row">
            <a href="/machines/{machine.id}"><strong>{machine.setup.name}</strong></a>
            if is_due(machine) { <ConditionBadge condition={machine.condition}/> }
          </p>
          <small>"{machine.setup.part} · {words.tray_list(machine.waiting)}"</small>
        </div>
        <Unchecked machine={machine}/>
        if @me.duties.has(:record_checks) {
          <CheckButton
            machine={machine}
            class.primary={is_due(machine)}
            on.press={@checking_id = machine.id}
          />
        }
      </li>
    }
  </ul>
  <section>
    <h2>"Recorded checks"</h2>
    <ChecksTable machine_id={none}/>
  </section>
  if @machines.first_where(machine => machine.id == @checking_id) is some(machine) {
    <CheckDialog machine={machine} key={machine.id} on.close={@checking_id = none}/>
  }
}

fn urgency(machine: Standing) -> (Bool, Int) {
  (not is_due(machine), -machine.waiting.sum(tile => tile.parts))
}
