// A machine's card on the floor.
import ../../src/floor { Standing }
import ./log_tray { LogTrayButton }
import ./record_check { CheckButton, CheckDialog }
import ./record_fix { FixButton }
import ./standing { ConditionBadge, HeldLink, is_due, LastGood, Unchecked, Warnings }
import ./tray_row { TrayRow }

const tiles_on_a_card = 7

pub view MachineCard(machine: Standing, may_check: Bool) {
  var is_checking = false
  live latest = machine.latest[max(0, machine.latest.size - tiles_on_a_card)..]

  <article class="card machine is-{machine.condition.name}" aria-label={machine.setup.name}>
    <header>
      <hgroup>
        <h2><a href="/machines/{machine.id}">{machine.setup.name}</a></h2>
        <p>{machine.setup.part}</p>
      </hgroup>
      <ConditionBadge condition={machine.condition}/>
    </header>
    <Warnings machine={machine}/>
    if machine.unfixed.is_empty() { <Unchecked machine={machine}/> }
    if not @latest.is_empty() {
      <TrayRow machine_id={machine.id} tiles={@latest} last_good={machine.last_good?.tray}/>
    }
    <p class="facts">
      <LastGood pass={machine.last_good}/>
      <HeldLink held={machine.held}/>
    </p>
    <footer class="actions">
      if machine.condition is not :retired { <LogTrayButton machine={machine}/> }
      if machine.unfixed.last() is some(stop) { <FixButton machine={machine} stop={stop}/> }
      if may_check and not machine.waiting.is_empty() {
        <CheckButton
          machine={machine}
          class.primary={is_due(machine)}
          on.press={@is_checking = true}
        />
      }
    </footer>
    if @is_checking {
      <CheckDialog machine={machine} on.close={@is_checking = false}/>
    }
  </article>
}
