// The first screen, which has a card for each machine.
import icons { Icon }
import ../../src/account
import ../../src/floor { Standing }
import ./machine_card { MachineCard }
import ./setup_dialogs { AddMachineDialog }
import ./shell { Shell }
import ./standing { is_due, needs_sign_off }
import ./words

view FloorScreen() at "/" in Shell {
  live me = await Server.account.me()
  live machines = await Server.floor.machines()
  live on_floor = @machines.filter(has_card)
  live retired = @machines.filter(machine => not has_card(machine))
  var is_adding = false

  <title>"Floor"</title>
  <header>
    <h1>"Floor"</h1>
    if @me.duties.has(:manage_shop) {
      <button on.click={@is_adding = true}><Icon name={icons.plus}/>"Add machine"</button>
    }
  </header>
  if not @on_floor.is_empty() or @machines.any(machine => not machine.held.is_empty()) {
    <Totals machines={@machines}/>
  }
  if @on_floor.is_empty() {
    <div class="empty">
      <Icon name={icons.factory}/>
      <h2>"No machines yet"</h2>
      <p>"Once a supervisor has added one, its trays are logged here."</p>
    </div>
  }
  <div class="cards">
    for machine in @on_floor {
      <MachineCard machine={machine} may_check={@me.duties.has(:record_checks)}/>
    }
  </div>
  if not @retired.is_empty() {
    <p class="row muted">
      "Retired:"
      for machine in @retired { <a href="/machines/{machine.id}">{machine.setup.name}</a> }
    </p>
  }
  if @is_adding { <AddMachineDialog on.close={@is_adding = false}/> }
}

// A retired machine keeps its card while it has anything to sign off.
fn has_card(machine: Standing) -> Bool {
  machine.condition is not :retired or needs_sign_off(machine)
}

view Totals(machines: [Standing]) {
  live waiting = machines.flat_map(machine => machine.waiting)
  live held = machines.flat_map(machine => machine.held)
  live to_fetch = machines.flat_map(machine => machine.to_fetch)
  live due = machines.filter(is_due)
  live stopped = machines.filter(machine => machine.condition is :stopped)

  <dl class="stats">
    <div>
      <dt>"Unchecked"</dt>
      <dd>{words.parts_in(@waiting)}</dd>
      <dd>"in {words.trays(@waiting.size)}"</dd>
    </div>
    <div>
      <dt>"Checks due"</dt>
      <dd>"{@due.size}"</dd>
      <dd class.warning={not @due.is_empty()}>{names(@due)}</dd>
    </div>
    <div>
      <dt>"Held for sorting"</dt>
      <dd>{words.parts_in(@held)}</dd>
      <dd>"in {words.trays(@held.size)}"</dd>
    </div>
    <div>
      <dt>"To fetch back"</dt>
      <dd>{words.parts_in(@to_fetch)}</dd>
      <dd>"in {words.trays(@to_fetch.size)}"</dd>
    </div>
    <div>
      <dt>"Stopped"</dt>
      <dd>"{@stopped.size}"</dd>
      <dd class.danger={not @stopped.is_empty()}>{names(@stopped)}</dd>
    </div>
  </dl>
}

fn names(machines: [Standing]) -> Text {
  if machines.is_empty() { "None" } else { machines.map(it => it.setup.name).join(", ") }
}
