// The first screen, which has a card for each machine.
import icons { Icon }
import ../../src/account
import ../../src/floor
import ./machine_card { MachineCard }
import ./setup_dialogs { AddMachineDialog }
import ./shell { Shell }

view FloorScreen() at "/" in Shell {
  live me = await Server.account.me()
  live machines = await Server.floor.machines()
  live in_use = @machines.filter(machine => not machine.is_retired)
  live retired = @machines.filter(machine => machine.is_retired)
  var is_adding = false

  <title>"Floor"</title>
  <header>
    <h1>"Floor"</h1>
    if @me.duties.has(:manage_shop) {
      <button on.click={@is_adding = true}><Icon name={icons.plus}/>"Add machine"</button>
    }
  </header>
  if @in_use.is_empty() {
    <div class="empty">
      <Icon name={icons.factory}/>
      <h2>"No machines yet"</h2>
      <p>"Once a supervisor has added one, its trays are logged here."</p>
    </div>
  }
  <div class="machines">
    for machine in @in_use { <MachineCard machine={machine}/> }
  </div>
  if not @retired.is_empty() {
    <p class="row muted">
      "Retired:"
      for machine in @retired { <a href="/machines/{machine.id}">{machine.setup.name}</a> }
    </p>
  }
  if @is_adding { <AddMachineDialog on.close={@is_adding = false}/> }
}
