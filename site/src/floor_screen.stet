// The first screen, which has a card for each machine.
import ../../src/floor
import ./layout { Layout }

view FloorScreen() at "/" in Layout {
  live machines = await Server.floor.machines()

  <title>"Floor"</title>
  <header>
    <h1>"Floor"</h1>
    <button on.click={Server.sign_out("/")}>"Sign out"</button>
  </header>
  if @machines.is_empty() { <p class="empty">"No machines yet"</p> }
  for machine in @machines { <h2>{machine.setup.name}</h2> }
}
