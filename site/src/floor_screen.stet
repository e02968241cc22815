// The first screen, which has a card for each machine.
import ../../src/floor
import ./shell { Shell }

view FloorScreen() at "/" in Shell {
  live machines = await Server.floor.machines()

  <title>"Floor"</title>
  <h1>"Floor"</h1>
  if @machines.is_empty() { <p class="empty">"No machines yet"</p> }
  for machine in @machines { <h2>{machine.setup.name}</h2> }
}
