// A machine's card on the floor.
import widgets/relative_time { RelativeTime }
import ../../src/floor { Standing }
import ./log_tray { LogTrayButton }
import ./tray_row { TrayRow }
import ./words

pub view MachineCard(machine: Standing) {
  <article class="card machine" aria-label={machine.setup.name}>
    <header>
      <hgroup>
        <h2><a href="/machines/{machine.id}">{machine.setup.name}</a></h2>
        <p>{machine.setup.part}</p>
      </hgroup>
    </header>
    <Unchecked machine={machine}/>
    <TrayRow tiles={machine.latest} aria-label="Latest trays"/>
    <footer><LogTrayButton machine={machine} class="primary"/></footer>
  </article>
}

// How much would have to be sorted if the next check failed.
pub view Unchecked(machine: Standing) {
  live limit = machine.setup.check_every

  <div class="unchecked">
    <p><strong>{words.parts_in(machine.waiting)}</strong>" unchecked"</p>
    <meter
      aria-label="Trays since the last check"
      min="0"
      max={@limit}
      value={machine.waiting.size}
    ></meter>
    <small>
      "{machine.waiting.size} of {words.trays(@limit)}"
      if machine.waiting.first() is some(oldest) {
        ", the oldest logged "
        <RelativeTime at={oldest.logged_at} is_past={true}/>
      }
    </small>
  </div>
}
