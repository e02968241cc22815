// The button and the dialog that log a machine's next tray.
import calls
import icons { Icon }
import widgets/toasts
import ../../src/floor { Standing }
import ../../src/records { Contents }
import ../../src/trays { NextTray }
import ./form_dialog { FormButtons, FormDialog }
import ./layout { Field }

pub view LogTrayButton(machine: Standing, ...button) {
  var is_open = false

  <button aria-label="Log a tray on {machine.setup.name}" on.click={@is_open = true} ...>
    <Icon name={icons.plus}/>
    "Log tray {machine.next.number}"
  </button>
  if @is_open {
    <LogTrayDialog machine={machine} on.close={@is_open = false}/>
  }
}

view LogTrayDialog(machine: Standing, on.close) {
  live decision = calls.deciding_on(machine.next)

  fn log(parts: Contents) {
    (seen, name) = (@decision.seen, copy machine.setup.name)
    await Server.trays.log(seen, parts)
    toasts.show("Tray {seen.value.number} is logged on {name}.", kind: :success)
    await on.close()
  }

  <FormDialog title="Log a tray on {machine.setup.name}" on.close={on.close()}>
    <div class="ticket">
      <small>"Mark the tray"</small>
      <strong>"{machine.setup.name} · {machine.next.number}"</strong>
      <small>{machine.next.part}</small>
    </div>
    if machine.next.is_held {
      <p class="alert danger">"This machine is stopped, so the tray will be held for sorting."</p>
    }

    // allow(unchecked-edit): a full tray's size is only a suggestion, and replaces nothing.
    <form on.submit={await log(form)} data-never-store="">
      <Field
        label="Parts in the tray"
        name="parts"
        inputmode="numeric"
        autocomplete="off"
        value="{machine.setup.tray_size}"
        required
      />
      <FormButtons on.cancel={on.close()}>
        <button class="primary" autofocus>"Log tray {machine.next.number}"</button>
      </FormButtons>
    </form>
  </FormDialog>
}
