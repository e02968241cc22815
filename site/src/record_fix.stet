// The button and the dialog that start a machine again after a failure.
import calls
import icons { Icon }
import widgets/toasts
import ../../src/findings { Failure }
import ../../src/floor { Standing }
import ../../src/machines
import ./form_dialog { FormButtons, FormDialog }
import ./layout { Field }
import ./standing { FailureAlert }

// `stop` is the latest failure. Its fix ends the earlier ones too, so the dialog shows them all.
pub view FixButton(machine: Standing, stop: Failure, ...button) {
  var is_open = false

  <button aria-label="Record a fix on {machine.setup.name}" on.click={@is_open = true} ...>
    <Icon name={icons.wrench}/>
    "Record fix"
  </button>
  if @is_open {
    <FixDialog machine={machine} stop={stop} on.close={@is_open = false}/>
  }
}

view FixDialog(machine: Standing, stop: Failure, on.close) {
  live decision = calls.deciding_on(stop.number)

  <FormDialog title="Record a fix on {machine.setup.name}" on.close={on.close()}>
    for failure in machine.unfixed { <FailureAlert failure={failure}/> }
    <p>
      "If a tray under the machine has parts from before the fix, even a few, log it first so that it's held."
    </p>
    <form
      on.submit={
        await Server.machines.record_fix(machine.id, @decision.seen, form)
        toasts.show("Fix recorded. The next tray will be due a check.", kind: :success)
        await on.close()
      }
    >
      <Field label="What was done?" name="note" autocomplete="off" required autofocus/>
      <FormButtons on.cancel={on.close()}>
        <button class="primary">"Restart machine"</button>
      </FormButtons>
    </form>
  </FormDialog>
}
