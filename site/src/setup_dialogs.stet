// The dialogs that add a machine and change its setup.
import editing { Draft }
import ../../src/machines
import ../../src/records { Setup }
import ./form_dialog { FormButtons, FormDialog }
import ./layout { Field }

pub view AddMachineDialog(on.close) {
  var draft = Draft<Setup>.blank().preset((edit setup) => setup.check_every.set(5))

  <FormDialog title="Add a machine" on.close={on.close()}>
    <form
      edits={edit @draft}
      key={1}
      on.submit={
        _ = await Server.machines.add(form)
        form.reset()
        on.close()
      }
    >
      <SetupFields setup={edit @draft}/>
      <FormButtons on.cancel={on.close()}><button class="primary">"Add"</button></FormButtons>
    </form>
  </FormDialog>
}

pub view SetupDialog(machine_id: Str, setup: Setup, on.close) {
  var draft = Draft.of(setup)

  <FormDialog title="Set up {setup.name}" on.close={on.close()}>
    <form
      edits={edit @draft}
      key={machine_id}
      on.submit={
        await Server.machines.set_up(machine_id, form)
        on.close()
      }
    >
      <SetupFields setup={edit @draft}/>
      <FormButtons on.cancel={on.close()}><button class="primary">"Save"</button></FormButtons>
    </form>
  </FormDialog>
}

view SetupFields(edit setup: Draft<Setup>) {
  <Field label="Name" value={edit @setup.name} required autocomplete="off"/>
  <Field label="Part" value={edit @setup.part} required autocomplete="off"/>
  <Field label="Parts in a full tray" inputmode="numeric" value={edit @setup.tray_size} required/>
  <Field label="Trays between checks" inputmode="numeric" value={edit @setup.check_every} required/>
}
