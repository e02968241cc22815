// The dialog that signs off a failure's list of trays to fetch back.
import ../../src/findings { Failure }
import ../../src/sign_offs
import ./form_dialog { FormButtons, FormDialog }
import ./layout { Field }
import ./words

pub view SignOffDialog(machine_id: Str, failure: Failure, on.close) {
  live effect = if failure.out.is_empty() {
    Text("None of its trays is out, and the list will leave the floor.")
  } else {
    "The floor will stop asking for {words.numbered(failure.out)} over this failure."
  }

  <FormDialog title="Sign off the list" on.close={on.close()}>
    <p>"{@effect} It can't be undone."</p>
    <form
      data-never-store=""
      on.submit={
        await Server.sign_offs.sign_off(machine_id, failure.number, form)
        await on.close()
      }
    >
      <Field label="What became of the trays?" name="note" autocomplete="off" required autofocus/>
      <FormButtons on.cancel={on.close()}>
        <button class="primary">"Sign off"</button>
      </FormButtons>
    </form>
  </FormDialog>
}
