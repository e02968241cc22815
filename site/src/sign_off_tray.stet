// The dialog that signs off a tray's own warning.
import calls { Seen }
import ../../src/bookings { Booked }
import ../../src/sign_offs
import ./form_dialog { FormButtons, FormDialog }
import ./layout { Field }

pub view SignOffTrayDialog(booked: Booked, on.close) {
  <FormDialog title="Sign off tray {booked.number}" on.close={on.close()}>
    <p>
      "Its own warning will leave the floor. "
      "Any list that it's on is signed off separately. It can't be undone."
    </p>
    <form
      data-never-store=""
      on.submit={
        // allow(unchecked-edit): this is the warning that the dialog was opened for, and the server checks it.
        await Server.sign_offs.sign_off_tray(Seen.of(booked), form)
        await on.close()
      }
    >
      <Field label="What became of the tray?" name="note" autocomplete="off" required autofocus/>
      <FormButtons on.cancel={on.close()}>
        <button class="primary">"Sign off"</button>
      </FormButtons>
    </form>
  </FormDialog>
}
