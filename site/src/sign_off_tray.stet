// The dialog that signs off a tray's own warning.
import calls { Seen }
import ../../src/bookings { Booked }
import ../../src/sign_offs
import ./form_dialog { NoteDialog }

pub view SignOffTrayDialog(booked: Booked, on.close) {
  <NoteDialog
    title="Sign off tray {booked.number}"
    question="What became of the tray?"
    save_label="Sign off"
    on.save={
      // allow(unchecked-edit): this is the warning that the dialog was opened for, and the server checks it.
      await Server.sign_offs.sign_off_tray(Seen.of(booked), value)
    }
    on.close={on.close()}
  >
    <p>
      "Its own warning will leave the floor. "
      "Any list that it's on is signed off separately. It can't be undone."
    </p>
  </NoteDialog>
}
