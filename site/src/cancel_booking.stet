// The dialog that cancels a tray's booking.
import calls { Seen }
import ../../src/bookings { Booked }
import ./form_dialog { NoteDialog }

// `faults` are those that the tray's own warning will then name.
pub view CancelBookingDialog(booked: Booked, faults: [Text], on.close) {
  <NoteDialog
    title="Cancel the booking of tray {booked.number}"
    question="Reason"
    save_label="Cancel the booking"
    cancel_label="Keep it"
    is_destructive={true}
    on.save={
      // allow(unchecked-edit): this is the booking that the dialog was opened for, and the server checks it.
      await Server.bookings.cancel(Seen.of(booked), value)
    }
    on.close={on.close()}
  >
    <p>
      "This is for a tray that hasn't come back, or came back empty. "
      "It will be out again with the parts that left, and its sorting job will go."
    </p>
    if not faults.is_empty() {
      <p class="alert warning">
        "Found while it was booked in: {faults.join("; ")}. "
        "The floor will ask for this tray until it's booked in again, or is itself signed off."
      </p>
    }
  </NoteDialog>
}
