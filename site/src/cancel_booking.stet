// The dialog that cancels a tray's booking.
import calls { Seen }
import ../../src/bookings { Booked }
import ./form_dialog { FormButtons, FormDialog }
import ./layout { Field }

// `faults` are those that the tray's own warning will then name.
pub view CancelBookingDialog(booked: Booked, faults: [Text], on.close) {
  <FormDialog title="Cancel the booking of tray {booked.number}" on.close={on.close()}>
    <p>
      "This is for a tray that hasn't come back, or came back empty. "
      "It will be out again with the parts that left, and its sorting job will go."
    </p>
    if not faults.is_empty() {
      <p class="alert warning">
        "Found while it was booked in: {faults.join("; ")}. "
        "The floor will ask for this tray until it's booked in again, or is itself signed off."
      </p>
    }
    <form
      data-never-store=""
      on.submit={
        // allow(unchecked-edit): this is the booking that the dialog was opened for, and the server checks it.
        await Server.bookings.cancel(Seen.of(booked), form)
        await on.close()
      }
    >
      <Field label="Reason" name="note" autocomplete="off" required autofocus/>
      <FormButtons cancel_label="Keep it" on.cancel={on.close()}>
        <button class="danger">"Cancel the booking"</button>
      </FormButtons>
    </form>
  </FormDialog>
}
