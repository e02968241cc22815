// The dialog that recounts a tray or strikes it out.
import calls
import ../../src/access { Correction }
import ../../src/corrections { Subject }
import ./form_dialog { FormButtons, FormDialog }
import ./layout { Field }
import ./words

pub view CorrectionDialog(subject: Subject, correction: Correction, on.close) {
  live decision = calls.deciding_on(subject)
  live verb = if correction is :recount { "Correct" } else { "Strike out" }

  <FormDialog title="{@verb} tray {subject.number}" on.close={on.close()}>
    <form
      data-never-store=""
      on.submit={
        match correction {
          :recount => await Server.corrections.recount(@decision.seen, form)
          :strike_out => await Server.corrections.strike_out(@decision.seen, form)
        }
        await on.close()
      }
    >
      if correction is :recount {
        <p>"It's recorded as having {words.parts(subject.parts)}."</p>
        if subject.stage is :held | :claimed {
          <p>"It's held, so once you've corrected it, someone else has to sort it."</p>
        }
        <Field
          label="Parts that it really has"
          name="parts"
          inputmode="numeric"
          autocomplete="off"
          required
        />
      } else {
        <p>
          "This is for a tray that doesn't exist, as when it was logged twice. It can't be undone."
        </p>
      }
      <Field label="Reason" name="note" autocomplete="off" required/>
      <FormButtons on.cancel={on.close()}>
        <button class={if correction is :recount { "primary" } else { "danger" }}>
          "{@verb} tray"
        </button>
      </FormButtons>
    </form>
  </FormDialog>
}
