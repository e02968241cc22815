// What the app's dialogs share.
import widgets/dialog
import ../../src/records { Reason }
import ./layout { Field }

// A stray touch beside it doesn't close it, since that would lose what's been entered.
pub view FormDialog(title: Str, on.close, children: view()) {
  <dialog.AlertDialog role="dialog" aria-label={title} on.close={on.close()}>
    <h2>{title}</h2>
    children()
  </dialog.AlertDialog>
}

// Goes inside the form, so that Cancel can't be pressed while a save is on its way.
pub view FormButtons(on.cancel, children: view(), cancel_label: Str = "Cancel") {
  <footer>
    <button type="button" on.click={on.cancel()}>{cancel_label}</button>
    children()
  </footer>
}

// Says what's about to be done, asks for a note, and closes once `on.save` has saved that.
pub view NoteDialog(
  title: Str,
  question: Str,
  save_label: Str,
  on.save: Reason,
  on.close,
  children: view(),
  cancel_label: Str = "Cancel",
  is_destructive: Bool = false,
) {
  fn save(note: Reason) {
    await on.save(note)
    await on.close()
  }

  <FormDialog title={title} on.close={on.close()}>
    children()
    <form data-never-store="" on.submit={await save(form)}>
      <Field label={question} name="note" autocomplete="off" required autofocus/>
      <FormButtons cancel_label={cancel_label} on.cancel={on.close()}>
        <button class={if is_destructive { "danger" } else { "primary" }}>
          {save_label}
        </button>
      </FormButtons>
    </form>
  </FormDialog>
}
