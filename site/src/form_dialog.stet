// What the app's dialogs share.
import widgets/dialog

// A stray touch beside it doesn't close it, since that would lose what's been entered.
pub view FormDialog(title: Str, on.close, children: view()) {
  <dialog.AlertDialog role="dialog" aria-label={title} on.close={on.close()}>
    <h2>{title}</h2>
    children()
  </dialog.AlertDialog>
}

// Goes inside the form, so that Cancel can't be pressed while a save is on its way.
pub view FormButtons(on.cancel, children: view(), cancel_label: Str = "Cancel") {
  <footer>
    <button type="button" on.click={on.cancel()}>{cancel_label}</button>
    children()
  </footer>
}
