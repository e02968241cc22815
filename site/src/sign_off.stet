// The dialog that signs off a failure's list of trays to fetch back.
import ../../src/findings { Failure }
import ../../src/sign_offs
import ./form_dialog { NoteDialog }
import ./words

pub view SignOffDialog(machine_id: Str, failure: Failure, on.close) {
  live effect = if failure.out.is_empty() {
    Text("None of its trays is out, and the list will leave the floor.")
  } else {
    "The floor will stop asking for {words.numbered(failure.out)} over this failure."
  }

  <NoteDialog
    title="Sign off the list"
    question="What became of the trays?"
    save_label="Sign off"
    on.save={await Server.sign_offs.sign_off(machine_id, failure.number, value)}
    on.close={on.close()}
  >
    <p>"{@effect} It can't be undone."</p>
  </NoteDialog>
}
