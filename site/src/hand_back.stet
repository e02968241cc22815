// Putting a claimed tray back on the list.
import calls
import widgets/dialog
import ../../src/sorting { Claim }

pub view HandBackButton(machine: Str, claim: Claim) {
  live decision = calls.deciding_on(claim)

  fn hand_back() {
    question = "Hand back tray {claim.number} of {machine}?"
    detail = "Any counts that {claim.sorter.by} has saved will be dropped, and the next sorter starts again."
    if await dialog.confirm(question, detail: detail, accept: "Hand it back") {
      await Server.sorting.hand_back(@decision.seen)
    }
  }

  <button
    type="button"
    class="ghost"
    aria-label="Hand back tray {claim.number} of {machine}"
    on.click={await hand_back()}
  >
    "Hand back"
  </button>
}
