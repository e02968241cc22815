// Where a sorter enters a tray's counts. Neither count is ever filled in from the other, since it's
// their adding up that shows that no part was missed.
import calls { CallError }
import editing { Draft }
import form_state
import widgets/dialog
import widgets/toasts
import ../../share/refusals { another_fault }
import ../../src/jobs { Hold, Job }
import ../../src/records { Counts }
import ../../src/sorting { Entry }
import ./hand_back { HandBackButton }
import ./layout { Field }
import ./words

pub view CountCard(hold: Hold, job: Job) {
  var draft = Draft.of(job.entry)
  live good: Int = @draft.good.value() else 0
  live rejected: Int = @draft.rejected.value() else 0
  live left = job.parts - @good - @rejected
  live name = "tray {job.number} of {hold.machine}"
  live decision = calls.deciding_on(hold.look_for)

  // When a new fault clears the saved good count, what was typed over it goes too. Otherwise the
  // form would offer to keep that, as if someone else had been counting.
  task clear_good {
    restart on job.entry.good

    if job.has_new_fault and form_state.is_dirty("counts-{hold.machine_id}-{job.number}") {
      @draft.good.set(none)
    }
  }

  fn release(entry: Entry) {
    counts = Counts { good: entry.good else 0, rejected: entry.rejected else 0 }
    summary = words.counts(counts)
    tray = copy @name
    if await dialog.confirm(
      "Release {tray}?",
      detail: "{summary}. Sorted for: {hold.look_for.join("; ")}. This is final.",
      accept: "Release",
    ) {
      await Server.sorting.release(
        hold.machine_id, job.number, @decision.seen, counts,
      ) catch error {
        // A release replaces any saved counts, so the only change that stops it is a new fault.
        fail as_new_fault(error)
      }

      toasts.show("Released {tray}: {summary}.", kind: :success)
    }
  }

  // allow(unchecked-edit): a release replaces only the sorter's own counts, with ones they've confirmed.
  <form
    id="counts-{hold.machine_id}-{job.number}"
    class="card count-card"
    aria-label="Counts for {@name}"
    edits={edit @draft}
    key={(hold.machine_id, job.number)}
    on.submit={
      if @left == 0 {
        await release(form)
      } else {
        _ = await Server.sorting.save_counts(
          hold.machine_id, job.number, @decision.seen, form,
        ) catch error {
          // A save is also stopped if its sorter has saved other counts from another device.
          fail if job.has_new_fault { as_new_fault(error) } else { error }
        }

        toasts.show("Counts saved. The tray stays held until they add up.")
      }
    }
  >
    <hgroup>
      <h2>"{hold.machine} · tray {job.number}"</h2>
      <p>{words.job(job)}</p>
    </hgroup>
    <p class="alert danger">"Look for: {hold.look_for.join("; ")}"</p>
    if job.has_new_fault { <p class="alert warning" role="status">{another_fault}</p> }
    <div class="pair">
      <Field
        label="Good"
        id="good-{hold.machine_id}-{job.number}"
        inputmode="numeric"
        placeholder="0"
        autocomplete="off"
        value={edit @draft.good}
      />
      <Field
        label="Rejected"
        inputmode="numeric"
        placeholder="0"
        autocomplete="off"
        value={edit @draft.rejected}
      />
    </div>
    <CountsGauge good={@good} rejected={@rejected} contents={job.parts}/>
    <output class.success={@left == 0} class.danger={@left < 0}>{balance(@left)}</output>
    <footer>
      if job.claim is some(claim) { <HandBackButton machine={hold.machine} claim={claim}/> }
      if @left == 0 {
        <button class="primary">"Release tray"</button>
      } else {
        <button>"Save counts"</button>
      }
    </footer>
  </form>
}

// The page stops a press, in general words, if what it was deciding on has changed. A sorter needs
// to be told what to do about that.
fn as_new_fault(error: CallError) -> CallError {
  if error.code == "changed_elsewhere" { calls.invalid(another_fault) } else { error }
}

fn balance(left: Int) -> Text {
  if left == 0 { return "Every part is accounted for." }
  if left > 0 { "{words.parts(left)} still to count" } else { "{words.parts(-left)} too many" }
}

// The good parts in green, the rejected ones in red, and then those that haven't been counted.
pub view CountsGauge(good: Int, rejected: Int, contents: Int) {
  live whole = F64(max(1, max(contents, good + rejected)))

  <div class="gauge" aria-hidden="true">
    <span class="good" style.width="{(F64(good) * 100.0 / @whole).round_to(1)}%"></span>
    <span class="rejected" style.width="{(F64(rejected) * 100.0 / @whole).round_to(1)}%"></span>
  </div>
}
