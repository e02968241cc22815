// The button and the dialog that record a check. The dialog shows what each verdict would do before
// it's given, since a release can't be taken back.
import icons { Icon }
import router
import widgets/toasts
import ../../share/refusals
import ../../src/checks
import ../../src/floor { Standing, Tile }
import ../../src/recalls { Outlook }
import ../../src/records { Note, Reason, Verdict }
import ./form_dialog { FormButtons, FormDialog }
import ./layout { Field }
import ./words

pub view CheckButton(machine: Standing, on.press, ...button) {
  <button aria-label="Check {machine.setup.name}" on.click={on.press()} ...>
    <Icon name={icons.ruler}/>
    "Check"
  </button>
}

pub view CheckDialog(machine: Standing, on.close) {
  // The newest tray isn't chosen for them, since it may have been logged while they were measuring.
  var measured: Int? = none
  var verdict: Verdict? = none
  var typed_note = ""

  live outlook = Server.recalls.if_failed(machine.id, @measured else 0)
  live is_struck_out = @outlook?.is_struck_out == true
  live can_pass = machine.waiting.any(tile => tile.number == @measured)
  live released = machine.waiting.filter(tile => @can_pass and tile.number <= (@measured else 0))

  fn record_pass(tray: Int, note: Note) {
    name = copy machine.setup.name
    await Server.checks.record_pass(machine.id, tray, note)
    toasts.show("Tray {tray} of {name} passed.", kind: :success)
  }

  // The report lists the trays that now have to be set aside.
  fn record_failure(tray: Int, note: Reason) {
    number = await Server.checks.record_failure(machine.id, tray, note)
    router.push("/machines/{machine.id}/failures/{number}")
  }

  <FormDialog title="Check {machine.setup.name}" on.close={on.close()}>
    // allow(unchecked-edit): a check is a new record, and its fields start out blank.
    <form
      data-never-store=""
      on.submit={
        match @verdict {
          some(:passed) => await record_pass(form)
          some(:failed) => await record_failure(form)
          none => return
        }
        await on.close()
      }
    >
      <TrayPicker waiting={machine.waiting} measured={edit @measured}/>
      <fieldset class="verdicts" aria-label="Verdict">
        <VerdictChoice verdict={:passed} chosen={edit @verdict} title="Pass">
          <small>
            if @can_pass {
              "Releases {words.tray_list(@released)}: {words.parts_in(@released)}"
            } else if @measured is some(number) {
              "Tray {number} isn't waiting, so it can't pass"
            } else {
              "Releases the trays up to the measured one"
            }
          </small>
        </VerdictChoice>
        <VerdictChoice verdict={:failed} chosen={edit @verdict} title="Fail">
          if @is_struck_out and @measured is some(number) {
            <small class="danger">{refusals.struck_out_tray(number)}</small>
          } else {
            <FailureEffects
              machine={machine}
              measured={@measured}
              outlook={@outlook else Outlook {}}
            />
          }
        </VerdictChoice>
      </fieldset>
      <Field
        label={
          if @verdict == :failed {
            "What should the sorters look for?"
          } else {
            "Reading (optional)"
          }
        }
        name="note"
        autocomplete="off"
        value={edit @typed_note}
      />
      if @verdict == :failed and @outlook is some(found) and not found.sorted_for.is_empty() {
        <FaultPicker faults={found.sorted_for} note={edit @typed_note}/>
      }
      <FormButtons on.cancel={on.close()}>
        if @verdict == :failed {
          <button class="danger" disabled={@is_struck_out}>"Record failure"</button>
        } else {
          <button class="primary" disabled={@verdict is none or not @can_pass}>
            "Record pass"
          </button>
        }
      </FormButtons>
    </form>
  </FormDialog>
}

view FailureEffects(machine: Standing, measured: Int?, outlook: Outlook) {
  <small>
    if machine.waiting.is_empty() {
      "Stops the machine"
    } else {
      "Holds {words.tray_list(machine.waiting)}: {words.parts_in(machine.waiting)}"
    }
  </small>
  if measured is some(number) and is_closed(machine, number) {
    <small class="danger">
      "Tray {number} isn't waiting or held, so released trays may have to be fetched back"
    </small>
  } else if outlook.was_passed {
    <small class="danger">
      "A pass once released it, so other trays may have to be fetched back"
    </small>
  }
  if not outlook.sorted.is_empty() {
    <small class="danger">
      "Sorted {words.numbered(outlook.sorted)} may have to be fetched back"
    </small>
  }
}

// Whether the tray has been released or struck out.
fn is_closed(machine: Standing, number: Int) -> Bool {
  1 <= number < machine.next.number
    and not (machine.waiting + machine.held).any(tile => tile.number == number)
}

// A number can also be typed, for a bad part that's found in a tray which is no longer waiting.
view TrayPicker(waiting: [Tile], edit measured: Int?) {
  if not waiting.is_empty() {
    <div class="trays large" role="group" aria-label="Waiting trays">
      for tile in waiting {
        <button
          type="button"
          class="plain tray is-waiting"
          aria-label="Tray {tile.number}"
          aria-pressed={@measured == tile.number}
          on.click={@measured = tile.number}
        >
          <b>"{tile.number}"</b>
          <small>{tile.parts.with_commas()}</small>
        </button>
      }
    </div>
  }
  <Field
    label="Tray measured"
    name="tray"
    inputmode="numeric"
    autocomplete="off"
    value={edit @measured}
    required
  />
}

// A repeat that's worded differently would count as a new fault, and call the sorted trays back.
view FaultPicker(faults: [Text], edit note: Text) {
  <div class="faults" role="group" aria-label="Faults already sorted for">
    <small class="muted">"Already sorted for. If it's the same fault again, pick it:"</small>
    for fault in faults {
      <button type="button" aria-pressed={@note == fault} on.click={@note = fault}>{fault}</button>
    }
  </div>
}

view VerdictChoice(verdict: Verdict, edit chosen: Verdict?, title: Str, children: view()) {
  <label class="verdict is-{verdict.name}">
    <input
      type="radio"
      name="verdict"
      aria-label={title}
      checked={@chosen == verdict}
      on.change={@chosen = verdict}
    />
    <span><strong>{title}</strong>children()</span>
  </label>
}
