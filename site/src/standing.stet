// The pieces that show where a machine stands, which several screens use.
import widgets/relative_time { RelativeTime }
import ../../src/findings { Failure, Finding }
import ../../src/floor { Condition, Standing, Tile }
import ../../src/own_warnings { OwnWarning }
import ./words

pub view ConditionBadge(condition: Condition) {
  match condition {
    :stopped => <span class="badge danger">"Stopped"</span>
    :first_check_due => <span class="badge warning">"First check due"</span>
    :check_due => <span class="badge warning">"Check due"</span>
    :running => <span class="badge">"Running"</span>
    :retired => <span class="badge">"Retired"</span>
  }
}

pub fn is_due(machine: Standing) -> Bool { machine.condition is :first_check_due | :check_due }

// How much would have to be sorted if the next check failed. The gauge is full when a check is due.
pub view Unchecked(machine: Standing) {
  live count = machine.waiting.size
  live limit = machine.setup.check_every

  <div class="unchecked" class.due={is_due(machine)}>
    <p><strong>{words.parts_in(machine.waiting)}</strong>" unchecked"</p>
    <div class="gauge" aria-hidden="true">
      <span style.width="{min(100, @count * 100 / @limit)}%"></span>
    </div>
    <small>
      if @count > @limit {
        "{words.trays(@count)}, {@count - @limit} over the limit"
      } else {
        "{@count} of {words.trays(@limit)}"
      }
      if machine.waiting.first() is some(oldest) {
        " · oldest "
        <RelativeTime at={oldest.logged_at} is_past={true}/>
      }
    </small>
  </div>
}

pub view LastGood(pass: Finding?) {
  <span>
    if pass is some(good) {
      "Last good: tray {good.tray}, "
      <RelativeTime at={good.made.at} is_past={true}/>
    } else {
      "No good tray"
    }
  </span>
}

pub view HeldLink(held: [Tile]) {
  if not held.is_empty() {
    <a class="danger" href="/sorting">"{words.trays(held.size)} held"</a>
  }
}

// Whether the failure has a list that nobody has signed off.
pub fn is_open(failure: Failure) -> Bool {
  not failure.fetch_back.is_empty() and failure.sign_off is none
}

pub fn needs_sign_off(machine: Standing) -> Bool {
  (machine.unsigned + machine.unfixed).any(is_open) or not machine.own_warnings.is_empty()
}

// Each failure that still needs its fix, or its list signed off, oldest first. Then come the trays
// that have warnings of their own.
pub view Warnings(machine: Standing) {
  for failure in machine.unsigned + machine.unfixed {
    <FailureAlert failure={failure} report="/machines/{machine.id}/failures/{failure.number}"/>
  }
  for tray in machine.own_warnings {
    <OwnWarningAlert tray={tray} screen="/machines/{machine.id}/trays/{tray.number}"/>
  }
}

pub view OwnWarningAlert(tray: OwnWarning, screen: Href? = none) {
  <div class="alert danger">
    <div>
      <p>"Found during tray {tray.number}'s cancelled booking: {tray.faults.join("; ")}"</p>
      <p><strong>"Fetch back tray {tray.number}."</strong></p>
      if screen is some(address) { <a href={address}>"See tray {tray.number}"</a> }
    </div>
  </div>
}

pub view FailureAlert(failure: Failure, report: Href? = none) {
  <div class="alert danger">
    <div>
      <p>"Tray {failure.tray} failed: {failure.note}"</p>
      if is_open(failure) { <p><strong>{request(failure)}</strong></p> }
      if report is some(address) { <a href={address}>"See the report"</a> }
    </div>
  </div>
}

fn request(failure: Failure) -> Text {
  if failure.out.is_empty() { return "None of this list is out. It needs signing off." }
  "Fetch back {words.numbered(failure.out)}."
}

// A report and a tray's screen go on naming the trays once their list has been signed off.
pub view FailureRecord(failure: Failure, report: Href? = none) {
  if failure.sign_off is some(sign_off) {
    <div class="alert">
      <div>
        <p>"Tray {failure.tray} failed: {failure.note}"</p>
        <p><strong>"Signed off {words.numbered(failure.fetch_back)}: {sign_off.note}"</strong></p>
        <p><small>{words.signed(sign_off.made)}</small></p>
        if report is some(address) { <a href={address}>"See the report"</a> }
      </div>
    </div>
  } else {
    <FailureAlert failure={failure} report={report}/>
  }
}
