// Who may do what. Queries and mutations ask these functions, and don't test the user themselves.
import calls
import extra/text_order
import server/backend { Tx, User }
import ./records { Check, Machine, Sorting, Tray }
import ./roles { Role }
import ./state { State }

// What takes more than an operator.
pub table Duty   | least: Role | refusal: Str {
  record_checks  | :inspector  | "Only an inspector or a supervisor can record a check."
  change_setup   | :inspector  | "Only an inspector or a supervisor can change a machine's setup."
  oversee_trays  | :inspector  | "Only an inspector or a supervisor can change someone else's work."
  sign_off_lists | :inspector  | "Only an inspector or a supervisor can sign off a list of trays."
  sign_off_trays | :inspector  | "Only an inspector or a supervisor can sign off a tray."
  cancel_booking | :inspector  | "Only an inspector or a supervisor can cancel a booking."
  manage_shop    | :supervisor | "Only a supervisor can add or retire a machine."
}

// The page asks this too, so it offers only what the server would allow.
pub fn duties(user: User) -> List<Duty> { Duty.all.filter(duty => user.role >= duty.least.rank()) }

pub fn permit(tx: Tx, duty: Duty) {
  if tx.role < duty.least.rank() { fail calls.forbidden(duty.refusal) }
}

// ## Rows
// Everyone who is signed in may see all of them.

// Every machine and its id, in the order of their names.
pub fn machines(db: State) -> List<(Text, Machine)> {
  var all = db.machines.all().to_list()
  text_order.sort_by(edit all, ((_, machine)) => machine.setup.name)
  all
}

pub fn machine(db: State, id: Str) -> Machine {
  db.machines.get(id) else fail calls.not_found("There's no such machine.")
}

pub fn tray(db: State, machine_id: Str, number: Int) -> Tray {
  db.trays.get((machine_id, number)) else fail calls.not_found("This machine has no tray {number}.")
}

pub fn check(db: State, machine_id: Str, number: Int) -> Check {
  db.checks.get((machine_id, number)) else fail calls.not_found("There's no such check.")
}

// ## Sorting

// It takes two people to change a held tray's contents and release it.
pub fn permit_claim(tx: Tx, held: Tray) {
  if held.recounts.any(it => it.while_held and it.remark.made.by == tx.user_id) {
    fail calls.forbidden(
      "You corrected this tray's contents while it was held, so someone else has to sort it."
    )
  }
}

// Returns the tray's sorting if it's the caller's. No role can stand in for a sorter.
pub fn own_sorting(tx: Tx, held: Tray) -> Sorting {
  claim succeeds == (held.status is :claimed(it) and it.sorter.by == tx.user_id)

  match held.status {
    :claimed(sorting) if sorting.sorter.by == tx.user_id => sorting
    :sorted(_) => fail calls.invalid("That tray has already been sorted.")
    else => fail calls.forbidden("You aren't that tray's sorter. It may have been handed back.")
  }
}

// An inspector can free a tray whose sorter has gone home.
pub fn sorting_to_hand_back(tx: Tx, held: Tray) -> Sorting {
  :claimed(sorting) = held.status else fail calls.invalid("Nobody is sorting that tray now.")
  if sorting.sorter.by != tx.user_id { permit(tx, :oversee_trays) }
  sorting
}

// ## Bookings

// Whether the page offers it.
pub fn may_cancel_booking(user: User, saved: Tray) -> Bool {
  duties(user).has(:cancel_booking) and saved.status is :held(_) and not saved.bookings.is_empty()
}

// The same, for a tray that has a warning of its own or hasn't.
pub fn may_sign_off_tray(user: User, has_own_warning: Bool) -> Bool {
  duties(user).has(:sign_off_trays) and has_own_warning
}

// ## Corrections

pub type Correction = recount | strike_out

pub fn tray_to_correct(
  db: State,
  tx: Tx,
  machine_id: Str,
  number: Int,
  correction: Correction,
) -> Tray {
  saved = tray(db, machine_id, number)
  was_measured = db.was_measured((machine_id, number))
  if correction_refusal(tx.user_id, tx.role, saved, was_measured, correction) is some(reason) {
    fail calls.forbidden(reason)
  }

  saved
}

// The page asks this too, so it offers only what the server would allow.
pub fn corrections(user: User, saved: Tray, was_measured: Bool) -> List<Correction> {
  Correction.all.filter(
    it => correction_refusal(user.id, user.role, saved, was_measured, it) is none
  )
}

// Returns why someone may not make this correction, or none if they may.
fn correction_refusal(
  user_id: Str,
  rank: Int,
  saved: Tray,
  was_measured: Bool,
  correction: Correction,
) -> Str? {
  may_oversee = rank >= Duty.oversee_trays.least.rank()
  match saved.status {
    :held(_) | :claimed(_) if not saved.bookings.is_empty() and correction is :strike_out =>
      "That tray has been fetched back, so it has to be sorted."
    :waiting | :held(_) | :claimed(_) if was_measured and correction is :strike_out =>
      "A bad part was found in that tray, so it has to be sorted."
    :waiting if may_oversee or saved.logged.by == user_id => none
    :waiting => "Only an inspector, or whoever logged it, can correct a waiting tray."
    :held(_) | :claimed(_) if not may_oversee => "Only an inspector can correct a held tray."
    :claimed(_) if correction is :strike_out => "That tray is being sorted. Hand it back first."
    :claimed(sorting) if sorting.sorter.by == user_id =>
      "You're sorting that tray, so another inspector has to correct it."
    :held(_) | :claimed(_) => none
    :passed(_) | :sorted(_) | :struck_out(_) => "That tray is closed, so it can't be changed."
  }
}
