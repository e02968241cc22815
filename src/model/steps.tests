// What one person tries to do to a machine, which both the model and the server are given.
import ../records { Counts }

pub type Move =
  | log
  | pass
  | reject
  | fix
  | take_tray
  | count_some
  | count_up
  | hand_back
  | recount
  | strike_out
  | change_part
  | retire
  | bring_back
  | sign_off
  | book_in
  | cancel
  | sign_off_tray

// `person` is a position in the crew, and `miscount` is how far a sorter's total is out. `choice`
// picks the fault that's found, the new part, the contents on a recount or the parts counted.
// `check` is the one whose list is to be signed off, and `others` are booked in with the tray.
pub data Step {
  move: Move,
  person: Int,
  tray: Int,
  miscount: Int = 0,
  choice: Int = 0,
  check: Int = 0,
  others: List<Int> = [],
}

// There are six faults, and each is typed in two ways.
pub fn Step.fault(self) -> Text {
  if @choice < 6 { "Fault {@choice}" } else { "FAULT {@choice - 6}" }
}

pub fn is_same_fault(a: Str, b: Str) -> Bool { a.bytes.last() == b.bytes.last() }

pub fn Step.part(self) -> Text {
  if @choice < 6 { "Pin" } else { "Bush" }
}

pub fn Step.contents(self) -> Int { 9 + @choice }
pub fn Step.counts_so_far(self) -> Counts { Counts { good: 3 * @choice, rejected: 1 } }

// Now and then, every part is rejected.
pub fn Step.final_counts(self, parts: Int) -> Counts {
  rejected = if @choice == 0 { parts } else { min(3, parts) }
  Counts { good: parts - rejected, rejected }
}

// The crew is two operators, an inspector and a supervisor.
pub const crew_names: List<Text> = ["ann", "bo", "ida", "Supervisor"]
pub const inspector = 2
pub const supervisor = 3

// No two trays are logged at the same size, so a total that counts the wrong one is wrong.
pub fn contents(tray: Int) -> Int { 10 + tray }
