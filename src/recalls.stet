// Which sorted trays a new failure calls back. Sorting only clears a tray of the faults that its
// sorter was told to look for.
import server/backend { User }
import ./faults
import ./names
import ./passes
import ./state { State }

// A sorted tray, and the first and last of the checks whose faults it was sorted for.
data SortedTray { number: Int, first: Int, last: Int }

fn SortedTray.was_sorted_for(self, failure: Int) -> Bool { @first <= failure <= @last }

// The sorted trays to call back if this fault is found in the measured tray now, in order.
pub fn trays_for(db: State, id: Text, measured: Int, fault: Str) -> List<Int> {
  near = sorted_near(db, id, measured)
  if near.is_empty() { return [] }
  repeats = faults.failures_for(db, id, fault)
  near
    .filter(tray => not repeats.any(failure => tray.was_sorted_for(failure)))
    .map(tray => tray.number)
}

// What the check's dialog warns of: the sorted trays that a failure may call back, depending on its
// fault, and each fault that any of them was sorted for. A struck-out tray can't fail at all.
pub data Outlook {
  is_struck_out: Bool = false,
  sorted: List<Int> = [],
  sorted_for: List<Text> = [],
}

// It's asked as the number is typed, so there may be no such tray.
export query if_failed(_: User, db: State, machine_id: Text, measured: Int) -> Outlook {
  tray = db.trays.get((machine_id, measured)) else return Outlook {}
  if tray.status is :struck_out(_) { return Outlook { is_struck_out: true } }

  near = sorted_near(db, machine_id, measured)
  Outlook { sorted: near.map(it => it.number), sorted_for: faults_of(db, machine_id, near) }
}

fn faults_of(db: State, id: Text, trays: [SortedTray]) -> List<Text> {
  first = trays.map(tray => tray.first).min() else return []
  var notes = List<Text>(), keys = Set<Text>()
  for number in first..=db.checks.count_under(id) {
    if db.checks.get((id, number)) is some(check)
        and check.verdict is :failed
        and trays.any(tray => tray.was_sorted_for(number))
        and keys.add(names.key(check.note)) {
      notes.push(check.note)
    }
  }

  notes
}

// The sorted trays of the measured one's part that no good tray would separate from it.
fn sorted_near(db: State, id: Text, measured: Int) -> List<SortedTray> {
  part = db.trays.get((id, measured))?.part
  last_pass = passes.last_good(db, id, db.checks.count_under(id) + 1, measured)
  below = (if last_pass is some(pass) { db.checks.get((id, pass))?.tray } else { none }) else 0
  above = passes.next_good(db, id, measured) else db.trays.count_under(id) + 1

  var near = List<SortedTray>()
  for number in below + 1..above {
    if db.trays.get((id, number)) is some(tray)
        and tray.status is :sorted(sorting)
        and tray.part == part {
      (first, last) = faults.told_of(db, id, sorting)
      near.push(SortedTray { number, first, last })
    }
  }

  near
}
