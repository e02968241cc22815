// Where each machine stands right now.
import server/backend { User }
import ./access
import ./account { Signature }
import ./passes
import ./records { Check, Machine, Setup, Status, Tray, TrayKey }
import ./state { State }
import ./trays { NextTray }

// A tray's status, without its details.
pub type Stage = waiting | passed | held | claimed | sorted | struck_out

// A tray, as it's drawn in a row of them.
pub data Tile { key number: Int, parts: Int, stage: Stage, logged_at: Moment }

pub type Condition = stopped | first_check_due | check_due | running | retired

// One of a machine's checks, and the tray that it measured.
pub data Finding { number: Int, tray: Int, note: Text, made: Signature }

// A failure as every screen warns of it. `fetch_back` has the trays that it came too late to hold.
pub data Failure { key number: Int, tray: Int, note: Text, made: Signature, fetch_back: List<Int> }

// `waiting` is the machine's unchecked work, and `latest` is its last few trays. Each list has the
// oldest first. `stopped_by` is a failure that hasn't been fixed.
pub data Standing {
  key id: Text,
  setup: Setup,
  condition: Condition,
  next: NextTray,
  waiting: List<Tile>,
  held: List<Tile>,
  latest: List<Tile>,
  last_good: Finding?,
  stopped_by: Failure?,
}

const latest_count = 24

export query machines(_: User, db: State) -> List<Standing> {
  access.machines(db).map(((id, machine)) => standing(db, id, machine))
}

export query one(_: User, db: State, id: Text) -> Standing {
  standing(db, id, access.machine(db, id))
}

fn standing(db: State, id: Str, machine: Machine) -> Standing {
  waiting = tiles(db.trays.all_with_key(it => it.waiting, id).to_list())
  newest_first = db.trays.all().under(id).reversed().limit(latest_count).to_list()
  next = trays.next_tray(db, id, machine)
  Standing {
    id,
    setup: machine.setup,
    condition: condition(machine, waiting.size, is_proven(db, id, machine)),
    next,
    waiting,
    held: tiles(db.trays.all_with_key(it => it.held, id).to_list()),
    latest: tiles(newest_first.reversed()),
    last_good: last_good_before(db, id, db.checks.count_under(id) + 1, next.number),
    stopped_by: machine.stopped_by.map(number => failure(db, id, number)),
  }
}

fn condition(machine: Machine, waiting_count: Int, is_proven: Bool) -> Condition {
  if machine.is_retired { return :retired }
  if machine.stopped_by is not none { return :stopped }
  if waiting_count > 0 and not is_proven { return :first_check_due }
  if waiting_count >= machine.setup.check_every { :check_due } else { :running }
}

// Whether the machine has made a good part since it was added, fixed or given another part.
fn is_proven(db: State, id: Str, machine: Machine) -> Bool {
  latest = db.checks.get((id, db.checks.count_under(id))) else return false
  latest.verdict is :passed and db.trays.get((id, latest.tray))?.part == machine.setup.part
}

// The highest tray below `tray` whose pass still stood when check number `check` was recorded.
pub fn last_good_before(db: State, id: Str, check: Int, tray: Int) -> Finding? {
  number = try passes.last_good(db, id, check, tray)
  finding(db, number, access.check(db, id, number))
}

pub fn finding(db: State, number: Int, check: Check) -> Finding {
  Finding { number, tray: check.tray, note: check.note, made: account.signature(db, check.made) }
}

pub fn failure(db: State, id: Str, number: Int) -> Failure {
  Finding { tray, note, made, .. } = finding(db, number, access.check(db, id, number))
  Failure { number, tray, note, made, fetch_back: passes.to_fetch_back(db, id, number) }
}

fn tiles(rows: [(TrayKey, Tray)]) -> List<Tile> {
  rows.map((((_, number), tray)) => Tile {
    number,
    parts: tray.parts,
    stage: stage_of(tray.status),
    logged_at: tray.logged.at,
  })
}

pub table stage_of(status: Status) -> Stage {
  :waiting       => :waiting
  :passed(_)     => :passed
  :held(_)       => :held
  :claimed(_)    => :claimed
  :sorted(_)     => :sorted
  :struck_out(_) => :struck_out
}
