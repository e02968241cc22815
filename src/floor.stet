// Where each machine stands right now.
import server/backend { User }
import ./access
import ./records { Machine, Setup, Status, Tray, TrayKey }
import ./state { State }
import ./trays { NextTray }

// A tray's status, without its details.
pub type Stage = waiting | passed | held

// A tray, as it's drawn in a row of them.
pub data Tile { key number: Int, parts: Int, stage: Stage, logged_at: Moment }

// `waiting` is the machine's unchecked work, and `latest` is its last few trays. Both have the
// oldest first.
pub data Standing {
  key id: Text,
  setup: Setup,
  is_retired: Bool,
  next: NextTray,
  waiting: List<Tile>,
  latest: List<Tile>,
}

const latest_count = 8

export query machines(_: User, db: State) -> List<Standing> {
  access.machines(db).map(((id, machine)) => standing(db, id, machine))
}

export query one(_: User, db: State, id: Text) -> Standing {
  standing(db, id, access.machine(db, id))
}

fn standing(db: State, id: Str, machine: Machine) -> Standing {
  newest_first = db.trays.all().under(id).reversed().limit(latest_count).to_list()
  Standing {
    id,
    setup: machine.setup,
    is_retired: machine.is_retired,
    next: trays.next_tray(db, id, machine),
    waiting: tiles(db.trays.all_with_key(it => it.waiting, id).to_list()),
    latest: tiles(newest_first.reversed()),
  }
}

pub fn tiles(rows: [(TrayKey, Tray)]) -> List<Tile> {
  rows.map((((_, number), tray)) => Tile {
    number,
    parts: tray.parts,
    stage: stage_of(tray.status),
    logged_at: tray.logged.at,
  })
}

pub table stage_of(status: Status) -> Stage {
  :waiting   => :waiting
  :passed(_) => :passed
  :held(_)   => :held
}
