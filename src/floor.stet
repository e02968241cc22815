// Where each machine stands right now.
import json { Json }
import server/backend { User }
import ./access
import ./faults
import ./faults { awaits_fix }
import ./fetching
import ./fetching { is_out_on_list }
import ./findings
import ./findings { Failure, Finding, has_whole_list }
import ./invariants { is_valid }
import ./own_warnings
import ./own_warnings { has_every_tray, has_own_warning, OwnWarning }
import ./passes { is_last_good, is_listed, listed_after_its_check }
import ./records { Machine, Setup, Tray, TrayKey }
import ./stages { Stage, stage_of, stage_while }
import ./state { State }
import ./trays { NextTray }

part proofs/floor

// A tray, as it's drawn in a row of them. If it's out, its parts are those that left.
pub data Tile { key number: Int, parts: Int, stage: Stage, logged_at: Moment }

pub type Condition = stopped | first_check_due | check_due | running | retired

// `waiting` is the machine's unchecked work, and `latest` is its last few trays. Each list has the
// oldest first. `unfixed` has each failure since the last fix, and the next fix ends them all.
// `unsigned` has each earlier failure whose list hasn't been signed off, and `own_warnings` the
// trays that have those. `to_fetch` has each tray that any of those asks for, once.
pub data Standing {
  key id: Text,
  setup: Setup,
  condition: Condition,
  next: NextTray,
  waiting: List<Tile>,
  held: List<Tile>,
  to_fetch: List<Tile>,
  latest: List<Tile>,
  last_good: Finding?,
  unfixed: List<Failure>,
  unsigned: List<Failure>,
  own_warnings: List<OwnWarning>,
}

// A page that was opened before an upgrade still reads this name.
pub Standing is Json { own_warnings as "overlooked" }

const latest_count = 24

export query machines(_: User, db: State) -> List<Standing> {
  claim if is_valid(db) { succeeds }
  claim if succeeds and is_valid(db) {
    every shown in result { is_true_to_rows(db, shown) }
  }

  claim if succeeds {
    every id: Text {
      db.machines.row(id) is none or any shown in result { shown.id == id }
    }
  }

  claim if succeeds { result.size == db.machines.size() }

  access.machines(db).map(((id, machine)) => standing(db, id, machine))
}

export query one(_: User, db: State, id: Text) -> Standing {
  claim if is_valid(db) { succeeds == (db.machines.row(id) is not none) }
  claim if succeeds and is_valid(db) { result.id == id and is_true_to_rows(db, result) }

  standing(db, id, access.machine(db, id))
}

fn standing(db: State, id: Str, machine: Machine) -> Standing {
  claim if succeeds { result.id == id }
  claim if is_valid(db) and db.machines.row(id) == machine {
    succeeds and is_true_to_rows(db, result)
  }

  waiting = work_tiles(db, id, :unchecked)
  newest_first = db.trays.all().under(id).reversed().limit(latest_count).to_list()
  next = trays.next_tray(db, id, machine)
  awaiting_fix = faults.awaiting_fix(db, id, machine)
  unfixed = findings.failures(db, id, awaiting_fix)
  unsigned = findings.failures(db, id, open_lists(db, id, awaiting_fix))
  warnings = own_warnings.on_machine(db, id)
  Standing {
    id,
    setup: machine.setup,
    condition: condition(machine, waiting.size, is_proven(db, id, machine)),
    next,
    waiting,
    held: work_tiles(db, id, :to_sort),
    to_fetch: tiles_to_fetch(db, id, unsigned + unfixed, warnings),
    latest: marked_tiles(db, id, newest_first.reversed()),
    last_good: findings.last_good_before(db, id, db.checks.count_under(id) + 1, next.number),
    unfixed,
    unsigned,
    own_warnings: warnings,
  }
}

// The numbers of the failures whose lists haven't been signed off, oldest first, but for these.
fn open_lists(db: State, id: Text, except: [Int]) -> List<Int> {
  claim every number: Int {
    result.has(number) == (number > 0 and is_open(db, id, number) and not except.has(number))
  }

  numbers = db.lists_after(id, 0)
  numbers.filter(number => not db.sign_offs.has((id, number)) and not except.has(number))
}

fn condition(machine: Machine, waiting_count: Int, is_proven: Bool) -> Condition {
  if machine.is_retired { return :retired }
  if machine.stopped_by is not none { return :stopped }
  if waiting_count > 0 and not is_proven { return :first_check_due }
  if waiting_count >= machine.setup.check_every { :check_due } else { :running }
}

// Whether the machine has made a good part since it was added, fixed or given another part.
fn is_proven(db: State, id: Str, machine: Machine) -> Bool {
  number = db.checks.count_under(id)
  latest = db.checks.get((id, number)) else return false

  // The parts are compared too, since rows from before `checks_before_part` was added have 0 there.
  latest.verdict is :passed
    and number > machine.checks_before_part
    and db.trays.get((id, latest.tray))?.part == machine.setup.part
}

// A machine's unreleased trays are of two kinds, and each has an index.
table Work  | stages: List<Stage> {
  unchecked | [:waiting]
  to_sort   | [:held, :claimed]
}

fn work_tiles(db: State, id: Text, work: Work) -> List<Tile> {
  claim has_just(db, id, result, work.stages)

  rows = match work {
    :unchecked => db.trays.all_with_key(it => it.waiting, id).to_list()
    :to_sort => db.trays.all_with_key(it => it.held, id).to_list()
  }

  prove every number: Int {
    rows.map(row => row.0).has((id, number))
      == (db.trays.row((id, number)) is some(tray) and work.stages.has(stage_of(tray.status)))
  }

  prove every row in rows { row.0.0 == id and db.trays.row(row.0) == row.1 }
  prove every i in 1..rows.size { rows[i - 1].0.1 < rows[i].0.1 }
  tiles(rows)
}

fn tiles_to_fetch(db: State, id: Text, shown: [Failure], warnings: [OwnWarning]) -> List<Tile> {
  claim if is_valid(db)
      and has_every_tray(db, id, warnings)
      and (every it in shown { has_whole_list(db, id, it) })
      and (every number: Int {
        not is_open(db, id, number) or shown.any(it => it.number == number)
      }) {
    succeeds and has_all_to_fetch(db, id, result)
  }

  proof {
    if is_valid(db) { listed_after_its_check(db, id) }
  }

  numbers_to_fetch(shown, warnings).map(number => {
    tray = access.tray(db, id, number)
    Tile { number, parts: tray.parts_released(), stage: :to_fetch, logged_at: tray.logged.at }
  })
}

// The trays that the unsigned lists have out, and those with warnings of their own, in order.
fn numbers_to_fetch(shown: [Failure], warnings: [OwnWarning]) -> List<Int> {
  claim every number: Int {
    result.has(number)
      == (shown.any(it => it.sign_off is none and it.out.has(number))
        or warnings.any(it => it.number == number))
  }

  claim every i in 1..result.size { result[i - 1] < result[i] }

  var numbers = shown.filter(it => it.sign_off is none).flat_map(it => it.out)
  numbers.append(warnings.map(it => it.number))
  numbers.sort()
  numbers.dedup()
  numbers
}

fn marked_tiles(db: State, id: Text, rows: [(TrayKey, Tray)]) -> List<Tile> {
  out = fetching.out_trays(db, id, rows.map(row => row.0.1))
  tiles(rows).map(tile => match out.get(tile.number) {
    some(found) => Tile { ..tile, parts: found.parts, stage: stage_while(found) }
    none => tile
  })
}

fn tiles(rows: [(TrayKey, Tray)]) -> List<Tile> {
  rows.map((((_, number), tray)) => Tile {
    number,
    parts: tray.parts,
    stage: stage_of(tray.status),
    logged_at: tray.logged.at,
  })
}

// ## What's proved

spec fn is_true_to_rows(db: State, shown: Standing) -> Bool {
  id = shown.id
  has_just(db, id, shown.waiting, [:waiting])
    and has_just(db, id, shown.held, [:held, :claimed])
    and is_last_good(
      db,
      id,
      db.checks.count_in(:under(id)) + 1,
      db.trays.count_in(:under(id)) + 1,
      shown.last_good?.tray,
    )
    and shown.unfixed.last()?.number == db.machines.row(id)?.stopped_by
    and (every number: Int {
      shown.unfixed.any(stop => stop.number == number) == awaits_fix(db, id, number)
    })
    and (every stop in shown.unfixed { has_whole_list(db, id, stop) })
    and (every number: Int {
      shown.unsigned.any(list => list.number == number)
        == (is_open(db, id, number) and not awaits_fix(db, id, number))
    })
    and (every list in shown.unsigned { has_whole_list(db, id, list) })
    and has_every_tray(db, id, shown.own_warnings)
    and has_all_to_fetch(db, id, shown.to_fetch)
}

// The tiles are the trays that are out on an unsigned list or have their own warnings, each once
// and with the parts that left.
spec fn has_all_to_fetch(db: State, id: Text, shown: [Tile]) -> Bool {
  (every number: Int {
    shown.any(tile => tile.number == number)
      == (has_own_warning(db, id, number) or any failure: Int {
        is_out_on_list(db, id, failure, number) and db.sign_offs.row((id, failure)) is none
      })
  })
    and (every tile in shown {
      db.trays.row((id, tile.number))?.parts_released() == tile.parts
    })
    and every i in 1..shown.size { shown[i - 1].number < shown[i].number }
}

spec fn is_open(db: State, id: Text, failure: Int) -> Bool {
  db.checks.row((id, failure))?.lists_trays() == true and db.sign_offs.row((id, failure)) is none
}

// `lists_trays` decides which lists are on the floor, and which can be signed off.
pub proof fn lists_trays_agrees_with_list(db: State, id: Text, failure: Int) {
  require is_valid(db) and id.size <= Size.max_items() and 1 <= failure <= Int.max_value()
  claim (db.checks.row((id, failure))?.lists_trays() == true)
    == any tray: Int { is_listed(db, id, failure, tray) }

  if db.checks.row((id, failure)) is some(check) {
    if check.was_released { prove is_listed(db, id, failure, check.tray) }
    if check.recalled.size > 0 { prove is_listed(db, id, failure, check.recalled[0]) }
  }
}

// The tiles are the machine's trays that are at these stages, each once and with its contents.
spec fn has_just(db: State, id: Text, shown: [Tile], stages: [Stage]) -> Bool {
  (every number: Int {
    shown.any(tile => tile.number == number)
      == (db.trays.row((id, number)) is some(tray) and stages.has(stage_of(tray.status)))
  })
    and (every tile in shown { db.trays.row((id, tile.number))?.parts == tile.parts })
    and every i in 1..shown.size { shown[i - 1].number < shown[i].number }
}

// So the parts on those tiles add up to all that the machine has at those stages.
pub proof fn tiles_add_up(db: State, id: Text, shown: [Tile], stages: [Stage]) {
  require is_valid(db) and id.size <= Size.max_items() and has_just(db, id, shown, stages)
  claim shown.sum(tile => Int(tile.parts))
    == range_list(1, db.trays.count_under(id) + 1).sum(number => parts_at(db, id, number, stages))

  adds_up_to(db, id, shown, stages, db.trays.count_under(id))
}

spec fn parts_at(db: State, id: Text, number: Int, stages: [Stage]) -> Int {
  if id.size > Size.max_items() or not 0 <= number <= Int.max_value() { return 0 }
  tray = db.trays.row((id, number)) else return 0
  if stages.has(stage_of(tray.status)) { tray.parts } else { 0 }
}
