// The shop's trays and checks, newest first and a page at a time. Only that page's rows are read,
// unless there's a filter.
import calls
import fields
import text_search
import extra/data_table { Query, ServerPage }
import server/backend { User }
import ./access
import ./account { signature, Signature }
import ./fetching
import ./fetching { OutTray }
import ./records { CheckKey, Verdict }
import ./stages { Stage, stage_now }
import ./state { State }

// A tray as it is now. `rejected` adds up all its sortings, once it has had one.
pub data TrayLine {
  number: Int,
  stage: Stage,
  part: Text,
  parts: Int,
  rejected: Int?,
  logged: Signature,
}

pub TrayLine is fields.Fields

// The query's search is for a tray's number, its part or its operator, and its filter is on
// `stage`.
export query trays(_: User, db: State, machine_id: Text, query: Query) -> ServerPage<TrayLine> {
  _ = access.machine(db, machine_id)
  var numbers = List.filled_by(db.trays.count_under(machine_id), i => i + 1).reversed()
  if query.is_filtered() {
    wanted = wanted_by(query, numbers.size)

    // Which trays are out only matters here if some stages are left out.
    all_out =
      fetching.out_trays(db, machine_id, if wanted.stages == Stage.all { [] } else { numbers[..] })
    numbers.retain(it => wanted.matches(tray_line(db, machine_id, it, all_out.get(it))))
  }

  page = query.page_of(numbers)
  out = fetching.out_trays(db, machine_id, page.rows)
  ServerPage {
    rows: page.rows.map(it => tray_line(db, machine_id, it, out.get(it))),
    total: page.total,
    query: page.query,
  }
}

// What a query asks for. It's small whatever was sent, since every tray is compared with it.
data Wanted { stages: List<Stage>, number: Int?, words: List<Text> }

// There's room for the longest part and the longest name together.
const longest_search = 200

// Parts have numbers too, so a search is only taken for a tray's number if there's such a tray.
fn wanted_by(query: Query, tray_count: Int) -> Wanted {
  if query.search.char_count() > longest_search {
    fail calls.invalid("Search for up to {longest_search} characters.")
  }

  number = query.search.trim().to_int() else 0
  checked = query.filter_values("stage")
  Wanted {
    stages: Stage.all.filter(stage => checked.is_empty() or checked.has(stage.name)),
    number: if 1 <= number <= tray_count { number } else { none },
    words: query.search_words(),
  }
}

fn Wanted.matches(self, line: TrayLine) -> Bool {
  if not @stages.has(line.stage) { return false }
  if @number is some(number) { return line.number == number }
  @words.all(word => text_search.contains("{line.part} {line.logged.by}", word))
}

fn tray_line(db: State, machine_id: Str, number: Int, out: OutTray?) -> TrayLine {
  tray = access.tray(db, machine_id, number)
  sortings = tray.sortings()
  TrayLine {
    number,
    stage: stage_now(tray.status, out),
    part: tray.part,
    parts: tray.parts,
    rejected: if sortings.is_empty() { none } else { sortings.sum(it => Int(it.counts.rejected)) },
    logged: signature(db, tray.logged),
  }
}

// `covered` has the numbers of the trays that the check released or held.
pub data CheckLine {
  machine_id: Text,
  machine: Text,
  number: Int,
  tray: Int,
  verdict: Verdict,
  note: Text,
  covered: List<Int>,
  made: Signature,
}

pub CheckLine is fields.Fields

// One machine's checks, or else the whole shop's.
export query checks(_: User, db: State, machine_id: Text?, query: Query) -> ServerPage<CheckLine> {
  through = query.offset() + query.limit()
  (newest, total) = if machine_id is some(id) {
    (db.checks.all().under(id).reversed().limit(through).keys(), db.checks.count_under(id))
  } else {
    (db.checks.all_by(it => it.made).reversed().limit(through).keys(), Int(db.checks.size()))
  }

  rows = newest[min(query.offset(), newest.size)..].map(key => check_line(db, key))
  ServerPage { rows, total, query }
}

fn check_line(db: State, key: CheckKey) -> CheckLine {
  (machine_id, number) = key
  check = access.check(db, machine_id, number)
  CheckLine {
    machine_id,
    machine: access.machine(db, machine_id).setup.name,
    number,
    tray: check.tray,
    verdict: check.verdict,
    note: check.note,
    covered: db.trays_covered_by(key),
    made: signature(db, check.made),
  }
}
