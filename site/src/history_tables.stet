// The tables of past trays and checks. The server sends each a page at a time, newest first.
import locale
import extra/data_table { Column, DataTable, FilterOption, Query }
import ../../src/history { CheckLine, TrayLine }
import ../../src/stages { Stage }
import ./tray_row { StageBadge }
import ./words

const first_page = Query { page_size: 10 }

fn column(field: Str, label: Str, numeric: Bool = false, wraps: Bool = false) -> Column {
  cell_class: HtmlName? = if wraps { "wrap" } else { none }
  data_table.column(field, label, sortable: false, numeric: numeric, cell_class: cell_class)
}

fn tray_columns() -> List<Column> {
  stages = Stage.all.map(stage => FilterOption { value: stage.name, label: words.stage(stage) })
  [
    column("tray", "Tray"),
    data_table.column("stage", "Status", sortable: false, options: stages),
    column("part", "Part", wraps: true),
    column("parts", "Contents", numeric: true),
    column("rejected", "Rejected", numeric: true),
    column("at", "Logged"),
    column("by", "Operator"),
  ]
}

pub view TraysTable(machine_id: Str) {
  var query = first_page
  live found = Server.history.trays(machine_id, @query)
  live table = data_table.table(
    @found?.rows,
    line => "{line.number}",
    tray_columns(),
    @query,
    server_total: @found?.total else 0,
    on.query: @query = value,
  )

  <DataTable table={@table} label="Trays" empty="No trays have been logged yet.">
    view cell(line, field) {
      <TrayCell machine_id={machine_id} line={line} field={field}/>
    }
  </DataTable>
}

view TrayCell(machine_id: Str, line: TrayLine, field: Str) {
  match field {
    "tray" => <a class="row-link" href="/machines/{machine_id}/trays/{line.number}">
      "Tray {line.number}"
    </a>
    "stage" => <StageBadge stage={line.stage}/>
    "part" => "{line.part}"
    "parts" => "{line.parts.with_commas()}"
    "rejected" => if line.rejected is some(count) { {count.with_commas()} } else { "–" }
    "at" => "{locale.date_time(line.logged.at)}"
    else => "{line.logged.by}"
  }
}

fn check_columns() -> List<Column> {
  [
    column("measured", "Measured"),
    column("verdict", "Verdict"),
    column("covered", "Effect"),
    column("note", "Note", wraps: true),
    column("at", "Recorded"),
    column("by", "Inspector"),
  ]
}

// Without a machine, it has the whole shop's checks.
pub view ChecksTable(machine_id: Text?) {
  var query = first_page
  live found = Server.history.checks(machine_id, @query)
  live table = data_table.table(
    @found?.rows,
    line => "{line.machine_id} {line.number}",
    check_columns(),
    @query,
    server_total: @found?.total else 0,
    on.query: @query = value,
  )

  <data_table.Table table={@table} label="Checks" empty="No checks have been recorded yet.">
    view cell(line, field) {
      <CheckCell line={line} field={field} names_machine={machine_id is none}/>
    }
  </data_table.Table>
  <data_table.Footer table={@table}/>
}

view CheckCell(line: CheckLine, field: Str, names_machine: Bool) {
  live is_pass = line.verdict is :passed

  match field {
    "measured" => <a class="row-link" href={address_of(line)}>
      if names_machine { "{line.machine} · tray {line.tray}" } else { "Tray {line.tray}" }
    </a>
    "verdict" => <span class="badge stage is-{line.verdict.name}">
      {if @is_pass { "Pass" } else { "Fail" }}
    </span>
    "covered" => "{if @is_pass { "Released" } else { "Held" }} {words.numbered(line.covered)}"
    "note" => "{line.note}"
    "at" => "{locale.date_time(line.made.at)}"
    else => "{line.made.by}"
  }
}

fn address_of(line: CheckLine) -> Href {
  match line.verdict {
    :passed => "/machines/{line.machine_id}/trays/{line.tray}"
    :failed => "/machines/{line.machine_id}/failures/{line.number}"
  }
}
