// Compares the server's replies with the model.
import extra/data_table { Query }
import server/scenarios { TestClient }
import ../floor
import ../history
import ../recalls { Outlook }
import ../records { Counts }
import ../reports { Tally }
import ./plain { PlainMachine, PlainReport, PlainRow, without_repeats }
import ./sending { holds_on }
import ./steps { crew_names, is_same_fault }

pub fn expect_agreement(person: TestClient, id: Str, model: PlainMachine) {
  shown = person.send(Server.floor.one(id))
  expect shown.waiting.sum(tile => tile.parts) == model.parts_in([:waiting])
  expect shown.held.sum(tile => tile.parts) == model.parts_in([:held, :claimed])
  expect shown.last_good?.tray == model.good.max()
  expect shown.condition == model.condition() and shown.setup.part == model.part
  expect shown.unfixed.map(failure => failure.note) == model.unfixed
  open_lists = (shown.unsigned + shown.unfixed.filter(it => not it.fetch_back.is_empty())).filter(
    it => it.sign_off is none
  )
  expect open_lists.map(it => it.fetch_back) == lists_of(model.open_lists())
  expect open_lists.map(it => it.out) == model.open_lists().map(it => model.out_on(it))
  expect shown.to_fetch.map(tile => (tile.number, tile.parts))
    == model.out_trays()
      .filter(it => model.shown_stage(it) is :to_fetch)
      .map(it => (it, model.trays[it - 1].parts_that_left()))
  expect shown.own_warnings.map(it => (it.number, it.faults))
    == model.warned_trays().map(it => (it, without_repeats(model.trays[it - 1].own_warning)))
  expect shown.latest.all(tile => tile.stage == model.shown_stage(tile.number))

  listed = person.send(Server.history.trays(id, Query { page_size: 100 })).rows.reversed()
  expect listed.size == model.trays.size
  for i, tray in model.trays {
    expect listed[i].part == tray.part and listed[i].parts == tray.parts
    expect listed[i].logged.by == crew_names[tray.logger]
    expect listed[i].stage == model.shown_stage(i + 1)
    expect listed[i].rejected == tray.rejects
  }
}

pub fn expect_same_jobs(person: TestClient, position: Int, id: Str, model: PlainMachine) {
  holds = holds_on(person, id)
  expect holds.flat_map(hold => hold.jobs.map(job => job.number)).sorted()
    == (model.numbers_in(:held) + model.numbers_in(:claimed)).sorted()

  for hold in holds {
    for job in hold.jobs {
      tray = model.trays[job.number - 1]
      expect hold.failure.number == tray.held_by and job.parts == tray.parts
      expect job.is_fetched_back == tray.has_come_back
      expect hold.look_for == without_repeats(tray.faults)
      expect job.claim?.sorter.by == tray.sorter.map(sorter => crew_names[sorter])
      expect job.is_mine == (tray.sorter == position) and job.has_new_fault == tray.has_new_fault
      expect Counts { good: job.entry.good else 0, rejected: job.entry.rejected else 0 }
        == tray.counts
    }
  }
}

pub fn expect_same_reports(person: TestClient, id: Str, model: PlainMachine) {
  for expected in model.reports {
    report = person.send(Server.reports.of_failure(id, expected.number))
    expect report.last_good?.tray == expected.last_good
    expect report.failure.fetch_back == expected.fetch_back
    expect (report.failure.sign_off is not none) == model.signed_off.has(expected.number)

    // It has every tray that the failure held or listed, whatever has become of it.
    rows = List
      .filled_by(model.trays.size, i => i + 1)
      .filter_map(tray => model.rows.get((expected.number, tray)).map(row => (tray, copy row)))
    (held, listed) =
      (rows.filter(it => it.1.left is none), rows.filter(it => it.1.left is not none))
    expect (report.trays + report.listed).map(
      it => (it.number, it.stage, it.parts, it.counts, it.left)
    )
      == (held + listed).map(((tray, row)) => {
        (tray, row.stage else model.shown_stage(tray), row.parts, row.counts, row.left)
      })

    expect report.tally == tally_of(listed.map(it => it.1))
    found = report.already_held
    expect (found.trays, found.to_sort, found.counted_on.map(it => it.number))
      == model.held_before(expected.number)
  }
}

fn tally_of(rows: [PlainRow]) -> Tally {
  Tally {
    listed: rows.sum(row => row.left else 0),
    extra: rows.sum(row => max(0, row.parts - (row.left else 0))),
    out: rows.filter(row => row.stage is none).sum(row => row.parts),
    missing: rows.sum(row => max(0, (row.left else 0) - row.parts)),
    to_sort: rows.filter(row => row.stage is some(:held | :claimed)).sum(row => row.parts),
    good: rows.sum(row => Int(row.counts?.good else 0)),
    rejected: rows.sum(row => Int(row.counts?.rejected else 0)),
  }
}

// The dialog has to have warned of the sorted trays near the latest failure, and offered each fault
// that they were sorted for, once.
pub fn expect_foreseen(outlook: Outlook, model: PlainMachine) {
  expect outlook.sorted == model.reports.last()?.sorted_near
  told = outlook.sorted.flat_map(tray => model.trays[tray - 1].sorted_for)
  expect outlook.sorted_for.all(offered => told.has(offered))
  for fault in told {
    expect outlook.sorted_for.count(offered => is_same_fault(offered, fault)) == 1
  }
}

fn lists_of(reports: [PlainReport]) -> List<List<Int>> {
  reports.map(report => report.fetch_back).filter(trays => not trays.is_empty())
}
