// Compares what the page says with the model.
import test_tabs { BrowserTab, css }
import ./plain { PlainMachine, PlainReport }

// Reads each line such as "Fetch back trays 1, 3–5 and 9." as a list of trays. It looks at the
// whole screen, so that a request which is drawn outside a warning is compared too.
pub fn requests_shown(tab: BrowserTab) -> List<List<Int>> {
  tab.texts(css("main p:not(.legend)"))
    .filter(line => line.lower_ascii().contains("fetch"))
    .map(warning => numbers_from(warning))
}

fn numbers_from(line: Str) -> List<Int> {
  var numbers = List<Int>()
  for word in line.replace(",", "").replace(".", "").words() {
    (first, last) = word.cut_text("–")
    from = first.to_int() else continue
    for number in from..=(last?.to_int() else from) { numbers.push(number) }
  }

  numbers
}

pub fn expect_already_held(tab: BrowserTab, lathe: Str, model: PlainMachine, failure: Int) {
  (trays, to_sort, counted_on) = model.held_before(failure)
  expect tab.texts(css(".already-held strong")).flat_map(line => numbers_from(line))
    == if trays.is_empty() { trays } else { trays + [to_sort] }
  expect tab.count(css(".already-held a")) == counted_on.size
  for other in counted_on {
    expect tab.count(css(".already-held a[href='{lathe}/failures/{other}']")) == 1
  }
}

pub fn requests_of(model: PlainMachine, reports: [PlainReport]) -> List<List<Int>> {
  reports.map(report => model.out_on(report)).filter(trays => not trays.is_empty())
}

pub fn own_requests(trays: [Int]) -> List<List<Int>> { trays.map(tray => [tray]) }
