// Reads back what the screens say, for the scenes of more than one file.
import test_tabs { BrowserTab, css }
import ./shop { Shop }

pub fn open_tray(shop: Shop, tray: Int) -> BrowserTab {
  shop.ann.open_tab("/machines/{shop.lathe}/trays/{tray}")
}

pub fn open_report(shop: Shop, failure: Int) -> BrowserTab {
  shop.ann.open_tab("/machines/{shop.lathe}/failures/{failure}")
}

// A report's parts that were held, and those that are still to sort, good and rejected.
pub fn held_totals(report: BrowserTab) -> List<Text> {
  report.texts(css("[aria-label='Held parts'] dd:first-of-type"))
}

// ## Warnings

// `lines` has all that a screen's warnings say, and `requests` just the bold lines, which ask for
// trays or for a sign-off.
pub data Warnings { lines: List<Text>, requests: List<Text> }

// A list that has been signed off leaves a plain box on its report and its trays' screens. There
// have to be just this many of those.
pub fn warnings_on(tab: BrowserTab, signed_off: Int = 0) -> Warnings {
  expect tab.count(css(".alert:not(.danger)")) == signed_off
  Warnings {
    lines: tab.texts(css(".alert.danger p")),
    requests: tab.texts(css(".alert.danger strong")),
  }
}

// The floor, on L20's card, and that machine's screen have to have the same ones.
pub fn lathe_warnings(shop: Shop) -> Warnings {
  tab = shop.ann.open_tab("/")
  shown = warnings_on(tab)
  expect tab.count(css("[aria-label=L20] .alert")) == tab.count(css(".alert"))
  tab.visit("/machines/{shop.lathe}")
  expect warnings_on(tab) == shown
  tab.close()
  shown
}

// The screen has to say that the tray is to be fetched back just if it has a request.
pub fn tray_warnings(shop: Shop, tray: Int, signed_off: Int = 0) -> Warnings {
  tab = open_tray(shop, tray)
  shown = warnings_on(tab, signed_off: signed_off)
  expect tab.is_visible("This tray has to be fetched back") == not shown.requests.is_empty()
  tab.close()
  shown
}

// The floor's totals of the parts to fetch back and of those held, and then its requests.
pub fn floor_says(shop: Shop) -> List<Text> {
  tab = shop.ann.open_tab("/")
  (titles, totals) = (tab.texts(css(".stats dt")), tab.texts(css(".stats dd:first-of-type")))
  lines = [Text("To fetch back"), "Held for sorting"].filter_map(
    title => titles.find(title).map(at => Text("{title}: {totals[at]}"))
  )
  shown = warnings_on(tab)
  tab.close()
  lines + shown.requests
}
