// Nobody has looked for a new fault in the parts that a sorter has already counted as good.
import calls { Edit }
import tasks
import test_tabs { BrowserTab, css }
import server/scenarios { becomes_true, kill, start }
import ../share/refusals { another_fault }
import ./checks
import ./jobs
import ./machines
import ./main { play }
import ./reports
import ./shop {
  book_trays, the_recall, fail_tray, faults_shown, log_trays, logging, open_shop, refusal, setup_of,
  Shop, stages,
}
import ./sorting { Entry }

with scenarios, test_tabs

// Ann has claimed tray 1, which is held for "Burr", and has saved 90 good and 5 rejected.
fn part_way_through() -> (Shop, BrowserTab) {
  shop = open_shop()
  log_trays(shop, [100, 100, 100])
  fail_tray(shop, 3, fault: "Burr")
  tab = shop.ann.open_tab("/sorting")
  tab.click("Claim tray 1 of L20")
  enter(tab, "90", "5")
  tab.click("Save counts")
  (shop, tab)
}

fn enter(tab: BrowserTab, good: Str, rejected: Str) {
  tab.type("Good", good)
  tab.type("Rejected", rejected)
}

// The card's counts, what's left to count, and its notices.
fn card(tab: BrowserTab) -> List<Text> {
  [Text("{tab.value("Good")}/{tab.value("Rejected")}")]
    + tab.texts(css(".count-card output"))
    + tab.texts(css(".count-card .alert"))
}

// The counts that are saved for each claimed tray, as in "L20 1: 90/5".
fn saved_counts(shop: Shop) -> List<Text> {
  shop.ann.send(Server.jobs.open()).flat_map(hold => {
    hold.jobs.filter(job => job.claim is not none).map(job => {
      Text("{hold.machine} {job.number}: {job.entry.good else 0}/{job.entry.rejected else 0}")
    })
  })
}

test "a new fault takes a claimed tray's good count back to 0, and a repeat doesn't" {
  play(() => {
    (shop, tab) = part_way_through()
    tab.click("Floor")
    other = shop.supervisor.send(Server.machines.add(setup_of("L32")))
    shop.bo.send(logging(shop.bo, other, 100))
    _ = shop.ida.send(Server.checks.record_failure(other, 1, "Burr"))
    bos = shop.bo.open_tab("/sorting")
    bos.click("Claim tray 1 of L32")
    enter(bos, "60", "1")
    bos.click("Save counts")

    fail_tray(shop, 3, fault: "burr")
    tab.visit("/sorting")
    expect card(tab) == ["90/5", "5 parts still to count", "Look for: Burr"]

    tab.click("Floor")
    fail_tray(shop, 3, fault: "Crack")
    if each(false, true) {
      kill()
      start([])
    }

    tab.visit("/sorting")
    expect card(tab) == ["/5", "95 parts still to count", "Look for: Burr; Crack", another_fault]

    enter(tab, "40", "7")
    tab.click("Save counts")
    fail_tray(shop, 3, fault: "crack")
    tab.reload()
    expect card(tab) == ["40/7", "53 parts still to count", "Look for: Burr; Crack"]

    enter(tab, "92", "8")
    tab.click("Release tray")
    tab.click("Release")
    expect stages(shop) == "sorted held held" and saved_counts(shop) == ["L32 1: 60/1"]
  })
}

test "a save from a card that hasn't shown the new fault is stopped, and changes nothing" {
  play(() => {
    (shop, tab) = part_way_through()
    tab.type("Good", "92")
    fail_tray(shop, 3, fault: "Crack")
    expect tab.is_visible("Look for: Burr")
    tab.click("Save counts")
    expect saved_counts(shop) == ["L20 1: 0/5"]
    expect tab.texts(css(".form-error")) == [another_fault]
    expect card(tab) == ["/5", "95 parts still to count", "Look for: Burr; Crack", another_fault]

    enter(tab, "40", "7")
    tab.click("Save counts")
    expect saved_counts(shop) == ["L20 1: 40/7"] and not tab.screen().contains(another_fault)
  })
}

test "a fault that reaches an open card stops its next save once, as it does a release" {
  play(() => {
    (shop, tab) = part_way_through()
    fail_tray(shop, 3, fault: "Crack")
    expect becomes_true(15s, () => tab.is_visible(another_fault)) and tab.value("Good") == ""

    enter(tab, "40", "7")
    tab.click("Save counts")
    expect saved_counts(shop) == ["L20 1: 0/5"] and tab.texts(css(".form-error")) == [another_fault]
    tab.click("Save counts")
    expect saved_counts(shop) == ["L20 1: 40/7"] and not tab.screen().contains(another_fault)
  })
}

test "a count that was typed over the saved one goes with it, and unsaved rejects stay" {
  play(() => {
    (shop, tab) = part_way_through()
    enter(tab, "92", "6")
    fail_tray(shop, 3, fault: "Crack")
    expect becomes_true(15s, () => tab.is_visible(another_fault))
    expect card(tab)[..2] == ["/6", "94 parts still to count"]

    enter(tab, "92", "8")
    for _ in 0..2 {
      expect stages(shop) == "claimed held held"
      tab.click("Release tray")
      tab.click("Release")
    }

    expect stages(shop) == "sorted held held"
  })
}

test "a fault from an earlier sorting is new too, and its notice lasts until the claim ends" {
  play(() => {
    shop = the_recall()
    book_trays(shop, [3])
    tab = shop.ann.open_tab("/sorting")
    tab.click("Claim tray 3 of L20")
    enter(tab, "50", "2")
    tab.click("Save counts")
    fail_tray(shop, 7, fault: "Burr")
    expect shop.ann.send(Server.reports.of_failure(shop.lathe, 5)).listed.is_empty()
    tab.reload()
    expect card(tab) == ["/2", "88 parts still to count", "Look for: Bore; Burr", another_fault]

    enter(tab, "89", "2")
    tab.click("Save counts")
    expect tab.texts(css(".form-error")) == [
      "That makes 91, but the tray has 90. Count again, or ask an inspector to correct its contents.",
    ]
    expect card(tab).last() == another_fault and saved_counts(shop) == ["L20 3: 0/2"]

    idas = shop.ida.open_tab("/sorting")
    idas.click("Hand back tray 3 of L20")
    idas.click("Hand it back")
    bos = shop.bo.open_tab("/sorting")
    bos.click("Claim tray 3 of L20")
    expect card(bos) == ["/", "90 parts still to count", "Look for: Bore; Burr"]
  })
}

test "a save that's stopped by counts from another device doesn't blame a fault" {
  play(() => {
    (shop, tab) = part_way_through()
    tab.type("Good", "92")
    change = Edit.of(Entry { good: 90, rejected: 5 }, Entry { good: 91, rejected: 5 })
    shown = faults_shown(shop.ann, shop.lathe, 1)
    _ = shop.ann.send(Server.sorting.save_counts(shop.lathe, 1, shown, change))
    stale = Server.sorting.save_counts(shop.lathe, 1, shown, Edit.of(Entry {}, Entry { good: 1 }))
    expect shop.ann.send(stale) fails e and e.code == "changed_elsewhere"

    tab.click("Save counts")
    expect saved_counts(shop) == ["L20 1: 91/5"] and not tab.screen().contains(another_fault)
    expect tab.is_visible("Keep mine")
  })
}

test "a save that races a new fault leaves no good count, whichever comes first" {
  play(() => {
    (shop, tab) = part_way_through()
    tab.close()
    change = Edit.of(Entry { good: 90, rejected: 5 }, Entry { good: 92, rejected: 6 })
    saving =
      Server.sorting.save_counts(shop.lathe, 1, faults_shown(shop.ann, shop.lathe, 1), change)
    simulate(only: [], () => {
      answers = tasks.map_index(2, i => refusal(() => match i {
        0 => _ = shop.ann.send(saving)
        else => fail_tray(shop, 3, fault: "Crack")
      }))

      expect saved_counts(shop) == [Text("L20 1: 0/{if answers[0].is_empty() { 6 } else { 5 }}")]
      expect answers[0].is_empty() or answers[0] == another_fault
    })
  })
}
