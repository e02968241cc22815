// A failure calls back the sorted trays around it, unless they were sorted for its fault.
import test_tabs { css }
import server/scenarios { becomes_true, kill, start }
import ../share/refusals { another_fault }
import ./machines
import ./main { play }
import ./records { Counts }
import ./reports
import ./screens { floor_says }
import ./shop {
  after_first_batch, book_trays, change_part, fail_tray, fix_lathe, job_lines, lathe_now, log_trays,
  open_shop, pass_tray, refusal, releasing, setup_of, Shop, sign_off_list, sort_tray, sort_trays,
  stages, the_recall,
}
import ./sorting

with scenarios

fn listed_by(shop: Shop, failure: Int) -> List<Int> {
  shop.ann.send(Server.reports.of_failure(shop.lathe, failure)).failure.fetch_back
}

test "a new fault calls back a sorted tray, and the same one in other capitals doesn't" {
  play(() => {
    shop = open_shop()
    log_trays(shop, [100, 100, 100])
    fail_tray(shop, 3, fault: "Bore")
    sort_trays(shop, [2])
    (fault, listed): (Text, List<Int>) = each(("Crack", [2]), ("bore", []), (" Bo\u{ad}re ", []))
    fail_tray(shop, 3, fault: fault)
    expect listed_by(shop, 2) == listed and listed_by(shop, 1).is_empty()
  })
}

test "a tray counts as sorted for a fault that was found while it was held, even after a restart" {
  play(() => {
    shop = open_shop()
    log_trays(shop, [100, 100, 100])
    fail_tray(shop, 3, fault: "Bore")
    fail_tray(shop, 3, fault: "Crack")
    sort_trays(shop, [2])
    kill()
    start([])
    fail_tray(shop, 1, fault: "Crack")
    expect listed_by(shop, 3).is_empty()
  })
}

test "a pass that the failure undoes doesn't shield the sorted trays below it" {
  play(() => {
    shop = after_first_batch()
    log_trays(shop, [100, 100])
    pass_tray(shop, 6)
    (fault, listed): (Text, List<Int>) = each(("Bore", [3, 4, 5, 6]), ("Burr", [5, 6]))
    fail_tray(shop, 5, fault: fault)
    expect listed_by(shop, 4) == listed
    expect shop.ann.send(Server.reports.of_failure(shop.lathe, 4)).last_good?.tray == 2
  })
}

test "a failure on a sorted tray reaches as far as the good tray on each side" {
  play(() => {
    shop = after_first_batch()
    log_trays(shop, [100, 100, 100, 100])
    pass_tray(shop, 6)
    fail_tray(shop, 8, fault: "Length")
    sort_trays(shop, [7, 8])
    fix_lathe(shop)
    (tray, fault, listed): (Int, Text, List<Int>) =
      each((3, "Crack", [3, 4]), (3, "Burr", [3]), (7, "Burr", [7, 8]))
    fail_tray(shop, tray, fault: fault)
    expect listed_by(shop, 5) == listed and lathe_now(shop).last_good?.tray == 6
  })
}

test "a failure on a waiting tray calls back the sorted trays of its own part" {
  play(() => {
    shop = after_first_batch()
    (part, fault, listed): (Text, Text, List<Int>) = each(
      ("Pin", "Bore", [3, 4]),
      ("Pin", "Burr", []),
      ("Screw", "Bore", []),
      ("pin ", "Bore", [3, 4]),
    )
    change_part(shop, part)
    log_trays(shop, [100])
    fail_tray(shop, 5, fault: fault)
    batch = if listed.is_empty() { "sorted sorted" } else { "to_fetch to_fetch" }
    expect stages(shop) == "passed passed {batch} held" and listed_by(shop, 3) == listed
  })
}

// ## Trays that have come back

test "Turkish capitals make neither a part nor a fault different" {
  play(() => {
    shop = open_shop()
    change_part(shop, "PİM")
    log_trays(shop, [100])
    fail_tray(shop, 1, fault: "Burr")
    fix_lathe(shop)
    sort_trays(shop, [1])
    change_part(shop, "Pim")
    log_trays(shop, [100])
    fail_tray(shop, 2, fault: "Crack")
    expect listed_by(shop, 2) == [1]

    other = Shop { ..shop, lathe: shop.supervisor.send(Server.machines.add(setup_of("L32"))) }
    log_trays(other, [100, 100])
    fail_tray(other, 2, fault: "ÇİZİK")
    sort_trays(other, [1])
    fail_tray(other, 2, fault: "çizik")
    expect listed_by(other, 2).is_empty()
  })
}

test "a tray that's sorted again counts as sorted for the faults of both sortings" {
  play(() => {
    shop = the_recall()
    fix_lathe(shop)
    book_trays(shop, [3, 5, 6])
    sort_tray(shop, 3, 85, 5)
    sort_tray(shop, 5, 100, 0)
    (fault, listed): (Text, List<Int>) = each(("Crack", [3, 4, 5]), ("Bore", [4]), ("Burr", [5]))
    expect shop.ida.send(Server.recalls.if_failed(shop.lathe, 7)).sorted_for == ["Burr", "Bore"]
    fail_tray(shop, 7, fault: fault)
    expect listed_by(shop, 5) == listed and listed_by(shop, 4) == [3, 4, 5, 6]
  })
}

test "a new fault stops the release of a tray that's back, and another can come back again"
    with test_tabs {
  play(() => {
    shop = the_recall()
    fix_lathe(shop)
    book_trays(shop, [3, 5, 6])
    sort_tray(shop, 3, 85, 5)
    sort_tray(shop, 5, 100, 0)
    shop.bo.send(Server.sorting.claim_tray(shop.lathe, 6))
    unwarned = releasing(shop.bo, shop.lathe, 6, Counts { good: 100, rejected: 0 })
    fail_tray(shop, 7, fault: "Crack")
    expect refusal(() => shop.bo.send(unwarned)) == another_fault
    expect floor_says(shop) == [
      "To fetch back: 275 parts",
      "Held for sorting: 300 parts",
      "Fetch back tray 4.",
      "Fetch back trays 3–5.",
    ]

    // Bookings have answered the first list for trays 3 and 5, so it no longer has a say in them.
    sign_off_list(shop, 5)
    expect stages(shop) == "passed passed signed_off to_fetch signed_off claimed held held"

    book_trays(shop, [3])
    expect job_lines(shop).filter(it => it.starts_with("3:") or it.starts_with("6:"))
      == ["6: 100 for Bore and Crack", "3: 85 for Crack"]
    sort_tray(shop, 3, 80, 5)
    sort_tray(shop, 6, 100, 0)
  })
}

// Check 3 listed trays 3–4 for "Burr". Both have come back, and 4 has been sorted and released.
fn with_a_passed_tray_back() -> Shop {
  shop = open_shop()
  log_trays(shop, [100, 100, 100, 100])
  for tray in [2, 4] { pass_tray(shop, tray) }
  fail_tray(shop, 4, fault: "Burr")
  fix_lathe(shop)
  book_trays(shop, [3, 4])
  sort_tray(shop, 4, 100, 0)
  shop
}

test "a failure on a tray that once passed undoes the later passes, wherever that tray is now" {
  play(() => {
    shop = with_a_passed_tray_back()
    expect lathe_now(shop).last_good?.tray == 2
    expect refusal(() => pass_tray(shop, 3))
      == "Tray 3 is held after a failure, so only sorting can release it."
    log_trays(shop, [100, 100])
    pass_tray(shop, 6)
    expect stages(shop) == "passed passed held sorted passed passed"
    expect lathe_now(shop).last_good?.tray == 6

    (tray, fault, listed): (Int, Text, List<Int>) = each(
      (3, "Burr", [5, 6]),
      (3, "Crack", [4, 5, 6]),
      (4, "Burr", [4, 5, 6]),
      (5, "Burr", [5, 6]),
    )
    fail_tray(shop, tray, fault: fault)
    expect listed_by(shop, 5) == listed and lathe_now(shop).last_good?.tray == 2

    // The list is on the floor until it's signed off, and its own bookings don't change it.
    fix_lathe(shop)
    book_trays(shop, [6])
    expect lathe_now(shop).unsigned.map(it => it.fetch_back) == [[3, 4], listed]
    sign_off_list(shop, 5)
  })
}

test "a failure on a tray that's back lists nothing if no other has left, and needs no sign-off" {
  play(() => {
    shop = with_a_passed_tray_back()
    fail_tray(shop, 3, fault: "Burr")
    fix_lathe(shop)
    expect listed_by(shop, 4).is_empty() and lathe_now(shop).unsigned.map(it => it.number) == [3]
    expect refusal(() => sign_off_list(shop, 4)) == "That check lists no trays to fetch back."
  })
}

// ## The check's dialog

test "the dialog warns that a tray which is back and held was once passed" with test_tabs {
  play(() => {
    shop = the_recall()
    book_trays(shop, [3, 4, 5])
    tab = shop.ida.open_tab("/machines/{shop.lathe}")
    tab.click("Check L20")
    tray = each(3, 5, 7)
    tab.type("Tray measured", "{tray}")
    expect tab.is_visible("A pass once released it, so other trays may have to be fetched back")
      == (tray == 5)
  })
}

test "the dialog warns of sorted trays, and offers the fault that they were sorted for"
    with test_tabs {
  play(() => {
    shop = after_first_batch()
    log_trays(shop, [100])
    tab = shop.ida.open_tab("/")
    tab.click("Check L20")
    tab.click("Tray 5")
    expect tab.texts(css(".verdict.is-failed small"))
      == ["Holds tray 5: 100 parts", "Sorted trays 3–4 may have to be fetched back"]
    tab.click("Fail")
    expect tab.texts(css(".faults button")) == ["Burr"]

    (is_repeat, warning): (Bool, List<Text>) = each(
      (true, ["Tray 5 failed: Burr"]),
      (false, ["Tray 5 failed: Bore", "Fetch back trays 3–4."]),
    )

    tab.type("What should the sorters look for?", "Bore")
    if is_repeat { tab.click("Burr") }
    tab.click("Record failure")
    expect tab.texts(css(".alert p")) == warning
  })
}

test "the dialog says nothing of sorted trays of another part, or beyond a good tray"
    with test_tabs {
  play(() => {
    shop = after_first_batch()
    is_other_part = each(false, true)
    if is_other_part { change_part(shop, "Screw") }
    log_trays(shop, [100, 100])
    if not is_other_part { pass_tray(shop, 5) }
    tab = shop.ida.open_tab("/")
    tab.click("Check L20")
    tab.click("Fail")
    tab.type("Tray measured", each("6", "7", "-1", ""))
    expect not tab.has_text(css("dialog"), "fetched back") and tab.count(css(".faults")) == 0
  })
}

test "an open dialog warns of a tray that's sorted meanwhile" with test_tabs {
  play(() => {
    shop = open_shop()
    log_trays(shop, [100, 100])
    fail_tray(shop, 2, fault: "Bore")
    tab = shop.ida.open_tab("/machines/{shop.lathe}")
    tab.click("Check L20")
    tab.type("Tray measured", "2")
    expect not tab.has_text(css("dialog"), "fetched back")
    sort_trays(shop, [1])
    expect becomes_true(15s, () => tab.is_visible("Sorted tray 1 may have to be fetched back"))
  })
}

test "a job and the dialog each name a fault once, in the first wording that they cover"
    with test_tabs {
  play(() => {
    shop = open_shop()
    log_trays(shop, [100])
    fail_tray(shop, 1, fault: "Burr")
    sort_trays(shop, [1])
    fix_lathe(shop)
    log_trays(shop, [100])
    for fault in [Text("BURR"), "Crack", "burr"] { fail_tray(shop, 2, fault: fault) }
    expect listed_by(shop, 2).is_empty() and job_lines(shop) == ["2: 100 for BURR and Crack"]

    sort_trays(shop, [2])
    tab = shop.ida.open_tab("/machines/{shop.lathe}")
    tab.click("Check L20")
    tab.type("Tray measured", "2")
    tab.click("Fail")
    expect tab.is_visible("Sorted trays 1–2 may have to be fetched back")
    expect tab.texts(css(".faults button")) == ["Burr", "Crack"]
  })
}
