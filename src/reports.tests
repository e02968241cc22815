import test_tabs { BrowserTab, css }
import server/scenarios { kill, start }
import ./machines
import ./main { play }
import ./records { Counts }
import ./screens { floor_says, held_totals, open_report }
import ./shop {
  book_trays, cancel_booking, fail_tray, fix_lathe, log_trays, open_shop, pass_tray, recount_tray,
  releasing, sign_off_list, sort_tray, stages, strike_tray, the_recall, two_lists,
}
import ./sorting

with scenarios

test "a report goes back to the last good tray, and adds up what sorting found" with test_tabs {
  play(() => {
    shop = open_shop()
    log_trays(shop, [100, 100, 1_000, 200, 30])
    pass_tray(shop, 1)
    pass_tray(shop, 2)
    fail_tray(shop, 4)
    for (number, good, rejected) in [(3, 990, 10), (4, 50, 150)] {
      shop.bo.send(Server.sorting.claim_tray(shop.lathe, number))
      shop.bo.send(releasing(shop.bo, shop.lathe, number, Counts { good, rejected }))
    }

    shop.bo.send(Server.sorting.claim_tray(shop.lathe, 5))

    // What the machine makes after its fix is no part of this report.
    fix_lathe(shop)
    log_trays(shop, [100])
    pass_tray(shop, 6)

    tab = shop.ann.open_tab("/sorting")
    tab.click("L20: Bore oversize")
    expect tab.texts(css(".report strong"))
      == ["Tray 2", "Tray 3", "Tray 4", "Tray 5", "Fixed: New insert"]
    expect tab.texts(css(".report .badge")) == ["Last good", "Sorted", "Sorted", "Being sorted"]
    expect tab.texts(css(".stats dd")) == [
      "1,230 parts", "in trays 3–5", "30 parts", "in 1 tray",
      "1,040", "86.7% of those sorted", "160", "13.3% of those sorted",
    ]
    expect tab.texts(css(".outcome small"))
      == ["990 good and 10 rejected", "50 good and 150 rejected", "Not sorted yet"]
    expect tab.is_visible("200 parts · failed the check")
    expect tab.attribute(css(".report li:nth-child(3) .rejected"), "style") is some(style)
      and style.contains("75%")
  })
}

test "a report has the fix that ended its own stop, even after a second failure" with test_tabs {
  play(() => {
    shop = open_shop()
    log_trays(shop, [100])
    fail_tray(shop, 1)
    fail_tray(shop, 1)
    fix_lathe(shop)
    log_trays(shop, [100])
    fail_tray(shop, 2)
    is_fixed = [1, 2, 3].map(
      number => shop.ann.send(Server.reports.of_failure(shop.lathe, number)).fix is not none
    )
    expect is_fixed == [true, true, false]

    tab = shop.ann.open_tab("/machines/{shop.lathe}/failures/2")
    expect tab.is_visible("There was no good tray before this one.")
      and tab.is_visible("in no trays")
  })
}

test "a failure that comes too late lists the released trays since the last good one"
    with test_tabs {
  play(() => {
    shop = open_shop()
    log_trays(shop, [100, 100, 100, 100, 100, 100])
    for tray in [1, 4, 5] { pass_tray(shop, tray) }
    fail_tray(shop, each(3, 4))
    tab = shop.ann.open_tab("/")
    tab.click("See the report")
    expect tab.is_visible("Fetch back trays 2–5.")
    expect tab.texts(css(".report strong"))
      == ["Tray 1", "Tray 2", "Tray 3", "Tray 4", "Tray 5", "Tray 6", "Not fixed yet"]

    shop.bo.send(Server.sorting.claim_tray(shop.lathe, 6))
    shop.bo.send(releasing(shop.bo, shop.lathe, 6, Counts { good: 100, rejected: 0 }))
    fail_tray(shop, 6)
    expect shop.ann.send(Server.reports.of_failure(shop.lathe, 5)).failure.fetch_back == [6]
  })
}

// ## The listed trays

// The listed parts in all, and those that are extra, out, missing, still to sort, good and
// rejected.
fn listed_totals(tab: BrowserTab) -> Text { tab.texts(css(".listed dd")).join(" ") }

fn outcomes(tab: BrowserTab) -> List<Text> { tab.texts(css(".outcome small")) }

test "a report has a row for each listed tray, and totals their parts apart" with test_tabs {
  play(() => {
    shop = the_recall()
    tab = open_report(shop, 4)
    expect tab.texts(css(".report strong"))[1..7] == [3, 4, 5, 6, 7, 8].map(it => Text("Tray {it}"))
    expect listed_totals(tab) == "380 0 380 0 0 0 0"

    book_trays(shop, [3, 5, 6])
    sort_tray(shop, 3, 85, 5)
    recount_tray(shop, 5, 60, note: "40 already shipped")
    sort_tray(shop, 5, 48, 12)
    recount_tray(shop, 6, 102)
    tab.reload()
    expect tab.texts(css(".listed dt"))
      == ["In all", "Extra", "Out", "Missing", "Still to sort", "Good", "Rejected"]
    expect listed_totals(tab) == "380 2 90 40 102 133 17"
    expect tab.texts(css("section h2")) == ["Held parts", "Listed parts"]
    expect held_totals(tab) == ["200 parts", "200 parts", "0", "0"]
    expect tab.texts(css(".report .badge"))
      == ["Last good", "Sorted", "To fetch back", "Sorted", "Held", "Held", "Held"]
    expect outcomes(tab)[..4]
      == ["85 good and 5 rejected", "Not booked in", "48 good and 12 rejected", "Not sorted yet"]
    expect tab.is_visible("100 parts listed, 40 missing · failed the check")
      and tab.is_visible("100 parts listed, 2 extra")

    burr = open_report(shop, 2)
    expect burr.texts(css(".stats dd:first-of-type")) == ["200 parts", "0 parts", "180", "20"]
    expect outcomes(burr) == ["90 good and 10 rejected", "90 good and 10 rejected"]
  })
}

test "both of a tray's lists show the booking that answered them" with test_tabs {
  play(() => {
    shop = two_lists()
    book_trays(shop, [5])
    sort_tray(shop, 5, 97, 3)
    expect listed_totals(open_report(shop, 4)) == "200 0 100 0 0 97 3"
    expect listed_totals(open_report(shop, 5)) == "400 0 300 0 0 97 3"
    expect outcomes(open_report(shop, each(4, 5))).has("97 good and 3 rejected")
  })
}

test "a report keeps the counts of its own booking when the tray comes back again" with test_tabs {
  play(() => {
    shop = the_recall()
    fix_lathe(shop)
    book_trays(shop, [3, 5, 6])
    sort_tray(shop, 3, 85, 5)
    sort_tray(shop, 5, 100, 0)
    fail_tray(shop, 7, fault: "Crack")
    expect listed_totals(open_report(shop, 5)) == "275 0 275 0 0 0 0"
    book_trays(shop, [3])
    sort_tray(shop, 3, 80, 5)
    (bore, crack) = (open_report(shop, 4), open_report(shop, 5))
    expect outcomes(bore)[0] == "85 good and 5 rejected"
      and listed_totals(bore) == "380 0 90 0 100 185 5"
    expect outcomes(crack)[0] == "80 good and 5 rejected"
      and listed_totals(crack) == "275 0 190 0 0 80 5"
  })
}

test "a retired machine's trays are booked in after the sign-off and a restart" with test_tabs {
  play(() => {
    shop = open_shop()
    log_trays(shop, [100, 100, 100, 100])
    for tray in [2, 4] { pass_tray(shop, tray) }
    fail_tray(shop, 4, fault: "Burr")
    fix_lathe(shop)
    shop.supervisor.send(Server.machines.set_retired(shop.lathe, true))
    book_trays(shop, [3])
    sign_off_list(shop, 3)
    expect floor_says(shop) == ["To fetch back: 0 parts", "Held for sorting: 100 parts"]
    expect stages(shop) == "passed passed held signed_off"
    expect listed_totals(open_report(shop, 3)) == "200 0 100 0 100 0 0"

    kill()
    start([])
    book_trays(shop, [4])
    sort_tray(shop, 4, 99, 1)
    tab = open_report(shop, 3)
    expect tab.is_visible("Signed off trays 3–4: Shipped")
    expect listed_totals(tab) == "200 0 0 0 100 99 1"
  })
}

test "a listed tray with no good parts has a row, and adds nothing" with test_tabs {
  play(() => {
    shop = open_shop()
    log_trays(shop, [100, 100])
    fail_tray(shop, 2, fault: "Burr")
    sort_tray(shop, 1, 0, 100)
    sort_tray(shop, 2, 100, 0)
    fail_tray(shop, 2, fault: "Crack")
    tab = open_report(shop, 2)
    expect listed_totals(tab) == "100 0 100 0 0 0 0"
    expect outcomes(tab) == ["It had no good parts, so there's nothing to fetch", "Not booked in"]
  })
}

// ## The trays that were already held

fn already_held(tab: BrowserTab) -> List<Text> { tab.texts(css(".already-held :is(strong, a)")) }

test "a second failure's report names the trays that the first had held" with test_tabs {
  play(() => {
    shop = open_shop()
    log_trays(shop, [100, 100, 100, 100])
    pass_tray(shop, 2)
    fail_tray(shop, 4, fault: "Burr")
    fail_tray(shop, 3, fault: "Crack")
    tab = open_report(shop, 3)
    expect already_held(tab)
      == ["Already held: trays 3–4, with 200 parts still to sort.", "Tray 4 failed: Burr"]
    expect tab.is_visible("Go to sorting")

    log_trays(shop, [100])
    sort_tray(shop, 3, 90, 10)
    tab.reload()
    expect already_held(tab)[0] == "Already held: trays 3–4, with 100 parts still to sort."
    expect held_totals(tab) == ["100 parts", "100 parts", "0", "0"] and tab.is_visible("in tray 5")

    tab.click("Tray 4 failed: Burr")
    expect held_totals(tab) == ["200 parts", "100 parts", "90", "10"]
    expect already_held(tab).is_empty()
  })
}

test "that includes a booked-in tray, but not once it's cancelled, nor one that's struck out"
    with test_tabs {
  play(() => {
    shop = the_recall()
    book_trays(shop, [5])
    fail_tray(shop, 7, fault: "Crack")
    expect already_held(open_report(shop, 5))
      == ["Already held: trays 5 and 7–8, with 300 parts still to sort.", "Tray 5 failed: Bore"]

    strike_tray(shop, 8)
    cancel_booking(shop, 5)
    if each(false, true) { book_trays(shop, [5]) }
    expect already_held(open_report(shop, 5))
      == ["Already held: tray 7, with 100 parts still to sort.", "Tray 5 failed: Bore"]
  })
}

test "it links to the report of each list that a tray's booking answered" with test_tabs {
  play(() => {
    shop = two_lists()
    book_trays(shop, [5])
    recount_tray(shop, 5, 60)
    fail_tray(shop, 5, fault: "Crack")
    expect already_held(open_report(shop, 6)) == [
      "Already held: tray 5, with 60 parts still to sort.",
      "Tray 6 failed: Burr",
      "Tray 4 failed: Bore",
    ]
  })
}

test "a report follows the booking that its failure met, and not the tray's next" with test_tabs {
  play(() => {
    shop = open_shop()
    log_trays(shop, [100])
    fail_tray(shop, 1, fault: "Burr")
    sort_tray(shop, 1, 90, 10)
    fail_tray(shop, 1, fault: "Crack")
    book_trays(shop, [1])
    fail_tray(shop, 1, fault: "Bore")
    expect already_held(open_report(shop, 3))
      == ["Already held: tray 1, with 90 parts still to sort.", "Tray 1 failed: Crack"]

    sort_tray(shop, 1, 80, 10)
    fail_tray(shop, 1, fault: "Length")
    book_trays(shop, [1])
    expect already_held(open_report(shop, 3))
      == ["Already held: tray 1, with 0 parts still to sort.", "Tray 1 failed: Crack"]
    expect already_held(open_report(shop, 4)).is_empty()
    expect listed_totals(open_report(shop, 2)) == "90 0 0 0 0 80 10"
    expect listed_totals(open_report(shop, 4)) == "80 0 0 0 80 0 0"
  })
}
