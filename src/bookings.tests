// An out tray is booked in, and is then held like any other.
import tasks
import test_tabs { css }
import server/scenarios { becomes_true, kill, start }
import ./corrections
import ./main { play }
import ./records { Counts }
import ./screens { floor_says }
import ./shop {
  book_trays, booking, fail_tray, fix_lathe, job_lines, lathe_now, log_trays, open_shop,
  recount_tray, refusal, releasing, Shop, sign_off_list, sort_tray, stages, strike_tray, the_recall,
  two_lists,
}
import ./sorting
import ./story

with scenarios, test_tabs

fn try_booking(shop: Shop, numbers: [Int]) -> Text { refusal(() => book_trays(shop, numbers)) }

test "booked-in trays are held with the parts that left, and the floor asks for the rest" {
  play(() => {
    shop = the_recall()
    book_trays(shop, [3, 5])
    if each(false, true) {
      kill()
      start([])
    }

    expect floor_says(shop)
      == ["To fetch back: 190 parts", "Held for sorting: 390 parts", "Fetch back trays 4 and 6."]
    expect job_lines(shop)
      == ["3: 90 for Bore", "5: 100 for Bore", "7: 100 for Bore", "8: 100 for Bore"]
    expect lathe_now(shop).condition is :stopped and lathe_now(shop).last_good?.tray == 2
    expect lathe_now(shop).unfixed.map(failure => failure.fetch_back) == [[3, 4, 5, 6]]
  })
}

test "if any tray isn't out, none is booked in" {
  play(() => {
    shop = the_recall()
    book_trays(shop, [3, 5])
    expect try_booking(shop, [4, 5]) == "Tray 5 isn't out, so nothing was booked in."
    for tray in [2, 7] {
      expect try_booking(shop, [tray]) == "Tray {tray} isn't out, so nothing was booked in."
    }

    expect try_booking(shop, []) == "Choose the trays that have come back."
    expect stages(shop) == "passed passed held to_fetch held to_fetch held held"
  })
}

test "a tray that's named twice is booked in once" {
  play(() => {
    shop = the_recall()
    book_trays(shop, [3, 3])
    expect job_lines(shop) == ["3: 90 for Bore", "7: 100 for Bore", "8: 100 for Bore"]
  })
}

test "a screen from before a tray came back and left again can't book it in" {
  play(() => {
    shop = the_recall()
    stale = booking(shop.bo, shop.lathe, [3, 4])
    book_trays(shop, [3])
    sort_tray(shop, 3, 90, 0)
    fail_tray(shop, 3, fault: "Crack")
    expect refusal(() => shop.bo.send(stale))
      == "Tray 3 has come back and left again since you looked, so nothing was booked in."
    expect job_lines(shop).size == 2
  })
}

test "a booked-in tray can't be struck out, and is released on the parts that came back" {
  play(() => {
    shop = the_recall()
    book_trays(shop, [3, 5, 6])
    expect refusal(() => strike_tray(shop, each(3, 6)))
      == "That tray has been fetched back, so it has to be sorted."
    expect refusal(() => sort_tray(shop, 3, 90, 10))
      .starts_with("That makes 100, but the tray has 90.")
    sort_tray(shop, 3, 85, 5)

    recount_tray(shop, 5, 60, note: "40 already shipped")
    expect refusal(() => shop.ida.send(Server.sorting.claim_tray(shop.lathe, 5)))
      .starts_with("You corrected this tray's contents")
    sort_tray(shop, 5, 48, 12)
    expect stages(shop) == "passed passed sorted to_fetch sorted held held held"
  })
}

test "a correction bars its author from each later sorting, and an earlier sorter may correct" {
  play(() => {
    shop = open_shop()
    log_trays(shop, [100])
    fail_tray(shop, 1, fault: "Burr")
    recount_tray(shop, 1, 98)
    shop.supervisor.send(Server.sorting.claim_tray(shop.lathe, 1))
    shop.supervisor.send(releasing(shop.bo, shop.lathe, 1, Counts { good: 90, rejected: 8 }))
    fail_tray(shop, 1, fault: "Crack")
    book_trays(shop, [1])

    expect refusal(() => shop.ida.send(Server.sorting.claim_tray(shop.lathe, 1)))
      .starts_with("You corrected this tray's contents")

    subject = shop.supervisor.send(Server.story.of_tray(shop.lathe, 1)).subject
    shop.supervisor.send(Server.corrections.recount(Seen.of(subject), 91, "One over"))
    sort_tray(shop, 1, 91, 0)
    expect stages(shop) == "sorted"
  })
}

test "one booking answers both of a tray's lists, and its sorter is told of both faults" {
  play(() => {
    shop = two_lists()
    book_trays(shop, [5])
    expect floor_says(shop) == [
      "To fetch back: 300 parts",
      "Held for sorting: 100 parts",
      "Fetch back tray 6.",
      "Fetch back trays 3–4 and 6.",
    ]

    fix_lathe(shop)
    book_trays(shop, [3])
    expect job_lines(shop) == ["5: 100 for Burr and Bore", "3: 100 for Bore"]
    expect lathe_now(shop).condition is :running
  })
}

test "a tray with no good parts can't be booked in, and a list with none out says so" {
  play(() => {
    shop = open_shop()
    log_trays(shop, [100, 100])
    fail_tray(shop, 2, fault: "Burr")
    sort_tray(shop, 1, 0, 100)
    sort_tray(shop, 2, 100, 0)
    fail_tray(shop, 2, fault: "Crack")
    expect lathe_now(shop).unfixed.last()?.fetch_back == [1, 2]
    expect floor_says(shop)
      == ["To fetch back: 100 parts", "Held for sorting: 0 parts", "Fetch back tray 2."]
    expect try_booking(shop, [1]) == "Tray 1 isn't out, so nothing was booked in."

    book_trays(shop, [2])
    expect job_lines(shop) == ["2: 100 for Burr and Crack"]
    expect floor_says(shop)[2..] == ["None of this list is out. It needs signing off."]
  })
}

test "when two people book in a tray at the same moment, it gets one booking and one job" {
  play(() => {
    shop = the_recall()
    call = booking(shop.ann, shop.lathe, [5])
    simulate(only: [], () => {
      crew = [copy shop.ann, copy shop.bo]
      answers = tasks.map_index(2, i => refusal(() => crew[i].send(call)))
      expect answers.sorted() == ["", "Tray 5 isn't out, so nothing was booked in."]
      expect job_lines(shop) == ["5: 100 for Bore", "7: 100 for Bore", "8: 100 for Bore"]
      expect lathe_now(shop).to_fetch.sum(tile => tile.parts) == 280
    })
  })
}

// ## The screens

test "an operator books in a tray from its screen, even after the sign-off, and it's one job" {
  play(() => {
    shop = the_recall()
    (is_signed_off, badge) = each((false, "To fetch back"), (true, "Signed off"))
    if is_signed_off { sign_off_list(shop, 4) }
    tab = shop.ann.open_tab("/machines/{shop.lathe}/trays/3")
    expect tab.texts(css("h1")) == ["Tray 3 {badge}"] and tab.is_visible("L20 · Pin · 90 parts")
    tab.click("Book in 1 tray")
    expect tab.is_visible("Book in tray 3 of L20?")
      and tab.is_visible("90 parts will be held for sorting.")
    tab.click("Cancel")
    expect job_lines(shop).size == 2
    tab.click("Book in 1 tray")
    tab.click("Book in")
    expect tab.texts(css("h1")) == ["Tray 3 Held"] and tab.count(css("main button")) == 0
    expect not shop.ida.open_tab(tab.address()).is_visible("Strike out")

    tab.visit("/sorting")
    expect tab.texts(css(".hold li small"))
      == ["90 parts · Pin · Fetched back", "100 parts · Pin", "100 parts · Pin"]
    tab.click("Claim tray 3 of L20")
    expect tab.has_text(css(".count-card"), "Fetched back") and tab.is_visible("Look for: Bore")
  })
}

test "an operator ticks trays on a report, and books them in together" {
  play(() => {
    shop = the_recall()
    tab = shop.ann.open_tab("/machines/{shop.lathe}/failures/4")
    expect tab.is_disabled("Book in trays")
    for tray in [3, 4, 5, 4] { tab.click("Tray {tray} is back") }
    tab.click("Book in 2 trays")
    expect tab.is_visible("Book in trays 3 and 5 of L20?")
    tab.click("Book in")
    expect tab.is_visible("Fetch back trays 4 and 6.") and tab.is_disabled("Book in trays")

    tab.click("Tick all that are out")
    tab.click("Book in 2 trays")
    tab.click("Book in")
    expect tab.is_visible("None of this list is out. It needs signing off.")
    expect tab.count(css("main input")) == 0 and job_lines(shop).size == 6
  })
}

test "if someone books in one of the trays while the question is open, the rest stay out" {
  play(() => {
    shop = the_recall()
    tab = shop.bo.open_tab("/machines/{shop.lathe}/failures/4")
    for tray in [4, 5] { tab.click("Tray {tray} is back") }
    tab.click("Book in 2 trays")
    book_trays(shop, [5])
    expect becomes_true(15s, () => tab.count(css(".outcome input")) == 3)
    tab.click("Book in")
    expect tab.screen().contains("Tray 5 isn't out, so nothing was booked in.")
    expect stages(shop) == "passed passed to_fetch to_fetch held to_fetch held held"
  })
}

test "a tray's earlier sorter starts its second sorting with blank counts" {
  play(() => {
    shop = open_shop()
    log_trays(shop, [100])
    fail_tray(shop, 1, fault: "Burr")
    tab = shop.bo.open_tab("/sorting")
    tab.click("Claim tray 1 of L20")
    tab.type("Good", "100")
    tab.click("Release tray")
    tab.click("Release")
    fail_tray(shop, 1, fault: "Crack")
    book_trays(shop, [1])
    if each(false, true) { tab.reload() }
    expect becomes_true(15s, () => tab.is_visible("Claim tray 1 of L20"))
    tab.click("Claim tray 1 of L20")
    expect tab.value("Good") == "" and tab.is_visible("100 parts still to count")
    expect tab.is_visible("Look for: Burr; Crack")
  })
}
