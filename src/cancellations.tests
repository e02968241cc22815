// A booking that was a mistake is cancelled, and its tray is then out again.
import calls { Seen }
import tasks
import test_tabs { css }
import extra/data_table { Query }
import server/scenarios { becomes_true, kill, start }
import ./history
import ./jobs
import ./machines
import ./main { play }
import ./records { Counts }
import ./reports { Tally }
import ./screens { floor_says, held_totals, open_report }
import ./shop {
  book_trays, cancel_booking, cancelling, fail_tray, fix_lathe, job_lines, lathe_now, log_trays,
  open_shop, pass_tray, recount_tray, refusal, releasing, Shop, sign_off_list, sort_tray, stages,
  the_recall, two_lists,
}
import ./sorting
import ./story

with scenarios, test_tabs

fn try_cancelling(shop: Shop, tray: Int) -> Text { refusal(() => cancel_booking(shop, tray)) }

fn report(shop: Shop, failure: Int) -> reports.Report {
  shop.ann.send(Server.reports.of_failure(shop.lathe, failure))
}

test "a tray whose booking is cancelled is out again, and nothing else changes" {
  play(() => {
    shop = the_recall()
    book_trays(shop, [3, 5])
    cancel_booking(shop, 3)
    expect floor_says(shop)
      == ["To fetch back: 280 parts", "Held for sorting: 300 parts", "Fetch back trays 3–4 and 6."]
    expect job_lines(shop) == ["5: 100 for Bore", "7: 100 for Bore", "8: 100 for Bore"]
    expect report(shop, 4).tally == Tally { listed: 380, out: 280, to_sort: 100 }
    expect held_totals(open_report(shop, 4)) == ["200 parts", "200 parts", "0", "0"]
    expect held_totals(open_report(shop, 2)) == ["200 parts", "0 parts", "180", "20"]
    expect lathe_now(shop).condition is :stopped and lathe_now(shop).last_good?.tray == 2
  })
}

test "only an inspector cancels a booking, and only while its tray is back, held and unclaimed" {
  play(() => {
    shop = the_recall()
    book_trays(shop, [5])
    expect refusal(() => shop.ann.send(cancelling(shop, 5)))
      == "Only an inspector or a supervisor can cancel a booking."
    for tray in [2, 4, 7] {
      expect try_cancelling(shop, tray)
        == "Tray {tray} isn't back and held, so nothing was cancelled."
    }

    shop.bo.send(Server.sorting.claim_tray(shop.lathe, 5))
    expect try_cancelling(shop, 5) == "Tray 5 is being sorted. Hand it back first."
    claim = shop.bo.send(Server.jobs.open())[0].jobs[0].claim else panic("Bo has claimed it")
    shop.bo.send(Server.sorting.hand_back(Seen.of(claim)))
    each(shop.ida, shop.supervisor).send(cancelling(shop, 5))
    expect floor_says(shop)[..2] == ["To fetch back: 380 parts", "Held for sorting: 200 parts"]
  })
}

test "corrections under a cancelled booking no longer count, and a release makes it too late" {
  play(() => {
    shop = the_recall()
    book_trays(shop, [5])
    recount_tray(shop, 5, each(60, 104))
    cancel_booking(shop, 5)
    expect report(shop, 4).tally == Tally { listed: 380, out: 380 }

    book_trays(shop, [5])
    expect job_lines(shop)[0] == "5: 100 for Bore"
    expect refusal(() => shop.ida.send(Server.sorting.claim_tray(shop.lathe, 5)))
      .starts_with("You corrected this tray's contents")
    late = cancelling(shop, 5)
    sort_tray(shop, 5, 97, 3)
    expect refusal(() => shop.ida.send(late))
      == "Tray 5 isn't back and held, so nothing was cancelled."
    expect report(shop, 4).tally == Tally { listed: 380, out: 280, good: 97, rejected: 3 }
  })
}

test "a booking is cancelled even if the tray's earlier sorter has corrected it since" {
  play(() => {
    shop = open_shop()
    log_trays(shop, [100])
    fail_tray(shop, 1, fault: "Burr")
    shop.ida.send(Server.sorting.claim_tray(shop.lathe, 1))
    shop.ida.send(releasing(shop.ida, shop.lathe, 1, Counts { good: 90, rejected: 10 }))
    fail_tray(shop, 1, fault: "Crack")
    book_trays(shop, [1])
    recount_tray(shop, 1, 1)
    cancel_booking(shop, 1)
    expect report(shop, 2).tally == Tally { listed: 90, out: 90 }
  })
}

test "a tray is out again on both of the lists that its booking answered" {
  play(() => {
    shop = two_lists()
    book_trays(shop, [5])
    cancel_booking(shop, 5)
    expect floor_says(shop) == [
      "To fetch back: 400 parts",
      "Held for sorting: 0 parts",
      "Fetch back trays 5–6.",
      "Fetch back trays 3–6.",
    ]

    book_trays(shop, [5])
    expect job_lines(shop) == ["5: 100 for Burr and Bore"]
  })
}

test "cancelling a tray's second booking leaves its first, and the sorting that followed" {
  play(() => {
    shop = the_recall()
    fix_lathe(shop)
    book_trays(shop, [3])
    sort_tray(shop, 3, 85, 5)
    fail_tray(shop, 7, fault: "Crack")
    book_trays(shop, [3])
    cancel_booking(shop, 3)
    expect shop.ann.send(Server.story.of_tray(shop.lathe, 3)).arrival?.parts == 85
    expect floor_says(shop) == [
      "To fetch back: 375 parts",
      "Held for sorting: 200 parts",
      "Fetch back trays 4–6.",
      "Fetch back trays 3–4.",
    ]
    expect report(shop, 4).listed[0].counts == Counts { good: 85, rejected: 5 }
    history = shop.ann.send(Server.history.trays(shop.lathe, Query { search: "3" })).rows
    expect history.map(it => (it.stage, it.rejected)) == [(:to_fetch, 15)]
  })
}

test "a sign-off stands when a booking is cancelled, on a retired machine and after a restart" {
  play(() => {
    shop = open_shop()
    log_trays(shop, [100, 100, 100, 100])
    for tray in [2, 4] { pass_tray(shop, tray) }
    fail_tray(shop, 4, fault: "Burr")
    fix_lathe(shop)
    shop.supervisor.send(Server.machines.set_retired(shop.lathe, true))
    book_trays(shop, [3, 4])
    sign_off_list(shop, 3)
    cancel_booking(shop, 4)
    if each(false, true) {
      kill()
      start([])
    }

    expect stages(shop) == "passed passed held signed_off"
    expect floor_says(shop) == ["To fetch back: 0 parts", "Held for sorting: 100 parts"]
    expect report(shop, 3).failure.sign_off?.note == "Shipped"
    expect report(shop, 3).tally == Tally { listed: 200, out: 100, to_sort: 100 }
  })
}

test "two cancellations at the same moment make one, and neither cancels the next booking" {
  play(() => {
    shop = the_recall()
    book_trays(shop, [5])
    call = cancelling(shop, 5)
    simulate(only: [], () => {
      crew = [copy shop.ida, copy shop.supervisor]
      answers = tasks.map_index(2, i => refusal(() => crew[i].send(call)))
      expect answers.sorted() == ["", "Tray 5 isn't back and held, so nothing was cancelled."]

      book_trays(shop, [5])
      expect refusal(() => shop.ida.send(call))
        == "Tray 5 has been booked in again since you looked, so nothing was cancelled."
      expect job_lines(shop)[0] == "5: 100 for Bore"
    })
  })
}

test "of a claim and a cancellation at the same moment, just one is accepted" {
  play(() => {
    shop = the_recall()
    book_trays(shop, [5])
    racing = [cancelling(shop, 5), Server.sorting.claim_tray(shop.lathe, 5)]
    simulate(only: [], () => {
      crew = [copy shop.ida, copy shop.bo]
      answers = tasks.map_index(2, i => refusal(() => crew[i].send(racing[i])))
      expect (answers, lathe_now(shop).latest[4].stage.name) is (
        ["", "Tray 5 isn't held, so it needs no sorting."],
        "to_fetch",
      ) | (["Tray 5 is being sorted. Hand it back first.", ""], "claimed")
    })
  })
}

test "a failure during a cancelled booking keeps its list, and a later one lists the tray" {
  play(() => {
    shop = two_lists()
    book_trays(shop, [5])
    fail_tray(shop, each(4, 5), fault: "Crack")
    cancel_booking(shop, 5)
    kill()
    start([])
    expect report(shop, 6).failure.fetch_back == [3, 4, 6]

    fail_tray(shop, 4, fault: "Length")
    expect report(shop, 7).failure.out == [3, 4, 5, 6]
    book_trays(shop, [5])
    expect job_lines(shop) == ["5: 100 for Burr and Bore and Crack and Length"]
    expect report(shop, 6).failure.fetch_back == [3, 4, 6]
    expect report(shop, 7).failure.fetch_back == [3, 4, 5, 6]
  })
}

// ## The screens

test "an inspector cancels a booking from the tray's screen, with a reason" {
  play(() => {
    shop = the_recall()
    book_trays(shop, [3, 5])
    shop.bo.send(Server.sorting.claim_tray(shop.lathe, 5))
    trays: Text = "/machines/{shop.lathe}/trays"
    expect not shop.ann.open_tab("{trays}/3").is_visible("Cancel booking")
    for tray in [2, 4, 5, 7] {
      expect not shop.ida.open_tab("{trays}/{tray}").is_visible("Cancel booking")
    }

    tab = shop.ida.open_tab("{trays}/3")
    tab.click("Cancel booking")
    tab.click("Keep it")
    tab.click("Cancel booking")
    tab.type("Reason", " ")
    tab.click("Cancel the booking")
    expect tab.is_visible("Write a few words, up to 300 characters.")
    expect tab.texts(css("h1")) == ["Tray 3 Held"]

    tab.type("Reason", "Wrong tray ticked")
    tab.click("Cancel the booking")
    expect tab.texts(css("h1")) == ["Tray 3 To fetch back"]
      and tab.is_visible("L20 · Pin · 90 parts")
    expect tab.is_visible("Booking cancelled: Wrong tray ticked")
    expect tab.texts(css("main button")) == ["Book in 1 tray"]
  })
}

test "the dialog warns of a failure since the booking, and not of a pass" {
  play(() => {
    shop = the_recall()
    book_trays(shop, [3])
    fix_lathe(shop)
    log_trays(shop, [100, 100])
    pass_tray(shop, 9)
    tab = shop.ida.open_tab("/machines/{shop.lathe}/trays/3")
    tab.click("Cancel booking")
    expect tab.count(css("dialog .alert")) == 0
    fail_tray(shop, 10, fault: "Crack")
    warning: Text = "Found while it was booked in: Crack. "
      + "The floor will ask for this tray until it's booked in again, or is itself signed off."
    expect becomes_true(15s, () => tab.texts(css("dialog .alert")) == [warning])

    // Cancelling the next booking brings that warning back, with no new failure.
    cancel_booking(shop, 3)
    book_trays(shop, [3])
    tab.reload()
    tab.click("Cancel booking")
    expect tab.texts(css("dialog .alert")) == [warning]
  })
}

test "a dialog that was opened for one booking doesn't cancel the next" {
  play(() => {
    shop = the_recall()
    book_trays(shop, [5])
    tab = shop.supervisor.open_tab("/machines/{shop.lathe}/trays/5")
    tab.click("Cancel booking")
    tab.type("Reason", "Not here")
    cancel_booking(shop, 5)
    book_trays(shop, [5])
    expect becomes_true(15s, () => tab.count(css(".story li")) == 6)
    tab.click("Cancel the booking")
    expect tab.is_visible(
      "Tray 5 has been booked in again since you looked, so nothing was cancelled."
    )
    expect lathe_now(shop).latest[4].stage is :held
  })
}

test "a report that's still open doesn't tick a tray again when its booking is cancelled" {
  play(() => {
    shop = the_recall()
    tab = shop.ann.open_tab("/machines/{shop.lathe}/failures/4")
    (tick, button) =
      each(("Tray 3 is back", "Book in 1 tray"), ("Tick all that are out", "Book in 4 trays"))
    tab.click(tick)
    tab.click(button)
    tab.click("Book in")
    cancel_booking(shop, 3)
    expect becomes_true(15s, () => tab.is_visible("Tray 3 is back"))
    expect not tab.is_checked("Tray 3 is back") and tab.is_disabled("Book in trays")
  })
}
