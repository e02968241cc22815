import test_tabs { css }
import server/scenarios { wait }
import ./main { play }
import ./shop {
  book_trays, cancel_booking, fail_tray, log_trays, open_shop, pass_tray, recount_tray, releasing,
  sort_tray, stages, the_recall,
}
import ./sorting

with scenarios

test "a tray's screen tells its story in order, with who did each thing" with test_tabs {
  play(() => {
    shop = open_shop()
    log_trays(shop, [100])
    fail_tray(shop, 1)
    wait(1m)
    log_trays(shop, [1_000])
    shop.bo.send(Server.sorting.claim_tray(shop.lathe, 2))

    tab = shop.ida.open_tab("/sorting")
    tab.click("Tray 2")
    expect not tab.is_visible("Strike out")
    tab.click("Correct contents")
    expect tab.has_text(css("dialog"), "someone else has to sort it")
    tab.type("Parts that it really has", "98")
    tab.type("Reason", "Weighed it")
    tab.click("Correct tray")
    shop.bo.send(releasing(shop.bo, shop.lathe, 2, Counts { good: 90, rejected: 8 }))
    tab.reload()

    expect tab.texts(css(".story p")) == [
      "Logged with 1,000 parts",
      "Held because tray 1 failed: Bore oversize",
      "Corrected from 1,000 to 98 parts: Weighed it",
      "Sorted and released: 90 good and 8 rejected",
    ]
    expect tab.texts(css(".story small")).map(line => Text(line.cut(' ').0))
      == ["ann", "ida", "ida", "bo"]
    expect tab.is_visible("L20 · Pin · 98 parts") and not tab.is_visible("Correct contents")
  })
}

test "an operator strikes out a tray that they logged twice" with test_tabs {
  play(() => {
    shop = open_shop()
    log_trays(shop, [100, 100])
    expect not shop.bo.open_tab("/machines/{shop.lathe}/trays/2").is_visible("Strike out")
    tab = shop.ann.open_tab("/")
    tab.click("Tray 2: Waiting")
    tab.click("Strike out")
    tab.type("Reason", "Logged twice")
    tab.click("Strike out tray")
    expect tab.is_visible("Struck out: Logged twice") and stages(shop) == "waiting struck_out"
    tab.visit("/machines/{shop.lathe}/trays/3")
    expect tab.is_visible("This machine has no tray 3.")
  })
}

test "a tray that fails after its release carries a warning, here and on the floor" with test_tabs {
  play(() => {
    shop = open_shop()
    log_trays(shop, [100, 100])
    pass_tray(shop, 2)
    fail_tray(shop, 1)
    warning = "Fetch back trays 1–2."
    tab = shop.ann.open_tab("/")
    expect tab.is_visible(warning)
    tab.click("Tray 1: To fetch back")
    expect tab.is_visible(warning)
    expect tab.texts(css(".story p")) == [
      "Logged with 100 parts",
      "Released when tray 2 passed",
      "Measured, and failed: Bore oversize",
    ]
  })
}

test "a tray's screen has each release, booking, correction and sorting, in order" with test_tabs {
  play(() => {
    shop = the_recall()
    book_trays(shop, [3, 5])
    sort_tray(shop, 3, 85, 5)
    fail_tray(shop, 3, fault: "Crack")
    book_trays(shop, [3])
    recount_tray(shop, 3, 84)
    fail_tray(shop, 3, fault: "Length")
    sort_tray(shop, 3, 80, 4)

    tab = shop.ann.open_tab("/machines/{shop.lathe}/trays/3")
    expect tab.texts(css(".story p")) == [
      "Logged with 100 parts",
      "Held because tray 4 failed: Burr",
      "Sorted and released: 90 good and 10 rejected",
      "Booked in with 90 parts, and held because tray 5 failed: Bore",
      "Sorted and released: 85 good and 5 rejected",
      "Measured, and failed: Crack",
      "Booked in with 85 parts, and held because tray 3 failed: Crack",
      "Corrected from 85 to 84 parts: Weighed it",
      "Measured, and failed: Length",
      "Sorted and released: 80 good and 4 rejected",
    ]
    expect tab.texts(css(".story small")).map(line => Text(line.cut(' ').0)).join(" ")
      == "ann ida bo ann bo ida ann ida ida bo"
    expect tab.texts(css(".story small")).all(line => line.contains("Mar 1, 2027"))
    expect tab.texts(css("h1")) == ["Tray 3 Sorted"]
    expect not tab.is_visible("This tray has to be fetched back")

    tab.visit("/machines/{shop.lathe}/trays/5")
    expect tab.texts(css(".story p")) == [
      "Logged with 100 parts",
      "Released when tray 6 passed",
      "Measured, and failed: Bore",
      "Booked in with 100 parts, and held because tray 5 failed: Bore",
    ]
  })
}

test "a tray's screen keeps a cancelled booking and its corrections" with test_tabs {
  play(() => {
    shop = the_recall()
    book_trays(shop, [5])
    recount_tray(shop, 5, 60)
    wait(1h)
    cancel_booking(shop, 5)
    book_trays(shop, [5])
    sort_tray(shop, 5, 97, 3)

    tab = shop.ann.open_tab("/machines/{shop.lathe}/trays/5")
    expect tab.texts(css(".story p"))[3..] == [
      "Booked in with 100 parts, and held because tray 5 failed: Bore",
      "Corrected from 100 to 60 parts: Weighed it",
      "Booking cancelled: Wrong tray ticked",
      "Booked in with 100 parts, and held because tray 5 failed: Bore",
      "Sorted and released: 97 good and 3 rejected",
    ]
    signatures = tab.texts(css(".story small"))
    expect signatures[4].starts_with("ida · Mar 1, 2027, 9:")
    expect signatures[5].starts_with("ida · Mar 1, 2027, 10:")
  })
}

test "cancellations keep their places among a tray's sortings and failures" with test_tabs {
  play(() => {
    shop = the_recall()
    book_trays(shop, [3])
    cancel_booking(shop, 3)
    book_trays(shop, [3])
    sort_tray(shop, 3, 85, 5)
    fail_tray(shop, 3, fault: "Crack")
    book_trays(shop, [3])
    fail_tray(shop, 3, fault: "Length")
    cancel_booking(shop, 3)
    fail_tray(shop, 3, fault: "Thread")
    book_trays(shop, [3])
    recount_tray(shop, 3, 1)
    cancel_booking(shop, 3)

    tab = shop.ann.open_tab("/machines/{shop.lathe}/trays/3")
    expect tab.texts(css(".story p"))[2..] == [
      "Sorted and released: 90 good and 10 rejected",
      "Booked in with 90 parts, and held because tray 5 failed: Bore",
      "Booking cancelled: Wrong tray ticked",
      "Booked in with 90 parts, and held because tray 5 failed: Bore",
      "Sorted and released: 85 good and 5 rejected",
      "Measured, and failed: Crack",
      "Booked in with 85 parts, and held because tray 3 failed: Crack",
      "Measured, and failed: Length",
      "Booking cancelled: Wrong tray ticked",
      "Measured, and failed: Thread",
      "Booked in with 85 parts, and held because tray 3 failed: Crack",
      "Corrected from 85 to 1 part: Weighed it",
      "Booking cancelled: Wrong tray ticked",
    ]
  })
}
