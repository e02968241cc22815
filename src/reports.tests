import test_tabs { css }
import server/scenarios
import ./main { play }
import ./records { Counts }
import ./shop { fail_tray, fix_lathe, log_trays, open_shop, pass_tray, releasing }
import ./sorting

with scenarios

test "a report goes back to the last good tray, and adds up what sorting found" with test_tabs {
  play(() => {
    shop = open_shop()
    log_trays(shop, [100, 100, 1_000, 200, 30])
    pass_tray(shop, 1)
    pass_tray(shop, 2)
    fail_tray(shop, 4)
    for (number, good, rejected) in [(3, 990, 10), (4, 50, 150)] {
      shop.bo.send(Server.sorting.claim_tray(shop.lathe, number))
      shop.bo.send(releasing(shop.bo, shop.lathe, number, Counts { good, rejected }))
    }

    shop.bo.send(Server.sorting.claim_tray(shop.lathe, 5))

    // What the machine makes after its fix is no part of this report.
    fix_lathe(shop)
    log_trays(shop, [100])
    pass_tray(shop, 6)

    tab = shop.ann.open_tab("/sorting")
    tab.click("L20: Bore oversize")
    expect tab.texts(css(".report strong"))
      == ["Tray 2", "Tray 3", "Tray 4", "Tray 5", "Fixed: New insert"]
    expect tab.texts(css(".report .badge")) == ["Last good", "Sorted", "Sorted", "Being sorted"]
    expect tab.texts(css(".stats dd")) == [
      "1,230 parts", "in trays 3–5", "30 parts", "in 1 tray",
      "1,040", "86.7% of those sorted", "160", "13.3% of those sorted",
    ]
    expect tab.texts(css(".outcome small"))
      == ["990 good and 10 rejected", "50 good and 150 rejected", "Not sorted yet"]
    expect tab.is_visible("200 parts · failed the check")
    expect tab.attribute(css(".report li:nth-child(3) .rejected"), "style") is some(style)
      and style.contains("75%")
  })
}

test "a report has the fix that ended its own stop, even after a second failure" with test_tabs {
  play(() => {
    shop = open_shop()
    log_trays(shop, [100])
    fail_tray(shop, 1)
    fail_tray(shop, 1)
    fix_lathe(shop)
    log_trays(shop, [100])
    fail_tray(shop, 2)
    is_fixed = [1, 2, 3].map(
      number => shop.ann.send(Server.reports.of_failure(shop.lathe, number)).fix is not none
    )
    expect is_fixed == [true, true, false]

    tab = shop.ann.open_tab("/machines/{shop.lathe}/failures/2")
    expect tab.is_visible("There was no good tray before this one.")
      and tab.is_visible("in no trays")
  })
}

test "a failure that comes too late lists the released trays since the last good one"
    with test_tabs {
  play(() => {
    shop = open_shop()
    log_trays(shop, [100, 100, 100, 100, 100, 100])
    for tray in [1, 4, 5] { pass_tray(shop, tray) }
    fail_tray(shop, each(3, 4))
    tab = shop.ann.open_tab("/")
    tab.click("See the report")
    expect tab.is_visible("Fetch back trays 2–5.")
    expect tab.texts(css(".report strong")) == ["Tray 1", "Tray 6", "Not fixed yet"]

    shop.bo.send(Server.sorting.claim_tray(shop.lathe, 6))
    shop.bo.send(releasing(shop.bo, shop.lathe, 6, Counts { good: 100, rejected: 0 }))
    fail_tray(shop, 6)
    expect shop.ann.send(Server.reports.of_failure(shop.lathe, 5)).failure.fetch_back == [6]
  })
}
