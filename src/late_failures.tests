// A failure on a tray that has already been released, which is how a wrong pass is put right.
import test_tabs { css }
import server/scenarios { kill, start }
import ./main { play }
import ./records { Counts }
import ./screens { open_tray, tray_warnings, warnings_on }
import ./shop {
  fail_tray, fix_lathe, log_trays, open_shop, pass_tray, releasing, Shop, stages, strike_tray,
}
import ./sorting

with scenarios, test_tabs

// L20's checks are numbered from 1, so the failure is number `passed.size + 1`.
fn shop_after(logged: Int, passed: [Int], failed: Int) -> Shop {
  shop = open_shop()
  log_trays(shop, List.filled(logged, 100))
  for tray in passed { pass_tray(shop, tray) }
  fail_tray(shop, failed)
  shop
}

// The floor and the machine's screen both have to name this tray, and mark no other.
fn expect_last_good(shop: Shop, tray: Int?) {
  for address in [Text("/"), "/machines/{shop.lathe}"] {
    tab = shop.ann.open_tab(address)
    named = tab.texts(css(".facts > span")).map(line => Text(line.cut(',').0))
    marked = tab.texts(css(".tray.last-good"))
    if tray is some(number) {
      expect named == ["Last good: tray {number}"] and marked == ["{number}"]
    } else {
      expect named == ["No good tray"] and marked.is_empty()
    }

    tab.close()
  }
}

fn expect_report(shop: Shop, failure: Int, last_good: Int?, fetch_back: Str?) {
  tab = shop.ann.open_tab("/machines/{shop.lathe}/failures/{failure}")
  if last_good is some(number) {
    expect tab.texts(css(".report li:first-child strong")) == ["Tray {number}"]
  } else {
    expect tab.is_visible("There was no good tray before this one.")
  }

  expect tab.is_visible("Last good") == (last_good is not none)
  if fetch_back is some(trays) {
    expect tab.is_visible("Fetch back {trays}.")
  } else {
    expect not tab.screen().contains("Fetch back")
  }

  tab.close()
}

test "a tray that passes and then fails is no longer the last good one" {
  play(() => {
    shop = shop_after(6, [2, 4], 4)
    expect_last_good(shop, 2)
    expect_report(shop, 3, 2, "trays 3–4")
    expect stages(shop) == "passed passed to_fetch to_fetch held held"
  })
}

test "a fix doesn't restore a pass, which stays in the history" {
  play(() => {
    shop = shop_after(6, [2, 4], 4)
    fix_lathe(shop)
    expect_last_good(shop, 2)
    log_trays(shop, [100])
    fail_tray(shop, 7)
    expect_report(shop, 4, 2, none)
    expect shop.ann.open_tab("/machines/{shop.lathe}/failures/4").is_visible("in tray 7")

    tab = shop.ann.open_tab("/machines/{shop.lathe}?history=checks")
    expect tab.texts(css("td .badge")) == ["Fail", "Fail", "Pass", "Pass"]
  })
}

test "a second late failure goes back past the pass that the first one undid" {
  play(() => {
    shop = shop_after(6, [2, 4], 4)
    fix_lathe(shop)
    log_trays(shop, [100])
    pass_tray(shop, 7)
    expect_last_good(shop, 7)
    fail_tray(shop, 7)
    expect_last_good(shop, 2)
    expect_report(shop, 5, 2, "trays 3–4 and 7")
    expect_report(shop, 3, 2, "trays 3–4")
  })
}

test "a late failure undoes the passes on later trays too, and a restart changes nothing" {
  play(() => {
    shop = shop_after(6, [2, 4, 6], 3)
    if each(false, true) {
      kill()
      start([])
    }

    expect_last_good(shop, 2)
    expect_report(shop, 4, 2, "trays 3–6")
  })
}

test "when no pass stands, there's no good tray" {
  play(() => {
    shop = shop_after(2, [2], 1)
    expect_last_good(shop, none)
    expect_report(shop, 2, none, "trays 1–2")
  })
}

test "a later failure doesn't change an earlier report" {
  play(() => {
    shop = shop_after(6, [2, 4], 6)
    fail_tray(shop, 4)
    expect_report(shop, 3, 4, none)
    expect_report(shop, 4, 2, "trays 3–4")
    expect_last_good(shop, 2)
  })
}

test "a fault that a sorter missed lists only that tray, and undoes no pass" {
  play(() => {
    shop = shop_after(4, [2], 4)
    for tray in [3, 4] {
      shop.bo.send(Server.sorting.claim_tray(shop.lathe, tray))
      shop.bo.send(releasing(shop.bo, shop.lathe, tray, Counts { good: 90, rejected: 10 }))
    }

    fail_tray(shop, 4)
    expect_report(shop, 3, 2, "tray 4")
    expect_last_good(shop, 2)
  })
}

// ## The trays to fetch back

test "the floor, the machine's screen, the fix's dialog and the report name the whole list, once" {
  play(() => {
    shop = shop_after(6, [2, 4], 4)
    tab = shop.ann.open_tab("/")
    expect warnings_on(tab).requests == ["Fetch back trays 3–4."]
    tab.click("Record a fix on L20")
    expect tab.texts(css("dialog .alert strong")) == ["Fetch back trays 3–4."]
    tab.visit("/machines/{shop.lathe}")
    expect warnings_on(tab).requests == ["Fetch back trays 3–4."]
    tab.click("See the report")
    expect warnings_on(tab).lines == ["Tray 4 failed: Bore oversize", "Fetch back trays 3–4."]
    expect tab.count(css(".alert")) == 1
  })
}

test "each listed tray's screen has the warning and leads to the report, also after the fix" {
  play(() => {
    shop = shop_after(6, [2, 4], 4)
    if each(false, true) {
      fix_lathe(shop)
      log_trays(shop, [100])
      fail_tray(shop, 7)
    }

    for tray in [1, 2, 5, 6] { expect tray_warnings(shop, tray).requests.is_empty() }
    for tray in [3, 4] {
      expect tray_warnings(shop, tray).requests == ["Fetch back trays 3–4."]
      tab = open_tray(shop, tray)
      tab.click("See the report")
      expect tab.address() == "/machines/{shop.lathe}/failures/3"
    }
  })
}

test "a tray that two failures list has both warnings" {
  play(() => {
    shop = shop_after(6, [2, 4], 4)
    fix_lathe(shop)
    log_trays(shop, [100])
    pass_tray(shop, 7)
    expect tray_warnings(shop, 7).requests.is_empty()
    fail_tray(shop, 7)
    expect warnings_on(shop.ann.open_tab("/")).requests
      == ["Fetch back trays 3–4.", "Fetch back trays 3–4 and 7."]
    expect tray_warnings(shop, 3).requests
      == ["Fetch back trays 3–4.", "Fetch back trays 3–4 and 7."]
    expect tray_warnings(shop, 7).requests == ["Fetch back trays 3–4 and 7."]
  })
}

test "a struck-out tray is never listed" {
  play(() => {
    shop = open_shop()
    log_trays(shop, [100, 100, 100])
    strike_tray(shop, 2)
    pass_tray(shop, 3)
    fail_tray(shop, 3)
    expect tray_warnings(shop, 1).requests == ["Fetch back trays 1 and 3."]
    expect tray_warnings(shop, 2).requests.is_empty()
  })
}
