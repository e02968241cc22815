// A listed tray is out, and the floor asks for it.
import test_tabs { css }
import server/scenarios
import ./main { play }
import ./screens { floor_says }
import ./shop {
  fail_tray, log_trays, open_shop, sign_off_list, sort_tray, stages, the_recall, two_lists,
}

with scenarios, test_tabs

test "the floor totals the parts that left in the listed trays, and marks their tiles" {
  play(() => {
    shop = the_recall()
    expect floor_says(shop)
      == ["To fetch back: 380 parts", "Held for sorting: 200 parts", "Fetch back trays 3–6."]

    tab = shop.ann.open_tab(each("/", "/machines/{shop.lathe}"))
    expect tab.texts(css(".tray.is-to_fetch")) == ["3", "4", "5", "6"]
    expect tab.attribute("Tray 3: To fetch back", "data-tip") == "To fetch back · 90 parts"
  })
}

test "a tray on two lists counts once, and is signed off when both are" {
  play(() => {
    shop = two_lists()
    expect floor_says(shop)[0] == "To fetch back: 400 parts"
    sign_off_list(shop, 5)
    expect floor_says(shop)[0] == "To fetch back: 200 parts"
    expect stages(shop) == "passed passed signed_off signed_off to_fetch to_fetch"
    sign_off_list(shop, 4)
    expect floor_says(shop) == ["To fetch back: 0 parts", "Held for sorting: 0 parts"]
    expect stages(shop) == "passed passed signed_off signed_off signed_off signed_off"
  })
}

test "a tray with no good parts is listed but never out, and its list still needs signing off" {
  play(() => {
    shop = open_shop()
    log_trays(shop, [100])
    fail_tray(shop, 1, fault: "Burr")
    sort_tray(shop, 1, 0, 100)
    fail_tray(shop, 1, fault: "Crack")
    expect stages(shop) == "sorted"
      and floor_says(shop) == [
        "To fetch back: 0 parts",
        "Held for sorting: 0 parts",
        "None of this list is out. It needs signing off.",
      ]

    tab = shop.ida.open_tab("/machines/{shop.lathe}/failures/2")
    tab.click("Sign off list")
    expect tab.has_text(css("dialog"), "None of its trays is out")
  })
}
