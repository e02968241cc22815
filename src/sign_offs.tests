// A list of trays to fetch back stays on the floor until it's signed off.
import test_tabs { css }
import server/scenarios { kill, start }
import ./machines
import ./main { play }
import ./shop { fail_tray, fix_lathe, log_trays, open_shop, pass_tray, Shop }

with scenarios, test_tabs

// Check number 3 lists trays 3–4.
fn shop_with_a_list() -> Shop {
  shop = open_shop()
  log_trays(shop, List.filled(6, 100))
  for tray in [2, 4] { pass_tray(shop, tray) }
  fail_tray(shop, 4, fault: "Burr")
  shop
}

// The floor, under the machine's name, and the machine's screen both have to have just these lines.
fn expect_warnings(shop: Shop, lines: [Text]) {
  tab = shop.ann.open_tab("/")
  expect tab.texts(css("[aria-label=L20] .alert p")) == lines
  tab.visit("/machines/{shop.lathe}")
  expect tab.texts(css(".alert p")) == lines
  tab.close()
}

test "the floor asks for the trays after the fix, the machine's retirement and a restart" {
  play(() => {
    shop = shop_with_a_list()
    warning: List<Text> = ["Tray 4 failed: Burr", "Fetch back trays 3–4."]
    fix_lathe(shop)
    expect_warnings(shop, warning)
    shop.supervisor.send(Server.machines.set_retired(shop.lathe, true))
    expect_warnings(shop, warning)
    kill()
    start([])
    expect_warnings(shop, warning)

    tab = shop.ann.open_tab("/")
    expect tab.texts(css(".machine .badge")) == ["Retired"] and tab.count(css("main button")) == 0
  })
}
