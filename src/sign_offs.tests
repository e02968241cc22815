// A list of trays to fetch back stays on the floor until it's signed off.
import tasks
import test_tabs { css }
import server/scenarios { becomes_true, kill, start, TestClient }
import ./machines
import ./main { play }
import ./screens { lathe_warnings }
import ./shop {
  fail_tray, fix_lathe, lathe_now, log_trays, open_shop, pass_tray, refusal, Shop, sort_trays,
  stages,
}

with scenarios, test_tabs

// Check number 3 lists trays 3–4.
fn shop_with_a_list() -> Shop {
  shop = open_shop()
  log_trays(shop, List.filled(6, 100))
  for tray in [2, 4] { pass_tray(shop, tray) }
  fail_tray(shop, 4, fault: "Burr")
  shop
}

test "the floor asks for the trays after the fix, the machine's retirement and a restart" {
  play(() => {
    shop = shop_with_a_list()
    warning: List<Text> = ["Tray 4 failed: Burr", "Fetch back trays 3–4."]
    fix_lathe(shop)
    expect lathe_warnings(shop).lines == warning
    shop.supervisor.send(Server.machines.set_retired(shop.lathe, true))
    expect lathe_warnings(shop).lines == warning
    kill()
    start([])
    expect lathe_warnings(shop).lines == warning

    tab = shop.ann.open_tab("/")
    expect tab.texts(css(".machine .badge")) == ["Retired"] and tab.count(css("main button")) == 0
  })
}

fn try_sign_off(shop: Shop, person: TestClient, failure: Int, note: Reason = "Scrapped") -> Text {
  refusal(() => person.send(Server.sign_offs.sign_off(shop.lathe, failure, note)))
}

test "an inspector signs off a list, and its report and trays then say what became of it" {
  play(() => {
    shop = shop_with_a_list()
    report: Text = "/machines/{shop.lathe}/failures/3"
    fix_lathe(shop)
    shop.supervisor.send(Server.machines.set_retired(shop.lathe, true))
    expect not shop.ann.open_tab(report).is_visible("Sign off list")
    expect try_sign_off(shop, shop.ann, 3)
      == "Only an inspector or a supervisor can sign off a list of trays."

    floor_tab = shop.bo.open_tab("/", browser: "floor")
    tab = shop.ida.open_tab(report, browser: "bench")
    tab.click("Sign off list")
    expect tab.has_text(css("dialog"), "stop asking for trays 3–4")
    tab.type("What became of the trays?", " ")
    tab.click("Sign off")
    expect tab.is_visible("Write a few words, up to 300 characters.")
    tab.type("What became of the trays?", "Both scrapped at packing")
    tab.click("Sign off")
    expect not tab.is_visible("Sign off list")
    expect becomes_true(15s, () => floor_tab.count(css(".machine")) == 0)

    kill()
    start([])
    expect lathe_warnings(shop).lines.is_empty()
    for address in [report, "/machines/{shop.lathe}/trays/3", "/machines/{shop.lathe}/trays/4"] {
      tab.visit(address)
      expect tab.texts(css(".alert strong")) == ["Signed off trays 3–4: Both scrapped at packing"]
      expect tab.texts(css(".alert small")) is [signer] and signer.starts_with("ida · Mar 1, 2027")
      expect not tab.screen().lower_ascii().contains("fetch")
    }

    expect lathe_now(shop).last_good?.tray == 2
    expect stages(shop) == "passed passed signed_off signed_off held held"
    expect try_sign_off(shop, shop.supervisor, 3) == "ida has already signed off that list."
  })
}

test "signing off one list leaves another that has the same trays, and ends no stop" {
  play(() => {
    shop = open_shop()
    log_trays(shop, List.filled(6, 100))
    for tray in [2, 4, 6] { pass_tray(shop, tray) }
    fail_tray(shop, 6, fault: "Burr")
    fail_tray(shop, 4, fault: "Bore")
    expect lathe_now(shop).unfixed.map(failure => failure.fetch_back) == [[5, 6], [3, 4, 5, 6]]

    expect try_sign_off(shop, shop.ida, 4) == ""
    expect lathe_warnings(shop).lines
      == ["Tray 6 failed: Burr", "Tray 4 failed: Bore", "Fetch back trays 3–6."]
    expect lathe_now(shop).condition is :stopped
    tab = shop.ann.open_tab("/machines/{shop.lathe}/trays/5")
    expect tab.is_visible("This tray has to be fetched back")
    expect tab.texts(css(".alert strong"))
      == ["Signed off trays 5–6: Scrapped", "Fetch back trays 3–6."]
  })
}

test "a list of sorted trays stays until it's signed off, and an empty one can't be" {
  play(() => {
    shop = open_shop()
    log_trays(shop, [100, 100, 100])
    pass_tray(shop, 1)
    fail_tray(shop, 3, fault: "Bore")
    sort_trays(shop, [2])
    fail_tray(shop, 3, fault: "Crack")
    fix_lathe(shop)
    expect not shop.ida.open_tab("/machines/{shop.lathe}/failures/2").is_visible("Sign off list")
    for check in [1, 2] {
      expect try_sign_off(shop, shop.ida, check) == "That check lists no trays to fetch back."
    }

    expect try_sign_off(shop, shop.ida, 4) == "There's no such check."
    expect lathe_warnings(shop).lines == ["Tray 3 failed: Crack", "Fetch back tray 2."]
    expect try_sign_off(shop, shop.supervisor, 3) == ""
    expect lathe_warnings(shop).lines.is_empty()
  })
}

test "when two sign-offs race a second failure, one is kept and the new list stays" {
  play(() => {
    shop = shop_with_a_list()
    simulate(only: [], () => {
      answers = tasks.map_index(3, i => match i {
        0 => try_sign_off(shop, shop.ida, 3, note: "Scrapped")
        1 => try_sign_off(shop, shop.supervisor, 3, note: "Sorted again")
        else => refusal(() => fail_tray(shop, 3))
      })

      expect answers[0].is_empty() != answers[1].is_empty() and answers[2].is_empty()
      kept: Text = if answers[0].is_empty() { "Scrapped" } else { "Sorted again" }
      expect lathe_now(shop).unfixed.map(failure => failure.sign_off?.note) == [some(kept), none]
    })
  })
}
