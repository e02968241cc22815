import calls { Edit }
import test_tabs { css }
import server/scenarios { anonymous, becomes_true, wait }
import ./machines
import ./main { play }
import ./people { invited }
import ./records { Setup }
import ./shop { fail_tray, log_trays, logging, open_shop, pass_tray, setup_of, lathe_now }

with scenarios

test "a new shop has no machines, and a visitor can't ask" with test_tabs {
  play(() => {
    expect invited("ann").0.open_tab("/").is_visible("No machines yet")
    expect anonymous().send(Server.floor.machines()) fails e and e.kind is :signed_out
  })
}

test "a check is due on the first tray of a part, and then after every third" {
  play(() => {
    shop = open_shop()
    expect lathe_now(shop).condition is :running
    log_trays(shop, [100])
    expect lathe_now(shop).condition is :first_check_due
    pass_tray(shop, 1)
    log_trays(shop, [100, 100])
    expect lathe_now(shop).condition is :running
    log_trays(shop, [100])
    expect lathe_now(shop).condition is :check_due

    pass_tray(shop, 4)
    setup = setup_of("L20")
    _ = shop.ida.send(Server.machines.set_up(shop.lathe, Edit.of(setup, Setup {
      ..setup,
      part: "Bush",
    })))

    log_trays(shop, [100])
    expect lathe_now(shop).condition is :first_check_due
  })
}

test "a check is due on the first tray when a machine goes back to its earlier part" {
  play(() => {
    shop = open_shop()
    log_trays(shop, [100])
    pass_tray(shop, 1)
    pins = setup_of("L20")
    bushes = Setup { ..pins, part: "Bush" }
    _ = shop.ida.send(Server.machines.set_up(shop.lathe, Edit.of(pins, bushes)))
    _ = shop.ida.send(Server.machines.set_up(shop.lathe, Edit.of(bushes, pins)))
    log_trays(shop, [100])
    expect lathe_now(shop).condition is :first_check_due

    // Any other change to the setup leaves the part proven.
    pass_tray(shop, 2)
    _ = shop.ida.send(Server.machines.set_up(shop.lathe, Edit.of(pins, setup_of("L21"))))
    log_trays(shop, [100])
    expect lathe_now(shop).condition is :running
  })
}

test "the floor adds up what's unchecked and what's held, and follows a check" with test_tabs {
  play(() => {
    shop = open_shop()
    other = shop.supervisor.send(Server.machines.add(setup_of("L32")))
    shop.bo.send(logging(shop.bo, other, 7))
    log_trays(shop, [1_000, 200])
    wait(1h)
    pass_tray(shop, 1)
    log_trays(shop, [30, 40, 50])
    wait(10m)

    tab = shop.ann.open_tab("/")
    expect tab.texts(css(".stats dd")) == [
      "327 parts", "in 5 trays", "2", "L20, L32", "0 parts", "in 0 trays", "0 parts", "in 0 trays",
      "0", "None",
    ]
    expect tab.texts(css(".machine .badge")) == ["Check due", "First check due"]
    expect tab.texts(css(".unchecked small"))
      == ["4 trays, 1 over the limit · oldest 1 hour ago", "1 of 3 trays · oldest 1 hour ago"]
    expect tab.texts(css(".facts > *")) == ["Last good: tray 1, 10 minutes ago", "No good tray"]
    expect tab.texts(css(".tray.last-good")) == ["1"]
    expect tab.attribute(css("[aria-label=L32] .gauge span"), "style") is some(style)
      and style.contains("33%")

    fail_tray(shop, 3)
    expect becomes_true(15s, () => tab.is_visible("Tray 3 failed: Bore oversize"))
    expect tab.texts(css(".stats dd")) == [
      "7 parts", "in 1 tray", "1", "L32", "320 parts", "in 4 trays", "0 parts", "in 0 trays", "1",
      "L20",
    ]
    expect tab.texts(css(".tray.is-held")) == ["2", "3", "4", "5"]
      and tab.is_visible("4 trays held")
  })
}

test "a card has the newest trays, and an operator isn't offered what they may not do"
    with test_tabs {
  play(() => {
    shop = open_shop()
    log_trays(shop, List.filled(9, 100))
    tab = shop.ann.open_tab("/")
    expect tab.texts(css(".tray")) == ["3", "4", "5", "6", "7", "8", "9"]
    expect tab.texts(css("main button")) == ["Log tray 10"]
    expect tab.texts(css("nav a")).size == 3 and tab.texts(css("nav .badge")) == ["1"]
  })
}
