import tasks
import test_tabs { css }
import extra/data_table { Query }
import server/scenarios { becomes_true }
import ./main { play }
import ./shop {
  fail_tray, fix_lathe, lathe_now, log_trays, logging, open_shop, pass_tray, refusal, setup_of,
  sort_trays, stages, strike_tray,
}
import ./floor
import ./history
import ./machines
import ./sorting

with scenarios

test "a pass releases the waiting trays up to the measured one, and no later ones" {
  play(() => {
    shop = open_shop()
    log_trays(shop, [100, 100, 100, 100])
    pass_tray(shop, 3)
    expect stages(shop) == "passed passed passed waiting"
  })
}

test "a failure holds every tray since the last good one, even those after the measured one" {
  play(() => {
    shop = open_shop()
    log_trays(shop, [100, 100, 100, 100, 100])
    pass_tray(shop, 2)
    fail_tray(shop, each(3, 4, 5))
    expect stages(shop) == "passed passed held held held"

    log_trays(shop, [100])
    expect stages(shop) == "passed passed held held held held"
  })
}

test "a check leaves other machines alone" {
  play(() => {
    shop = open_shop()
    other = shop.supervisor.send(Server.machines.add(setup_of("L32")))
    shop.bo.send(logging(shop.bo, other, 100))
    log_trays(shop, [100, 100])
    pass_tray(shop, 1)
    fail_tray(shop, 2)
    expect shop.bo.send(Server.floor.one(other)).waiting.size == 1
  })
}

test "only a waiting tray can pass, and only an inspector can say so" {
  play(() => {
    shop = open_shop()
    log_trays(shop, [100, 100])
    expect refusal(() => shop.ann.send(Server.checks.record_pass(shop.lathe, 1, "")))
      == "Only an inspector or a supervisor can record a check."
    expect refusal(() => pass_tray(shop, 3)) == "This machine has no tray 3."

    pass_tray(shop, 1)
    fail_tray(shop, 2)
    expect refusal(() => pass_tray(shop, 1)) == "Tray 1 has already been released."
    expect refusal(() => pass_tray(shop, 2))
      == "Tray 2 is held after a failure, so only sorting can release it."
  })
}

test "a failure that comes after its tray's release still holds all that's unreleased" {
  play(() => {
    shop = open_shop()
    log_trays(shop, [100, 100, 100])
    pass_tray(shop, 2)
    fail_tray(shop, 1)
    expect stages(shop) == "to_fetch to_fetch held"
  })
}

test "when a pass, a failure and a new tray race, no tray is left waiting" {
  play(() => {
    shop = open_shop()
    log_trays(shop, [100, 100])
    simulate(only: [], () => {
      answers = tasks.map_index(3, i => refusal(() => match i {
        0 => shop.supervisor.send(Server.checks.record_pass(shop.lathe, 1, ""))
        1 => fail_tray(shop, 2)
        else => log_trays(shop, [100])
      }))

      first = if answers[0].is_empty() { "passed" } else { "held" }
      expect answers[1].is_empty()
      expect stages(shop) == "{first} held{if answers[2].is_empty() { " held" } else { "" }}"
    })
  })
}

test "a failure is saved whole and once, even if the server crashes or its disk fails" {
  play(() => {
    shop = open_shop()
    log_trays(shop, [100, 100, 100])
    (ida, call) = (
      shop.ida.with_header("idempotency-key", "k"),
      Server.checks.record_failure(shop.lathe, 2, "Burr"),
    )
    _ = simulate(() => ida.post_call(call))
    expect stages(shop) is "waiting waiting waiting" | "held held held"
    expect ida.send(call) == 1 and stages(shop) == "held held held"
  })
}

const struck_refusal =
  "Tray 3 was struck out. Enter the number of the tray that the part really came from."

test "a failure on a struck-out tray is refused, and saves nothing" {
  play(() => {
    shop = open_shop()
    log_trays(shop, [100, 100, 100, 100])
    was_held = each(false, true)
    if was_held { fail_tray(shop, 4) }
    strike_tray(shop, 3)
    if was_held { fix_lathe(shop) } else { pass_tray(shop, 4) }

    before = lathe_now(shop)
    expect refusal(() => fail_tray(shop, 3)) == struck_refusal
    expect lathe_now(shop) == before and before.condition is :running
    expect shop.ann.send(Server.history.checks(shop.lathe, Query {})).total == 1
  })
}

test "when a failure races the striking out of its tray, just one is accepted" {
  play(() => {
    shop = open_shop()
    log_trays(shop, [100, 100, 100])
    fail_tray(shop, 1)
    simulate(only: [], () => {
      answers = tasks.map_index(2, i => refusal(() => if i == 0 {
        strike_tray(shop, 3)
      } else {
        fail_tray(shop, 3)
      }))

      expect answers[0].is_empty() != answers[1].is_empty()
      expect stages(shop)
        == if answers[0].is_empty() { "held held struck_out" } else { "held held held" }
    })
  })
}

// ## Through the page

test "the dialog says that a struck-out tray can't fail, however old it is" with test_tabs {
  play(() => {
    shop = open_shop()
    log_trays(shop, List.filled(each(4, 30), 100))
    strike_tray(shop, 3)
    pass_tray(shop, 4)
    tab = shop.ida.open_tab("/machines/{shop.lathe}")
    tab.click("Check L20")
    tab.click("Fail")
    tab.type("Tray measured", "3")
    expect tab.texts(css(".verdict.is-failed small")) == [struck_refusal]
    expect tab.is_disabled("Record failure")

    tab.type("Tray measured", "4")
    tab.type("What should the sorters look for?", "Burr")
    tab.click("Record failure")
    expect tab.is_visible("Fetch back trays 1–2 and 4.")
  })
}

test "an inspector sees what each verdict would do, and records a pass" with test_tabs {
  play(() => {
    shop = open_shop()
    log_trays(shop, [100, 20, 3])
    tab = shop.ida.open_tab("/")
    tab.click("Check L20")
    expect tab.is_disabled("Record pass")
    tab.click("Tray 2")
    expect tab.texts(css(".verdict small"))
      == ["Releases trays 1–2: 120 parts", "Holds trays 1–3: 123 parts"]
    tab.click("Pass")
    tab.click("Record pass")
    expect stages(shop) == "passed passed waiting" and tab.is_visible("3 parts unchecked")
  })
}

test "a failure has to say what's wrong, and which tray was measured" with test_tabs {
  play(() => {
    shop = open_shop()
    log_trays(shop, [100, 100])
    tab = shop.ida.open_tab("/checks")
    tab.click("Check L20")
    tab.click("Fail")
    tab.type("What should the sorters look for?", "Burr")
    tab.click("Record failure")
    tab.click("Tray 1")
    tab.type("What should the sorters look for?", " ")
    tab.click("Record failure")
    expect tab.is_visible("Write a few words, up to 300 characters.")
    expect stages(shop) == "waiting waiting"

    tab.type("What should the sorters look for?", "Burr")
    tab.click("Record failure")
    expect stages(shop) == "held held" and tab.is_visible("in trays 1–2")
    tab.click("Checks")
    expect tab.is_visible("Nothing to check")
  })
}

test "an open dialog can't pass a tray that another inspector has just held" with test_tabs {
  play(() => {
    shop = open_shop()
    log_trays(shop, [100, 100])
    tab = shop.supervisor.open_tab("/checks")
    tab.click("Check L20")
    tab.click("Tray 2")
    tab.click("Pass")
    tab.set_network(:late_request(2s))
    tab.click("Record pass")
    fail_tray(shop, 1)
    refused = "Tray 2 is held after a failure, so only sorting can release it."
    expect becomes_true(15s, () => tab.is_visible(refused) and tab.is_disabled("Record pass"))
    expect stages(shop) == "held held"
  })
}

test "the list puts what's due first, and then the most parts" with test_tabs {
  play(() => {
    shop = open_shop()
    log_trays(shop, [100, 5_000])
    pass_tray(shop, 1)
    for (name, parts) in [("A1", 10), ("B2", 20)] {
      shop.bo.send(
        logging(shop.bo, shop.supervisor.send(Server.machines.add(setup_of(name))), parts)
      )
    }

    _ = shop.supervisor.send(Server.machines.add(setup_of("Idle")))
    tab = shop.ann.open_tab("/checks")
    expect tab.texts(css(".check-list a")) == ["B2", "A1", "L20"]
    expect tab.is_visible("Pin · tray 2") and not tab.is_visible("Check L20")
  })
}

test "the dialog warns that failing a released tray calls trays back" with test_tabs {
  play(() => {
    shop = open_shop()
    log_trays(shop, [100, 100, 100])
    pass_tray(shop, 2)
    tab = shop.ida.open_tab("/")
    tab.click("Check L20")
    tab.type("Tray measured", "1")
    expect tab.texts(css(".verdict.is-failed small")) == [
      "Holds tray 3: 100 parts",
      "Tray 1 isn't waiting or held, so released trays may have to be fetched back",
    ]
  })
}

test "no failure lists trays to fetch back unless its dialog warned of that" with test_tabs {
  play(() => {
    shop = open_shop()
    log_trays(shop, [100, 100, 100, 100, 100])
    pass_tray(shop, 1)
    fail_tray(shop, 2)
    for tray in [2, 3] { shop.bo.send(Server.sorting.claim_tray(shop.lathe, tray)) }
    has_sorted_tray = each(false, true)
    if has_sorted_tray { sort_trays(shop, [2]) }
    strike_tray(shop, 5)
    fix_lathe(shop)
    log_trays(shop, [100])
    second = if has_sorted_tray { "sorted" } else { "claimed" }
    expect stages(shop) == "passed {second} claimed held struck_out waiting"

    tray = each(1..=6)
    tab = shop.ida.open_tab("/")
    tab.click("Check L20")
    tab.type("Tray measured", "{tray}")
    was_warned = tab.has_text(css("dialog"), "fetched back")
    expect refusal(() => fail_tray(shop, tray, fault: "Crack")).is_empty() == (tray != 5)
    expect was_warned or lathe_now(shop).unfixed.all(failure => failure.fetch_back.is_empty())

    // A warning on every failure would soon be ignored.
    expect not (was_warned and not has_sorted_tray and tray is 3 | 4 | 6)
  })
}
