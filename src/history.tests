import test_tabs { css }
import server/scenarios { wait }
import ./checks
import ./machines
import ./main { play }
import ./records { Counts, Setup }
import ./shop {
  book_trays, fail_tray, log_trays, logging, open_shop, pass_tray, releasing, setup_of,
  sign_off_list, sort_tray, the_recall,
}
import ./sorting

with scenarios

fn column(tab: test_tabs.BrowserTab, position: Int) -> List<Text> {
  tab.texts(css("tbody tr > :nth-child({position})"))
}

test "a machine's trays are listed newest first, and can be paged, filtered and found"
    with test_tabs {
  play(() => {
    shop = open_shop()
    log_trays(shop, List.filled_by(12, i => 1_001 + i))
    pass_tray(shop, 1)
    fail_tray(shop, 2)
    shop.bo.send(Server.sorting.claim_tray(shop.lathe, 2))
    shop.bo.send(releasing(shop.bo, shop.lathe, 2, Counts { good: 995, rejected: 7 }))

    tab = shop.ann.open_tab("/machines/{shop.lathe}")
    expect column(tab, 1) == List.filled_by(10, i => Text("Tray {12 - i}"))
    tab.click("Next page")
    expect column(tab, 1) == ["Tray 2", "Tray 1"] and column(tab, 2) == ["Sorted", "Released"]
    expect column(tab, 4) == ["1,002", "1,001"] and column(tab, 5) == ["7", "–"]
    expect column(tab, 7) == ["ann", "ann"]

    tab.type(css("input[type=search]"), "1")
    wait(2s)
    expect column(tab, 1) == ["Tray 1"]

    for (search, total) in [("pin ANN", 12), ("bo", 0)] {
      expect shop.ann.send(Server.history.trays(shop.lathe, Query { search })).total == total
    }

    filtered =
      shop.ann.send(Server.history.trays(shop.lathe, Query { filter: "stage:sorted,stage:passed" }))
    expect filtered.rows.map(line => line.number) == [2, 1] and filtered.total == 2
  })
}

test "the history has each tray's present state, and its rejects from all sortings" with test_tabs {
  play(() => {
    shop = the_recall()
    book_trays(shop, [3, 5])
    sort_tray(shop, 3, 85, 5)
    tab = shop.ann.open_tab("/machines/{shop.lathe}")
    expect column(tab, 2)[2..6] == ["To fetch back", "Held", "To fetch back", "Sorted"]
    expect column(tab, 5)[2..6] == ["–", "–", "10", "15"]

    is_signed_off = each(false, true)
    if is_signed_off { sign_off_list(shop, 4) }
    for (stage, trays) in [
      ("to_fetch", if is_signed_off { List<Int>() } else { [6, 4] }),
      ("signed_off", if is_signed_off { [6, 4] } else { List<Int>() }),
      ("held", [8, 7, 5]),
      ("sorted", [3]),
      ("passed", [2, 1]),
    ] {
      found = shop.ann.send(Server.history.trays(shop.lathe, Query { filter: "stage:{stage}" }))
      expect found.rows.map(line => line.number) == trays
    }
  })
}

test "a part that's known by a number can be searched for" {
  play(() => {
    shop = open_shop()
    id = shop.supervisor.send(Server.machines.add(Setup { ..setup_of("L32"), part: "40117" }))
    for _ in 0..2 { shop.bo.send(logging(shop.bo, id, 7)) }
    expect shop.ann.send(Server.history.trays(id, Query { search: "40117" })).total == 2
    expect shop.ann.send(Server.history.trays(id, Query { search: "1" })).total == 1
  })
}

test "each piece of a part's name finds its trays, unless it's a tray's number" {
  play(() => {
    shop = open_shop()
    part: Text = each("Stem 401", "CP-0812", "M2.4 × 13")
    id = shop.supervisor.send(Server.machines.add(Setup { ..setup_of("L32"), part }))
    for _ in 0..3 { shop.bo.send(logging(shop.bo, id, 7)) }
    letters = part.chars.list()
    for from in 0..letters.size {
      for to in from + 1..=letters.size {
        search = letters[from..to].map(letter => Text("{letter}")).join("")
        found = shop.ann.send(Server.history.trays(id, Query { search })).rows.map(it => it.number)
        expected: List<Int> = match search.trim().to_int() {
          some(number) if 1 <= number <= 3 => [number]
          else => [3, 2, 1]
        }

        expect found == expected
      }
    }
  })
}

test "a search can have 200 characters, and the table comes back after a longer one"
    with test_tabs {
  play(() => {
    shop = open_shop()
    log_trays(shop, [100])
    tab = shop.ann.open_tab("/machines/{shop.lathe}")
    tab.type(css("input[type=search]"), "pin ".repeat(50) + "p")
    wait(2s)
    expect tab.screen().contains("Search for up to 200 characters.")
    tab.type(css("input[type=search]"), "pin ".repeat(50))
    wait(2s)
    expect column(tab, 1) == ["Tray 1"]
  })
}

test "each check is listed with the trays that it released or held" with test_tabs {
  play(() => {
    shop = open_shop()
    other = shop.supervisor.send(Server.machines.add(setup_of("L32")))
    shop.bo.send(logging(shop.bo, other, 7))
    log_trays(shop, [100, 100, 100, 100, 100])
    pass_tray(shop, 2)
    wait(1m)
    shop.supervisor.send(Server.checks.record_pass(other, 1, "2.398"))
    wait(1m)
    fail_tray(shop, 4)

    tab = shop.ann.open_tab("/checks")
    expect column(tab, 1) == ["L20 · tray 4", "L32 · tray 1", "L20 · tray 2"]
    expect column(tab, 2) == ["Fail", "Pass", "Pass"]
    expect column(tab, 3) == ["Held trays 3–5", "Released tray 1", "Released trays 1–2"]
    expect column(tab, 6) == ["ida", "Supervisor", "ida"]

    tab.visit("/machines/{shop.lathe}")
    tab.click("All checks")
    expect column(tab, 1) == ["Tray 4", "Tray 2"]

    second = shop.ann.send(Server.history.checks(none, Query { page: 2, page_size: 2 }))
    expect second.rows.map(line => line.tray) == [2] and second.total == 3
    expect shop.ann.send(Server.history.checks(none, Query { page: 9 })).rows.is_empty()
  })
}
