import calls { Edit }
import tasks
import test_tabs { css }
import server/scenarios { becomes_true, kill, start, wait }
import ./main { play }
import ./records { Setup }
import ./shop { log_trays, logging, open_shop, refusal, setup_of, lathe_now }
import ./machines

with scenarios

test "of two operators who log the same tray at once, one is told that it's been logged" {
  play(() => {
    shop = open_shop()
    simulate(only: [], () => {
      (call, operators) = (logging(shop.ann, shop.lathe, 100), [copy shop.ann, copy shop.bo])
      answers = tasks.map_index(2, i => refusal(() => operators[i].send(call)))
      expect answers.sorted()
        == ["", "Tray 1 has just been logged. If yours is another, log it as tray 2."]
      expect lathe_now(shop).waiting.size == 1
    })
  })
}

test "a tray is logged once, even if it's sent again after the server is killed" {
  play(() => {
    shop = open_shop()
    (call, same_key) =
      (logging(shop.ann, shop.lathe, 100), shop.ann.with_header("idempotency-key", "k"))
    same_key.send(call)
    kill()
    start([])
    same_key.send(call)
    expect lathe_now(shop).waiting.map(tile => tile.number) == [1]
  })
}

test "a machine with trays waiting can't change its part or be retired" {
  play(() => {
    shop = open_shop()
    log_trays(shop, [100])
    setup = setup_of("L20")
    changeover = Server.machines.set_up(shop.lathe, Edit.of(setup, Setup { ..setup, part: "Bush" }))
    expect refusal(() => _ = shop.ida.send(changeover))
      == "L20 has unchecked trays. Have the last one checked before you change the part."
    expect refusal(() => shop.supervisor.send(Server.machines.set_retired(shop.lathe, true)))
      == "L20 has unchecked trays. Have the last one checked before you retire it."
  })
}

test "a retired machine takes no trays" {
  play(() => {
    shop = open_shop()
    shop.supervisor.send(Server.machines.set_retired(shop.lathe, true))
    expect refusal(() => log_trays(shop, [100]))
      == "L20 has been retired, so it takes no more trays."
  })
}

// ## Through the page

test "an operator logs a full tray and a short one, and each machine counts its own"
    with test_tabs {
  play(() => {
    shop = open_shop()
    other = shop.supervisor.send(Server.machines.add(setup_of("L32")))
    shop.bo.send(logging(shop.bo, other, 1_500))
    tab = shop.ann.open_tab("/")
    tab.click("Log a tray on L20")
    tab.click(css("dialog button", text: "Log tray 1"))
    tab.click("Log a tray on L20")
    tab.type("Parts in the tray", "40")
    tab.click(css("dialog button", text: "Log tray 2"))
    expect tab.is_visible("Tray 2 is logged on L20.")
    expect tab.texts(css(".unchecked p")) == ["140 parts unchecked", "1,500 parts unchecked"]
    expect tab.texts(css(".tray")) == ["1", "2", "1"]
  })
}

test "a tray is logged once, whatever the network does" with test_tabs {
  play(() => {
    shop = open_shop()
    tab = shop.ann.open_tab("/")
    tab.click("Log a tray on L20")
    tab.set_network(each(:lost_request(1), :lost_reply(1), :repeat(5s)))
    tab.click(css("dialog .primary"))
    wait(45s)
    expect lathe_now(shop).waiting.size == 1 and tab.count(css("dialog")) == 0
  })
}

test "an open dialog doesn't log a tray again that someone else has just logged" with test_tabs {
  play(() => {
    shop = open_shop()
    tab = shop.bo.open_tab("/")
    tab.click("Log a tray on L20")
    log_trays(shop, [100])
    expect becomes_true(15s, () => tab.is_visible("L20 · 2"))
    tab.click(css("dialog .primary"))
    expect lathe_now(shop).waiting.size == 1
    tab.click(css("dialog .primary"))
    expect lathe_now(shop).waiting.size == 2
  })
}
