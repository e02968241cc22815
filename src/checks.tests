import tasks
import server/scenarios
import ./main { play }
import ./shop { fail_tray, log_trays, logging, open_shop, pass_tray, refusal, setup_of, stages }
import ./floor
import ./machines

with scenarios

test "a pass releases the waiting trays up to the measured one, and no later ones" {
  play(() => {
    shop = open_shop()
    log_trays(shop, [100, 100, 100, 100])
    pass_tray(shop, 3)
    expect stages(shop) == "passed passed passed waiting"
  })
}

test "a failure holds every tray since the last good one, even those after the measured one" {
  play(() => {
    shop = open_shop()
    log_trays(shop, [100, 100, 100, 100, 100])
    pass_tray(shop, 2)
    fail_tray(shop, each(3, 4, 5))
    expect stages(shop) == "passed passed held held held"

    log_trays(shop, [100])
    expect stages(shop) == "passed passed held held held held"
  })
}

test "a check leaves other machines alone" {
  play(() => {
    shop = open_shop()
    other = shop.supervisor.send(Server.machines.add(setup_of("L32")))
    shop.bo.send(logging(shop.bo, other, 100))
    log_trays(shop, [100, 100])
    pass_tray(shop, 1)
    fail_tray(shop, 2)
    expect shop.bo.send(Server.floor.one(other)).waiting.size == 1
  })
}

test "only a waiting tray can pass, and only an inspector can say so" {
  play(() => {
    shop = open_shop()
    log_trays(shop, [100, 100])
    expect refusal(() => shop.ann.send(Server.checks.record_pass(shop.lathe, 1, "")))
      == "Only an inspector or a supervisor can record a check."
    expect refusal(() => pass_tray(shop, 3)) == "This machine has no tray 3."

    pass_tray(shop, 1)
    fail_tray(shop, 2)
    expect refusal(() => pass_tray(shop, 1)) == "Tray 1 has already been released."
    expect refusal(() => pass_tray(shop, 2))
      == "Tray 2 is held after a failure, so only sorting can release it."
  })
}

test "a failure that comes after its tray's release still holds all that's unreleased" {
  play(() => {
    shop = open_shop()
    log_trays(shop, [100, 100, 100])
    pass_tray(shop, 2)
    fail_tray(shop, 1)
    expect stages(shop) == "passed passed held"
  })
}

test "when a pass, a failure and a new tray race, no tray is left waiting" {
  play(() => {
    simulate(only: [], () => {
      shop = open_shop()
      log_trays(shop, [100, 100])
      answers = tasks.map_index(3, i => refusal(() => match i {
        0 => shop.supervisor.send(Server.checks.record_pass(shop.lathe, 1, ""))
        1 => fail_tray(shop, 2)
        else => log_trays(shop, [100])
      }))

      first = if answers[0].is_empty() { "passed" } else { "held" }
      expect answers[1].is_empty()
      expect stages(shop) == "{first} held{if answers[2].is_empty() { " held" } else { "" }}"
    })
  })
}

test "a failure is saved whole and once, even if the server crashes or its disk fails" {
  play(() => {
    shop = open_shop()
    log_trays(shop, [100, 100, 100])
    (ida, call) = (
      shop.ida.with_header("idempotency-key", "k"),
      Server.checks.record_failure(shop.lathe, 2, "Burr"),
    )
    _ = simulate(() => ida.post_call(call))
    expect stages(shop) is "waiting waiting waiting" | "held held held"
    expect ida.send(call) == 1 and stages(shop) == "held held held"
  })
}
