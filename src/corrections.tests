import tasks
import test_tabs { css }
import server/scenarios { kill, start, TestClient }
import ./jobs
import ./main { play }
import ./records { Counts }
import ./shop {
  fail_tray, lathe_now, log_trays, open_shop, pass_tray, refusal, releasing, Shop, stages,
  try_claim,
}
import ./sorting

with scenarios

fn as_shown(shop: Shop, number: Int) -> Seen<Subject> {
  tile = lathe_now(shop).latest[number - 1]
  Seen.of(Subject { machine_id: shop.lathe, number, parts: tile.parts, stage: tile.stage })
}

fn try_recount(shop: Shop, person: TestClient, number: Int, parts: Contents) -> Text {
  refusal(
    () => person.send(Server.corrections.recount(as_shown(shop, number), parts, "Weighed it"))
  )
}

fn try_strike(shop: Shop, person: TestClient, number: Int) -> Text {
  refusal(() => person.send(Server.corrections.strike_out(as_shown(shop, number), "Logged twice")))
}

test "an operator corrects their own waiting tray, and nobody else's" {
  play(() => {
    shop = open_shop()
    log_trays(shop, [1_000, 100])
    refused = "Only an inspector, or whoever logged it, can correct a waiting tray."
    expect try_recount(shop, shop.bo, 1, 100) == refused and try_strike(shop, shop.bo, 2) == refused
    expect try_recount(shop, shop.ann, 1, 90) == "" and try_strike(shop, shop.ann, 2) == ""
    expect lathe_now(shop).waiting.map(tile => tile.parts) == [90]
  })
}

test "a tray that's struck out keeps its number, and no check touches it" {
  play(() => {
    shop = open_shop()
    log_trays(shop, [100, 100, 100, 100])
    expect try_strike(shop, shop.ida, 1) == "" and try_strike(shop, shop.ida, 4) == ""
    expect refusal(() => pass_tray(shop, 4)) == "Tray 4 was struck out."
    pass_tray(shop, 2)
    fail_tray(shop, 3)
    log_trays(shop, [100])
    expect stages(shop) == "struck_out passed held struck_out held"
    for number in [1, 2] {
      expect try_recount(shop, shop.supervisor, number, 5)
        == "That tray is closed, so it can't be changed."
    }
  })
}

test "a sorter can't make their counts fit, but an inspector can correct the tray" {
  play(() => {
    shop = open_shop()
    log_trays(shop, [100, 100])
    fail_tray(shop, 2)
    expect try_strike(shop, shop.ann, 1) == "Only an inspector can correct a held tray."
    shop.supervisor.send(Server.sorting.claim_tray(shop.lathe, 1))
    expect try_recount(shop, shop.supervisor, 1, 98)
      == "You're sorting that tray, so another inspector has to correct it."
    expect try_strike(shop, shop.ida, 1) == "That tray is being sorted. Hand it back first."
    expect try_recount(shop, shop.ida, 1, 98) == ""

    // The sorter's screen may still show the old contents.
    expect shop.supervisor.send(releasing(shop.supervisor, shop.lathe, 1, Counts {
      good: 100,
      rejected: 0,
    })) fails _

    shop.supervisor.send(releasing(shop.supervisor, shop.lathe, 1, Counts {
      good: 98,
      rejected: 0,
    }))
  })
}

test "a correction from a screen that's behind doesn't undo a newer one" {
  play(() => {
    shop = open_shop()
    log_trays(shop, [100])
    late = Server.corrections.recount(as_shown(shop, 1), 80, "Typo")
    expect try_recount(shop, shop.ida, 1, 90) == ""
    expect shop.ann.send(late) fails e and e.code == "changed_elsewhere"
  })
}

test "a waiting tray takes ten corrections, and can still be put right once it's held" {
  play(() => {
    shop = open_shop()
    log_trays(shop, [100])
    for parts in 1..=10 { expect try_recount(shop, shop.ann, 1, parts) == "" }
    expect try_recount(shop, shop.ida, 1, 11)
      == "That tray has been corrected too often. Strike it out, and log it again."
    fail_tray(shop, 1)
    expect try_recount(shop, shop.ida, 1, 11) == ""
  })
}

// ## Getting round the count

fn hand_back(shop: Shop, person: TestClient, number: Int) {
  job = person.send(Server.jobs.open())[0].jobs.first_where(it => it.number == number)
  person.send(Server.sorting.hand_back(Seen.of(job?.claim else panic("nobody has claimed it"))))
}

const barred =
  "You corrected this tray's contents while it was held, so someone else has to sort it."

test "whoever corrects a held tray can't claim it, though correcting a waiting one is no bar" {
  play(() => {
    shop = open_shop()
    log_trays(shop, [100, 100, 100])
    expect try_recount(shop, shop.ann, 1, 95) == ""
    fail_tray(shop, 3)
    expect try_claim(shop, shop.ida, 2) == ""
    hand_back(shop, shop.ida, 2)
    expect try_recount(shop, shop.ida, 2, 90) == ""
    expect try_claim(shop, shop.ida, 2) == barred and try_claim(shop, shop.ida, 3) == ""

    for (number, good) in [(2, 88), (1, 93)] {
      expect try_claim(shop, shop.ann, number) == ""
      shop.ann.send(releasing(shop.ann, shop.lathe, number, Counts { good, rejected: 2 }))
    }

    expect stages(shop) == "sorted sorted claimed"
  })
}

test "the bar outlasts another's claim and correction, and the page gives its reason"
    with test_tabs {
  play(() => {
    shop = open_shop()
    log_trays(shop, [100])
    fail_tray(shop, 1)
    expect try_claim(shop, shop.ann, 1) == "" and try_recount(shop, shop.ida, 1, 90) == ""
    hand_back(shop, shop.ida, 1)
    expect try_recount(shop, shop.supervisor, 1, 100) == ""
    kill()
    start([])

    tab = shop.ida.open_tab("/sorting")
    tab.click("Claim tray 1 of L20")
    expect tab.is_visible(barred) and stages(shop) == "held"
  })
}

test "when an inspector's claim races their own correction, just one is accepted" {
  play(() => {
    shop = open_shop()
    log_trays(shop, [100])
    fail_tray(shop, 1)
    correction = Server.corrections.recount(as_shown(shop, 1), 90, "Weighed it")
    simulate(only: [], () => {
      answers = tasks.map_index(2, i => match i {
        0 => refusal(() => shop.ida.send(correction))
        else => try_claim(shop, shop.ida, 1)
      })

      expect answers.count(answer => answer.is_empty()) == 1
    })
  })
}

test "a tray that a failure measured can't be struck out" with test_tabs {
  play(() => {
    shop = open_shop()
    log_trays(shop, [100, 100, 100])
    fail_tray(shop, 3, fault: "Burr")
    fail_tray(shop, 1, fault: "Crack")
    for number in [1, 3] {
      expect try_strike(shop, shop.supervisor, number)
        == "A bad part was found in that tray, so it has to be sorted."
      tab = shop.ida.open_tab("/machines/{shop.lathe}/trays/{number}")
      expect tab.is_visible("Correct contents") and not tab.is_visible("Strike out")
    }

    expect try_strike(shop, shop.ida, 2) == "" and stages(shop) == "held struck_out held"
  })
}

test "a held tray that's struck out stays on its report, and counts in none of its totals"
    with test_tabs {
  play(() => {
    shop = open_shop()
    log_trays(shop, [100, 100, 100, 7])
    expect try_strike(shop, shop.ann, 4) == ""
    fail_tray(shop, 3, fault: "Burr")
    fail_tray(shop, 3, fault: "Crack")
    expect try_strike(shop, shop.ida, 2) == ""
    kill()
    start([])

    tab = shop.ann.open_tab("/machines/{shop.lathe}/failures/1")
    expect tab.texts(css(".report strong")) == ["Tray 1", "Tray 2", "Tray 3", "Not fixed yet"]
    expect tab.texts(css(".report .badge")) == ["Held", "Struck out", "Held"]
    expect tab.texts(css(".report li:nth-child(3) .outcome > *")) is ["Logged twice", signer]
      and signer.starts_with("ida · Mar 1, 2027")
    expect tab.texts(css(".stats dd"))[..4]
      == ["200 parts", "in trays 1 and 3", "200 parts", "in 2 trays"]

    tab.visit("/machines/{shop.lathe}/failures/2")
    expect tab.texts(css(".report strong")) == ["Not fixed yet"]
  })
}
