import tasks
import server/scenarios { TestClient, kill, start }
import ./checks
import ./jobs
import ./main { play }
import ./reports
import ./shop { fail_tray, log_trays, open_shop, refusal, releasing, Shop, stages, try_claim }

with scenarios

// L20 has two held trays, of 100 and 60 parts.
fn shop_with_jobs() -> Shop {
  shop = open_shop()
  log_trays(shop, [100, 60])
  fail_tray(shop, 1)
  shop
}

fn shown() -> Seen<List<Text>> { Seen.of(["Bore oversize"]) }

fn try_release(shop: Shop, person: TestClient, number: Int, counts: Counts) -> Text {
  refusal(() => person.send(releasing(person, shop.lathe, number, counts)))
}

test "a tray is released only when its counts add up, and then only once" {
  play(() => {
    shop = shop_with_jobs()
    expect try_claim(shop, shop.ann, 2) == ""
    for (good, total) in [(54, 59), (56, 61), (95, 100)] {
      expect try_release(shop, shop.ann, 2, Counts { good, rejected: 5 })
        .starts_with("That makes {total}, but the tray has 60.")
    }

    expect stages(shop) == "held claimed"
    counts = each(Counts { good: 55, rejected: 5 }, Counts { good: 0, rejected: 60 })
    expect try_release(shop, shop.ann, 2, counts) == ""
    expect stages(shop) == "held sorted"
    expect try_release(shop, shop.ann, 2, counts) == "That tray has already been sorted."
    expect try_claim(shop, shop.bo, 2) == "Tray 2 isn't held, so it needs no sorting."
  })
}

test "nobody but its sorter can count a tray, not even a supervisor" {
  play(() => {
    shop = shop_with_jobs()
    all_good = Counts { good: 100, rejected: 0 }
    refused = "You aren't that tray's sorter. It may have been handed back."
    expect try_release(shop, shop.ann, 1, all_good) == refused
    expect try_claim(shop, shop.ann, 1) == ""
    kill()
    start([])

    for other in [copy shop.bo, copy shop.supervisor] {
      expect try_claim(shop, other, 1) == "ann is already sorting tray 1."
      expect try_release(shop, other, 1, all_good) == refused
      change = Edit.of(Entry {}, entry_of(all_good))
      expect refusal(
        () => _ = other.send(Server.sorting.save_counts(shop.lathe, 1, shown(), change))
      ) == refused
    }
  })
}

test "four people race for one tray, and only the winner can release it" {
  play(() => {
    shop = shop_with_jobs()
    simulate(only: [], () => {
      people = [copy shop.ann, copy shop.bo, copy shop.ida, copy shop.supervisor]
      answers = tasks.map_index(4, i => try_claim(shop, people[i], 1))
      expect answers.count(answer => answer.is_empty()) == 1
      for i, person in people {
        expect try_release(shop, person, 1, Counts { good: 99, rejected: 1 }).is_empty()
          == answers[i].is_empty()
      }
    })
  })
}

test "saving counts never releases a tray, and they can't be more than it has" {
  play(() => {
    shop = shop_with_jobs()
    expect try_claim(shop, shop.ann, 2) == ""
    nothing_yet = Entry {}
    too_many = Server.sorting.save_counts(
      shop.lathe,
      2,
      shown(),
      Edit.of(nothing_yet, Entry { good: 60, rejected: 1 }),
    )

    expect refusal(() => _ = shop.ann.send(too_many)).starts_with("That makes 61")
    _ = shop.ann.send(
      Server.sorting.save_counts(
        shop.lathe,
        2,
        shown(),
        Edit.of(nothing_yet, Entry { good: 59, rejected: 1 }),
      )
    )

    expect stages(shop) == "held claimed"
  })
}

test "a release that races a second failure is refused, or else is listed to be fetched back" {
  play(() => {
    shop = shop_with_jobs()
    expect try_claim(shop, shop.ann, 1) == ""
    call = releasing(shop.ann, shop.lathe, 1, Counts { good: 100, rejected: 0 })
    simulate(only: [], () => {
      answers = tasks.map_index(2, i => refusal(() => match i {
        0 => shop.ann.send(call)
        else => _ = shop.ida.send(Server.checks.record_failure(shop.lathe, 1, "Crack"))
      }))

      fetch_back = shop.ann.send(Server.reports.of_failure(shop.lathe, 2)).failure.fetch_back
      if answers[0].is_empty() {
        expect stages(shop) == "to_fetch held" and fetch_back == [1]
      } else {
        expect answers[0] == another_fault and stages(shop) == "claimed held"
      }
    })
  })
}

test "a fault that the sorter already knew of doesn't stop a release when it's found again" {
  play(() => {
    shop = shop_with_jobs()
    expect try_claim(shop, shop.ann, 1) == ""
    call = releasing(shop.ann, shop.lathe, 1, Counts { good: 100, rejected: 0 })
    fail_tray(shop, 2, fault: each("Bore oversize", "bore  OVERSIZE"))
    expect shop.ann.send(Server.jobs.open())[0].look_for == ["Bore oversize"]
    shop.ann.send(call)
    expect stages(shop) == "sorted held"
  })
}
