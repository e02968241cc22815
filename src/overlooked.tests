// A failure overlooks a tray that's booked in. If that booking is cancelled, the floor asks for it.
import test_tabs { css }
import server/scenarios { kill, start }
import ./machines
import ./main { play }
import ./reports
import ./shop {
  book_trays, cancel_booking, fail_tray, fix_lathe, floor_says, job_lines, lathe_now, log_trays,
  open_shop, pass_tray, Shop, sign_off_list, stages, the_recall,
}

with scenarios, test_tabs

// Check 3 found "Bore" and lists tray 2, and that list has been signed off. Check 4 found "Crack"
// while the tray was booked in by mistake.
fn a_forgotten_tray() -> Shop {
  shop = open_shop()
  log_trays(shop, [100, 100])
  for tray in [1, 2] { pass_tray(shop, tray) }
  fail_tray(shop, 2, fault: "Bore")
  fix_lathe(shop)
  book_trays(shop, [2])
  sign_off_list(shop, 3)
  fail_tray(shop, 2, fault: "Crack")
  fix_lathe(shop)
  cancel_booking(shop, 2)
  shop
}

fn warnings_at(shop: Shop, address: Str) -> List<Text> {
  shop.ann.open_tab(address).texts(css(".alert.danger p"))
}

test "a tray is asked for if its machine failed during its cancelled booking" {
  play(() => {
    shop = a_forgotten_tray()
    asking: List<Text> = [
      "To fetch back: 100 parts",
      "Held for sorting: 0 parts",
      "Fetch back tray 2.",
    ]

    expect floor_says(shop) == asking and stages(shop) == "passed to_fetch"
    expect lathe_now(shop).condition is :running and lathe_now(shop).last_good?.tray == 1
    for address in [Text("/"), "/machines/{shop.lathe}", "/machines/{shop.lathe}/trays/2"] {
      expect warnings_at(shop, address)
        == ["Found during tray 2's cancelled booking: Crack", "Fetch back tray 2."]
    }

    book_trays(shop, [2])
    expect floor_says(shop) == ["To fetch back: 0 parts", "Held for sorting: 100 parts"]
    expect job_lines(shop) == ["2: 100 for Bore and Crack"]
    cancel_booking(shop, 2)
    expect floor_says(shop) == asking
  })
}

test "such a tray is on no new list, and keeps a retired machine's card after a restart" {
  play(() => {
    shop = the_recall()
    book_trays(shop, [3])
    fix_lathe(shop)
    sign_off_list(shop, 4)
    fail_tray(shop, 7, fault: "Crack")
    cancel_booking(shop, 3)
    crack = shop.ann.send(Server.reports.of_failure(shop.lathe, 5))
    expect crack.failure.fetch_back == [4] and crack.tally == reports.Tally { listed: 90, out: 90 }
    expect floor_says(shop) == [
      "To fetch back: 180 parts",
      "Held for sorting: 200 parts",
      "Fetch back tray 4.",
      "Fetch back tray 3.",
    ]

    fix_lathe(shop)
    sign_off_list(shop, 5)
    shop.supervisor.send(Server.machines.set_retired(shop.lathe, true))
    if each(false, true) {
      kill()
      start([])
    }

    expect floor_says(shop)
      == ["To fetch back: 90 parts", "Held for sorting: 200 parts", "Fetch back tray 3."]
    expect shop.ann.open_tab("/").texts(css(".machine .badge")) == ["Retired"]
  })
}

test "such a tray counts once, and one that was cancelled before the failure goes by its lists" {
  play(() => {
    shop = open_shop()
    log_trays(shop, List.filled(6, 100))
    for tray in [2, 4, 6] { pass_tray(shop, tray) }
    fail_tray(shop, 6, fault: "Burr")
    fix_lathe(shop)
    book_trays(shop, [5])
    is_cancelled_first = each(false, true)
    if is_cancelled_first { cancel_booking(shop, 5) }
    fail_tray(shop, 4, fault: "Bore")
    if not is_cancelled_first { cancel_booking(shop, 5) }

    expect floor_says(shop)[0] == "To fetch back: 400 parts"
    requests: List<Text> = if is_cancelled_first {
      ["Fetch back trays 5–6.", "Fetch back trays 3–6."]
    } else {
      ["Fetch back trays 5–6.", "Fetch back trays 3–4 and 6.", "Fetch back tray 5."]
    }

    expect floor_says(shop)[2..] == requests

    for failure in [4, 5] { sign_off_list(shop, failure) }
    expect lathe_now(shop).to_fetch.map(tile => (tile.number, tile.parts))
      == if is_cancelled_first { List<(Int, Int)>() } else { [(5, 100)] }
  })
}
