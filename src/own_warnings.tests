// No failure lists a tray that's booked in. If that booking is cancelled, it gets its own warning.
import tasks
import test_tabs { css }
import extra/data_table { Query }
import server/scenarios { becomes_true, kill, start, wait }
import ./history
import ./machines
import ./main { play }
import ./reports
import ./screens { floor_says, lathe_warnings, tray_warnings }
import ./shop {
  book_trays, booking, cancel_booking, change_part, fail_tray, fix_lathe, job_lines, lathe_now,
  log_trays, open_shop, pass_tray, refusal, Shop, sign_off_list, signing_off, stages, the_recall,
  two_lists,
}
import ./story

with scenarios, test_tabs

// Check 3 found "Bore" and lists tray 2, and that list has been signed off. Check 4 found "Crack"
// while the tray was booked in by mistake.
fn a_forgotten_tray() -> Shop {
  shop = open_shop()
  log_trays(shop, [100, 100])
  for tray in [1, 2] { pass_tray(shop, tray) }
  fail_tray(shop, 2, fault: "Bore")
  fix_lathe(shop)
  book_trays(shop, [2])
  sign_off_list(shop, 3)
  fail_tray(shop, 2, fault: "Crack")
  fix_lathe(shop)
  cancel_booking(shop, 2)
  shop
}

test "a tray gets its own warning if its machine failed during its cancelled booking" {
  play(() => {
    shop = a_forgotten_tray()
    asking: List<Text> = [
      "To fetch back: 100 parts",
      "Held for sorting: 0 parts",
      "Fetch back tray 2.",
    ]

    expect floor_says(shop) == asking and stages(shop) == "passed to_fetch"
    expect lathe_now(shop).condition is :running and lathe_now(shop).last_good?.tray == 1
    warning: List<Text> = ["Found during tray 2's cancelled booking: Crack", "Fetch back tray 2."]
    expect lathe_warnings(shop).lines == warning
    expect tray_warnings(shop, 2, signed_off: 1).lines == warning

    book_trays(shop, [2])
    expect floor_says(shop) == ["To fetch back: 0 parts", "Held for sorting: 100 parts"]
    expect job_lines(shop) == ["2: 100 for Bore and Crack"]
    cancel_booking(shop, 2)
    expect floor_says(shop) == asking
  })
}

test "such a tray is on no new list, and keeps a retired machine's card after a restart" {
  play(() => {
    shop = the_recall()
    book_trays(shop, [3])
    fix_lathe(shop)
    sign_off_list(shop, 4)
    fail_tray(shop, 7, fault: "Crack")
    cancel_booking(shop, 3)
    crack = shop.ann.send(Server.reports.of_failure(shop.lathe, 5))
    expect crack.failure.fetch_back == [4] and crack.tally == reports.Tally { listed: 90, out: 90 }
    expect floor_says(shop) == [
      "To fetch back: 180 parts",
      "Held for sorting: 200 parts",
      "Fetch back tray 4.",
      "Fetch back tray 3.",
    ]

    fix_lathe(shop)
    sign_off_list(shop, 5)
    shop.supervisor.send(Server.machines.set_retired(shop.lathe, true))
    if each(false, true) {
      kill()
      start([])
    }

    expect floor_says(shop)
      == ["To fetch back: 90 parts", "Held for sorting: 200 parts", "Fetch back tray 3."]
    expect shop.ann.open_tab("/").texts(css(".machine .badge")) == ["Retired"]
  })
}

test "such a tray counts once, and one that was cancelled before the failure goes by its lists" {
  play(() => {
    shop = open_shop()
    log_trays(shop, List.filled(6, 100))
    for tray in [2, 4, 6] { pass_tray(shop, tray) }
    fail_tray(shop, 6, fault: "Burr")
    fix_lathe(shop)
    book_trays(shop, [5])
    is_cancelled_first = each(false, true)
    if is_cancelled_first { cancel_booking(shop, 5) }
    fail_tray(shop, 4, fault: "Bore")
    if not is_cancelled_first { cancel_booking(shop, 5) }

    expect floor_says(shop)[0] == "To fetch back: 400 parts"
    requests: List<Text> = if is_cancelled_first {
      ["Fetch back trays 5–6.", "Fetch back trays 3–6."]
    } else {
      ["Fetch back trays 5–6.", "Fetch back trays 3–4 and 6.", "Fetch back tray 5."]
    }

    expect floor_says(shop)[2..] == requests

    for failure in [4, 5] { sign_off_list(shop, failure) }
    expect lathe_now(shop).to_fetch.map(tile => (tile.number, tile.parts))
      == if is_cancelled_first { List<(Int, Int)>() } else { [(5, 100)] }
  })
}

// ## Signing one off

fn try_signing_off(shop: Shop, tray: Int) -> Text {
  refusal(() => shop.ida.send(signing_off(shop.ida, shop.lathe, tray)))
}

test "an inspector signs the tray off from its screen, and it can still be booked in" {
  play(() => {
    shop = a_forgotten_tray()
    address: Text = "/machines/{shop.lathe}/trays/2"
    expect not shop.ann.open_tab(address).is_visible("Sign off tray")
    expect refusal(() => shop.ann.send(signing_off(shop.ann, shop.lathe, 2)))
      == "Only an inspector or a supervisor can sign off a tray."
    expect try_signing_off(shop, 1) == "Tray 1 has no warning of its own to sign off."

    wait(1h)
    tab = shop.ida.open_tab("/")
    tab.click("See tray 2")
    tab.click("Sign off tray")
    tab.type("What became of the tray?", " ")
    tab.click("Sign off")
    expect tab.is_visible("Write a few words, up to 300 characters.")
    expect tab.texts(css("h1")) == ["Tray 2 To fetch back"]
    tab.type("What became of the tray?", "Scrapped by the customer")
    tab.click("Sign off")
    expect tab.texts(css("main button")) == ["Book in 1 tray"]

    kill()
    start([])
    expect floor_says(shop) == ["To fetch back: 0 parts", "Held for sorting: 0 parts"]
    tab.visit(address)
    expect tab.texts(css("h1")) == ["Tray 2 Signed off"] and tab.count(css(".danger")) == 0
    expect tab.texts(css(".story p")).last() == "Signed off: Scrapped by the customer"
    expect tab.texts(css(".story small")).last() is some(signer)
      and signer.starts_with("ida · Mar 1, 2027, 10:")

    book_trays(shop, [2])
    expect job_lines(shop) == ["2: 100 for Bore and Crack"]
  })
}

test "a tray's sign-off outlasts a cancelled booking, but doesn't answer a failure during that" {
  play(() => {
    shop = a_forgotten_tray()
    expect try_signing_off(shop, 2) == ""
    book_trays(shop, [2])
    cancel_booking(shop, 2)
    expect stages(shop) == "passed signed_off"

    book_trays(shop, [2])
    for fault in [Text("Length"), "LENGTH", "Thread"] { fail_tray(shop, 2, fault: fault) }
    cancel_booking(shop, 2)
    expect lathe_now(shop).own_warnings == [OwnWarning { number: 2, faults: ["Length", "Thread"] }]
  })
}

test "signing off a tray leaves its lists asking for it, and takes its place in its story" {
  play(() => {
    shop = two_lists()
    book_trays(shop, [5])
    fail_tray(shop, 4, fault: "Crack")
    cancel_booking(shop, 5)
    fail_tray(shop, 5, fault: "Length")
    wait(1m)
    expect try_signing_off(shop, 5) == ""
    wait(1m)
    fail_tray(shop, 5, fault: "Thread")
    expect lathe_now(shop).own_warnings.is_empty()
      and floor_says(shop)[2] == "Fetch back trays 5–6."
    tab = shop.ann.open_tab("/machines/{shop.lathe}/trays/5")
    expect tab.texts(css("h1")) == ["Tray 5 To fetch back"]
    expect tab.texts(css(".story p"))[3..] == [
      "Booking cancelled: Wrong tray ticked",
      "Measured, and failed: Length",
      "Signed off: Scrapped",
      "Measured, and failed: Thread",
    ]
  })
}

// The trays that the machine's history finds at this stage.
fn found_under(shop: Shop, stage: Str) -> List<Int> {
  query = Query { filter: "stage:{stage}" }
  shop.ann.send(Server.history.trays(shop.lathe, query)).rows.map(line => line.number)
}

test "a repeated fault in another part gives a warning too, which the history follows" {
  play(() => {
    shop = open_shop()
    log_trays(shop, [100, 100])
    for tray in [1, 2] { pass_tray(shop, tray) }
    fail_tray(shop, 2, fault: "Bore")
    fix_lathe(shop)
    book_trays(shop, [2])
    sign_off_list(shop, 3)
    change_part(shop, "Bush")
    log_trays(shop, [100])
    fail_tray(shop, 3, fault: "BORE")
    cancel_booking(shop, 2)
    expect tray_warnings(shop, 2, signed_off: 1).lines
      == ["Found during tray 2's cancelled booking: BORE", "Fetch back tray 2."]
    expect found_under(shop, "to_fetch") == [2] and found_under(shop, "signed_off").is_empty()

    expect try_signing_off(shop, 2) == ""
    expect found_under(shop, "to_fetch").is_empty() and found_under(shop, "signed_off") == [2]
    expect shop.ann.send(Server.reports.of_failure(shop.lathe, 3)).tally
      == reports.Tally { listed: 100, out: 100 }
  })
}

test "Cancel closes the dialog for a list or for a tray, and signs nothing off" {
  play(() => {
    shop = the_recall()
    book_trays(shop, [3, 5])
    fail_tray(shop, 7, fault: "Crack")
    cancel_booking(shop, 3)
    before = floor_says(shop)
    expect before == [
      "To fetch back: 280 parts",
      "Held for sorting: 300 parts",
      "Fetch back trays 3–4 and 6.",
      "Fetch back tray 4.",
      "Fetch back tray 3.",
    ]

    for (screen, button, field) in [
      ("failures/5", "Sign off list", "What became of the trays?"),
      ("trays/3", "Sign off tray", "What became of the tray?"),
    ] {
      tab = shop.ida.open_tab("/machines/{shop.lathe}/{screen}")
      tab.click(button)
      tab.type(field, "Scrapped")
      tab.click("Cancel")
      expect tab.count(css("dialog")) == 0 and floor_says(shop) == before
    }
  })
}

test "a dialog that was opened before another fault doesn't sign that off" {
  play(() => {
    shop = a_forgotten_tray()
    tab = shop.supervisor.open_tab("/machines/{shop.lathe}/trays/2")
    tab.click("Sign off tray")
    tab.type("What became of the tray?", "Customer checked for cracks")
    book_trays(shop, [2])
    fail_tray(shop, 2, fault: "Length")
    cancel_booking(shop, 2)
    both = "Found during tray 2's cancelled booking: Crack; Length"
    expect becomes_true(15s, () => tab.screen().contains(both))
    tab.click("Sign off")
    expect tab.is_visible("Tray 2 has been booked in since you looked, so nothing was signed off.")
    expect stages(shop) == "passed to_fetch"
  })
}

test "of two sign-offs that race a booking, at most one is kept, and only if it came first" {
  play(() => {
    shop = a_forgotten_tray()
    signing = signing_off(shop.ida, shop.lathe, 2)
    racing = [copy signing, signing, booking(shop.ann, shop.lathe, [2])]
    simulate(only: [], () => {
      crew = [copy shop.ida, copy shop.supervisor, copy shop.ann]
      answers = tasks.map_index(3, i => refusal(() => crew[i].send(racing[i])))
      events = shop.ann.send(Server.story.of_tray(shop.lathe, 2)).events
      kept = events.count(event => event.what is :signed_off(_))
      expect answers[2].is_empty() and events.last()?.what is some(:booked_in(_, _))
      expect kept == answers[..2].count(answer => answer.is_empty()) and kept <= 1
    })
  })
}
