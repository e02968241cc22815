// Scenes run the real main on a simulated network, disk and clock.
import test_tabs { css }
import server/scenarios
import ./busy_shop { busy_shop }  // so that stet eval has it
import ./shop {
  book_trays, cancel_booking, fail_tray, fix_lathe, log_trays, recount_tray, strike_tray,
}

// Starts the server and runs a scene. Put any settings that the server needs here, as in "LIMIT=5".
pub fn play(scene: fn()) {
  settings: [Str] = [
    "ADMIN_EMAIL=admin@example.com",
    "ADMIN_PASSWORD=a-password",
    "SMTP={scenarios.mail_relay_address("smtp")}",
    "MAIL_FROM=app@example.com",
    "SITE_URL=https://app.example",
  ]

  scenarios.run(main, settings: settings, scene)
}

test "no screen is wider than a phone" with scenarios, test_tabs {
  test_tabs.browser_only()
  set_time_limit(2m)
  play(() => {
    shop = busy_shop()
    strike_tray(shop, 10)
    fix_lathe(shop)
    log_trays(shop, [500])
    fail_tray(shop, 11, fault: "Crack".repeat(60))
    book_trays(shop, [5])
    recount_tray(shop, 5, 1_000_000)
    book_trays(shop, [6])
    fail_tray(shop, 11, fault: "Length".repeat(50))
    cancel_booking(shop, 6)
    tab = shop.supervisor.open_tab("/")
    tab.resize(360, 740)
    lathe: Text = "/machines/{shop.lathe}"
    for address in [
      "/",
      "/checks",
      "/sorting",
      "/people",
      lathe,
      "{lathe}/trays/5",
      "{lathe}/trays/6",
      "{lathe}/trays/7",
      "{lathe}/failures/2",
      "{lathe}/failures/3",
      "{lathe}/failures/4",
    ] {
      tab.visit(address)
      expect not tab.overflows_horizontally(css("html"))
    }
  })
}
