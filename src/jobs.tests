import calls { Seen }
import test_tabs { css }
import server/scenarios { becomes_true, wait }
import ./checks
import ./machines
import ./main { play }
import ./shop {
  fail_tray, fix_lathe, log_trays, logging, open_shop, pass_tray, refusal, setup_of, stages,
}

with scenarios

test "the list has each failure's held trays, with the oldest failure first" with test_tabs {
  play(() => {
    shop = open_shop()
    tab = shop.ann.open_tab("/sorting")
    expect tab.is_visible("Nothing to sort")
    log_trays(shop, [100, 1_200, 30])
    pass_tray(shop, 1)
    fail_tray(shop, 2)
    wait(5m)
    other = shop.supervisor.send(Server.machines.add(setup_of("A1")))
    shop.bo.send(logging(shop.bo, other, 7))
    _ = shop.ida.send(Server.checks.record_failure(other, 1, "Burr"))

    expect becomes_true(15s, () => tab.texts(css(".hold h2")) == ["L20: Bore oversize", "A1: Burr"])
    expect tab.texts(css(".hold hgroup p"))[0]
      == "Found in tray 2 by ida, 5 minutes ago · 1,230 parts still held"
    expect tab.texts(css(".hold li strong")) == ["Tray 2", "Tray 3", "Tray 1"]
    expect tab.texts(css(".hold li small"))
      == ["1,200 parts · Pin", "30 parts · Pin", "7 parts · Pin"]
    expect tab.texts(css("nav .badge")) == ["3"]
  })
}

test "a sorter saves some counts, comes back on another device, and releases the tray"
    with test_tabs {
  play(() => {
    shop = open_shop()
    log_trays(shop, [100])
    fail_tray(shop, 1)
    tab = shop.ann.open_tab("/sorting")
    tab.click("Claim tray 1 of L20")
    expect tab.is_focused("Good") and tab.value("Good") == ""
    tab.type("Good", "60")
    tab.type("Rejected", "43")
    expect tab.is_visible("3 parts too many") and not tab.is_visible("Release tray")
    tab.type("Rejected", "3")
    expect tab.is_visible("37 parts still to count")
    expect tab.attribute(css(".gauge .good"), "style") is some(style) and style.contains("60%")
    tab.click("Save counts")

    phone = shop.ann.open_tab("/sorting", browser: "phone")
    expect phone.value("Good") == "60" and phone.value("Rejected") == "3"
    phone.type("Good", "97")
    phone.click("Release tray")
    expect phone.is_visible("97 good and 3 rejected. Sorted for: Bore oversize. This is final.")
    expect stages(shop) == "claimed"
    phone.click("Release")
    expect phone.is_visible("Released tray 1 of L20: 97 good and 3 rejected.")
    expect phone.is_visible("Nothing to sort") and stages(shop) == "sorted"
  })
}

test "of two people who both see a tray as free, the second is told who has it" with test_tabs {
  play(() => {
    shop = open_shop()
    log_trays(shop, [100])
    fail_tray(shop, 1)
    (anns, bos) = (shop.ann.open_tab("/sorting"), shop.bo.open_tab("/sorting"))
    bos.set_network(:late_request(2s))
    bos.click("Claim tray 1 of L20")
    anns.click("Claim tray 1 of L20")
    expect becomes_true(15s, () => bos.is_visible("ann is already sorting tray 1."))
    expect becomes_true(15s, () => bos.has_text(css(".hold li"), "ann claimed it"))
    expect bos.count(css(".count-card")) == 0 and not bos.is_visible("Hand back tray 1 of L20")
  })
}

test "an inspector frees a tray whose sorter has gone, and the next one starts again"
    with test_tabs {
  play(() => {
    shop = open_shop()
    log_trays(shop, [100])
    fail_tray(shop, 1)
    anns = shop.ann.open_tab("/sorting")
    anns.click("Claim tray 1 of L20")
    anns.type("Good", "60")
    anns.click("Save counts")
    anns_claim = shop.bo.send(Server.jobs.open())[0].jobs[0].claim else panic("Ann has claimed it")
    handing_back = Server.sorting.hand_back(Seen.of(anns_claim))
    expect refusal(() => shop.bo.send(handing_back))
      == "Only an inspector or a supervisor can change someone else's work."

    idas = shop.ida.open_tab("/sorting")
    idas.click("Hand back tray 1 of L20")
    idas.click("Hand it back")
    bos = shop.bo.open_tab("/sorting")
    bos.click("Claim tray 1 of L20")
    expect bos.is_visible("100 parts still to count")

    // A screen that still shows Ann as its sorter can't take it from Bo.
    expect shop.ida.send(handing_back) fails e and e.code == "changed_elsewhere"
  })
}

test "a sorter is told of a second fault that's found while their tray is held" with test_tabs {
  play(() => {
    shop = open_shop()
    log_trays(shop, [100, 100])
    fail_tray(shop, 1)
    fail_tray(shop, 2)
    _ = shop.ida.send(Server.checks.record_failure(shop.lathe, 2, "Burr"))
    tab = shop.ann.open_tab("/sorting")
    tab.click("Claim tray 1 of L20")
    expect tab.is_visible("Look for: Bore oversize; Burr")
  })
}

test "a tray that's logged after two failures is sorted for both, until they're fixed" {
  play(() => {
    shop = open_shop()
    log_trays(shop, [100])
    fail_tray(shop, 1)
    _ = shop.ida.send(Server.checks.record_failure(shop.lathe, 1, "Burr"))
    log_trays(shop, [100])
    fix_lathe(shop)
    log_trays(shop, [100])
    _ = shop.ida.send(Server.checks.record_failure(shop.lathe, 3, "Chatter"))
    look_for = shop.ann.send(Server.jobs.open()).map(hold => hold.look_for.join(", "))
    expect look_for == ["Bore oversize, Burr, Chatter", "Bore oversize, Burr, Chatter", "Chatter"]
  })
}

test "a fault that's found while a sorter is confirming stops the release" with test_tabs {
  play(() => {
    shop = open_shop()
    log_trays(shop, [100])
    fail_tray(shop, 1)
    tab = shop.ann.open_tab("/sorting")
    tab.click("Claim tray 1 of L20")
    tab.type("Good", "100")
    tab.click("Release tray")
    _ = shop.ida.send(Server.checks.record_failure(shop.lathe, 1, "Crack"))

    // The page may have heard of it by then, or not.
    wait(each(0s, 15s))
    tab.click("Release")
    expect stages(shop) == "claimed"
    expect tab.texts(css(".form-error"))
      == ["Another fault has been found. Sort the tray for that too."]
    expect tab.is_visible("Look for: Bore oversize; Crack") and tab.value("Good") == "100"

    tab.type("Good", "99")
    tab.type("Rejected", "1")
    tab.click("Release tray")
    expect tab.has_text(css("dialog"), "Sorted for: Bore oversize; Crack")
    tab.click("Release")
    expect stages(shop) == "sorted"
  })
}
