import test_tabs { css }
import server/scenarios
import ./checks
import ./trays
import ./main { play }
import ./shop {
  fail_tray, fix_lathe, lathe_now, log_trays, open_shop, pass_tray, refusal, setup_of, stages,
}

with scenarios

test "no two machines have the same name" {
  play(() => {
    shop = open_shop()
    taken = "There's already a machine called L20."
    expect refusal(() => _ = shop.supervisor.send(Server.machines.add(setup_of("l20")))) == taken

    other = shop.supervisor.send(Server.machines.add(setup_of("L32")))
    renaming = Server.machines.set_up(other, Edit.of(setup_of("L32"), setup_of(" L20")))
    expect refusal(() => _ = shop.ida.send(renaming)) == taken
  })
}

test "no two machines have names that read the same" {
  play(() => {
    shop = open_shop()
    _ = shop.supervisor.send(Server.machines.add(setup_of("Star SR-20")))
    alike = setup_of(each("Star  SR-20", "Star SR\u{200b}-20"))
    taken = "There's already a machine called Star SR-20."
    expect refusal(() => _ = shop.supervisor.send(Server.machines.add(alike))) == taken
    renaming = Server.machines.set_up(shop.lathe, Edit.of(setup_of("L20"), alike))
    expect refusal(() => _ = shop.ida.send(renaming)) == taken
  })
}

test "no machine is given a name that's drawn as another's" {
  play(() => {
    shop = open_shop()
    other = shop.supervisor.send(Server.machines.add(setup_of("דנה")))
    alike = setup_of(each("L20\u{2800}", "\u{202e}02L\u{202c}"))
    expect shop.supervisor.send(Server.machines.add(alike)) fails e and e.kind is :invalid
    expect shop.ida.send(Server.machines.set_up(other, Edit.of(setup_of("דנה"), alike))) fails e
      and e.kind is :invalid
  })
}

test "a supervisor adds a machine, retires it and brings it back" with test_tabs {
  play(() => {
    tab = open_shop().supervisor.open_tab("/")
    tab.click("Add machine")
    tab.type("Name", "L3")
    tab.type("Part", "Bone screw")
    tab.type("Parts in a full tray", "0")
    tab.click("Add")
    expect tab.is_visible("Enter a number of parts from 1 to 1,000,000.")
    tab.type("Parts in a full tray", "250")
    tab.click("Add")
    expect tab.texts(css(".machine h2")) == ["L3", "L20"]

    tab.click("L3")
    tab.click("Retire")
    tab.click("Retire L3")
    tab.click("Floor")
    expect tab.texts(css(".machine h2")) == ["L20"]
    tab.click("L3")
    tab.click("Bring back")
    tab.click("Floor")
    expect tab.texts(css(".machine h2")) == ["L3", "L20"]
  })
}

test "an inspector changes a setup, and an operator isn't offered that" with test_tabs {
  play(() => {
    shop = open_shop()
    anns = shop.ann.open_tab("/machines/{shop.lathe}")
    expect not anns.is_visible("Setup") and not anns.is_visible("Retire")

    idas = shop.ida.open_tab("/machines/{shop.lathe}", browser: "bench")
    expect not idas.is_visible("Retire")
    idas.click("Setup")
    idas.type("Part", "Bush")
    idas.click("Save")
    expect test_tabs.becomes_true(
      15s,
      () => anns.is_visible("Bush · 100 a tray · checked every 3 trays"),
    )
  })
}

test "after a fix, a pass releases the new trays and none of the held ones" with test_tabs {
  play(() => {
    shop = open_shop()
    log_trays(shop, [100])
    fail_tray(shop, 1)
    tab = shop.bo.open_tab("/")
    tab.click("Log a tray on L20")
    expect tab.is_visible("This machine is stopped, so the tray will be held for sorting.")
    tab.click(css("dialog .primary"))
    tab.click("Record a fix on L20")
    tab.type("What was done?", "New insert")
    tab.click("Restart machine")
    expect tab.is_visible("Running")

    log_trays(shop, [100])
    expect lathe_now(shop).condition is :first_check_due
    pass_tray(shop, 3)
    expect stages(shop) == "held held passed"
  })
}

test "a fix doesn't answer a failure that its author hasn't seen, or one that's been fixed" {
  play(() => {
    shop = open_shop()
    log_trays(shop, [100, 100])
    fail_tray(shop, 1)
    fail_tray(shop, 2)
    late_fix = Server.machines.record_fix(shop.lathe, Seen.of(1), "New insert")
    expect refusal(() => shop.bo.send(late_fix)) == "There's been another failure since you looked."
    fix_lathe(shop)
    expect refusal(() => shop.bo.send(late_fix)) == "L20 is already running."
  })
}

test "a tray that was to be held doesn't slip in as waiting because a fix overtook it" {
  play(() => {
    shop = open_shop()
    log_trays(shop, [100])
    fail_tray(shop, 1)
    late_tray = Server.trays.log(Seen.of(lathe_now(shop).next), 100)
    fix_lathe(shop)
    expect refusal(() => shop.bo.send(late_tray)).starts_with("A fix has just been recorded")
    expect stages(shop) == "held"
  })
}

test "a second failure hides neither the first one's fault nor its trays" with test_tabs {
  play(() => {
    shop = open_shop()
    log_trays(shop, [100, 100, 100])
    pass_tray(shop, 2)
    fail_tray(shop, 2)
    _ = shop.ida.send(Server.checks.record_failure(shop.lathe, 3, "Burr"))
    both: List<Text> = [
      "Tray 2 failed: Bore oversize",
      "Fetch back trays 1–2.",
      "Tray 3 failed: Burr",
    ]

    tab = shop.ann.open_tab(each(Text("/"), "/machines/{shop.lathe}"))
    expect tab.texts(css(".machine > .alert p")) == both
    tab.click("Record a fix on L20")
    expect tab.texts(css("dialog .alert p")) == both
    tab.type("What was done?", "New boring bar and parting blade")
    tab.click("Restart machine")
    expect lathe_now(shop).condition is :running
  })
}
