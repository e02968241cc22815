import test_tabs { css }
import server/scenarios
import ./main { play }
import ./shop { open_shop, refusal, setup_of }

with scenarios

test "no two machines have the same name" {
  play(() => {
    shop = open_shop()
    taken = "There's already a machine called L20."
    expect refusal(() => _ = shop.supervisor.send(Server.machines.add(setup_of("l20")))) == taken

    other = shop.supervisor.send(Server.machines.add(setup_of("L32")))
    renaming = Server.machines.set_up(other, Edit.of(setup_of("L32"), setup_of(" L20")))
    expect refusal(() => _ = shop.ida.send(renaming)) == taken
  })
}

test "a supervisor adds a machine, retires it and brings it back" with test_tabs {
  play(() => {
    tab = open_shop().supervisor.open_tab("/")
    tab.click("Add machine")
    tab.type("Name", "L3")
    tab.type("Part", "Bone screw")
    tab.type("Parts in a full tray", "0")
    tab.click("Add")
    expect tab.is_visible("Enter a number of parts from 1 to 1,000,000.")
    tab.type("Parts in a full tray", "250")
    tab.click("Add")
    expect tab.texts(css(".machine h2")) == ["L3", "L20"]

    tab.click("L3")
    tab.click("Retire")
    tab.click("Retire L3")
    tab.click("Floor")
    expect tab.texts(css(".machine h2")) == ["L20"]
    tab.click("L3")
    tab.click("Bring back")
    tab.click("Floor")
    expect tab.texts(css(".machine h2")) == ["L3", "L20"]
  })
}

test "an inspector changes a setup, and an operator isn't offered that" with test_tabs {
  play(() => {
    shop = open_shop()
    anns = shop.ann.open_tab("/machines/{shop.lathe}")
    expect not anns.is_visible("Setup") and not anns.is_visible("Retire")

    idas = shop.ida.open_tab("/machines/{shop.lathe}", browser: "bench")
    expect not idas.is_visible("Retire")
    idas.click("Setup")
    idas.type("Part", "Bush")
    idas.click("Save")
    expect test_tabs.becomes_true(
      15s,
      () => anns.is_visible("Bush · 100 a tray · checked every 3 trays"),
    )
  })
}
