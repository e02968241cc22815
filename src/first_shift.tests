// The example in README.md, step by step. If this has to change, so does that.
import test_tabs { BrowserTab, css, open_tab }
import server/scenarios
import ./account { sign_in_by_form }
import ./main { play }
import ./screens { held_totals }

// The floor's totals of the parts that are unchecked, and of those that are held.
fn unchecked_and_held(tab: BrowserTab) -> List<Text> {
  tab.click("Floor")
  totals = tab.texts(css(".stats dd:first-of-type"))
  [totals[0], totals[2]]
}

test "the README's example runs as shown" with scenarios, test_tabs {
  play(() => {
    tab = open_tab("/")
    sign_in_by_form(tab, "admin", "a-password")
    tab.click("Add machine")
    tab.type("Name", "L20")
    tab.type("Part", "Pin")
    tab.type("Parts in a full tray", "100")
    tab.click("Add")

    for tray in 1..=4 {
      tab.click("Log a tray on L20")
      tab.click(css("dialog button", text: "Log tray {tray}"))
    }

    expect unchecked_and_held(tab) == ["400 parts", "0 parts"] and tab.is_visible("First check due")

    tab.click("Check L20")
    tab.click("Tray 2")
    tab.click("Pass")
    expect tab.is_visible("Releases trays 1–2: 200 parts")
    tab.click("Record pass")
    expect unchecked_and_held(tab) == ["200 parts", "0 parts"]
    expect tab.screen().contains("Last good: tray 2")

    tab.click("Check L20")
    tab.click("Tray 3")
    tab.click("Fail")
    expect tab.is_visible("Holds trays 3–4: 200 parts")
    tab.type("What should the sorters look for?", "Burr")
    tab.click("Record failure")
    expect held_totals(tab) == ["200 parts", "200 parts", "0", "0"]
      and tab.is_visible("in trays 3–4")

    tab.click("Go to sorting")
    tab.click("Claim tray 3 of L20")
    tab.type("Good", "90")
    expect tab.is_visible("10 parts still to count")
    tab.type("Rejected", "10")
    tab.click("Release tray")
    tab.click("Release")

    tab.click("L20: Burr")
    expect held_totals(tab) == ["200 parts", "100 parts", "90", "10"]
    expect unchecked_and_held(tab) == ["0 parts", "100 parts"]
    expect tab.texts(css(".machine .badge")) == ["Stopped"] and tab.is_visible("Record fix")
  })
}
