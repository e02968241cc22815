import test_tabs
import server/scenarios { anonymous }
import ./account { joined }
import ./main { play }

test "a new shop has no machines, and a visitor can't ask" with scenarios, test_tabs {
  play(() => {
    expect joined("ann").open_tab("/").is_visible("No machines yet")
    expect anonymous().send(Server.floor.machines()) fails e and e.kind is :signed_out
  })
}
