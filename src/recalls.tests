// A failure calls back the sorted trays around it, unless they were sorted for its fault.
import calls { Edit }
import server/scenarios { kill, start }
import ./machines
import ./main { play }
import ./records { Setup }
import ./reports
import ./shop {
  fail_tray, fix_lathe, lathe_now, log_trays, open_shop, pass_tray, setup_of, Shop, sort_trays,
  stages,
}

with scenarios

// Trays 1–2 have passed, 3–4 have been sorted for "Burr", and the machine is fixed. The next check
// is number 3.
fn after_first_batch() -> Shop {
  shop = open_shop()
  log_trays(shop, [100, 100, 100, 100])
  pass_tray(shop, 2)
  fail_tray(shop, 4, fault: "Burr")
  sort_trays(shop, [3, 4])
  fix_lathe(shop)
  shop
}

fn listed_by(shop: Shop, failure: Int) -> List<Int> {
  shop.ann.send(Server.reports.of_failure(shop.lathe, failure)).failure.fetch_back
}

fn change_part(shop: Shop, part: Str) {
  change = Edit.of(lathe_now(shop).setup, Setup { ..setup_of("L20"), part })
  _ = shop.ida.send(Server.machines.set_up(shop.lathe, change))
}

test "a new fault calls back a sorted tray, and the same one in other capitals doesn't" {
  play(() => {
    shop = open_shop()
    log_trays(shop, [100, 100, 100])
    fail_tray(shop, 3, fault: "Bore")
    sort_trays(shop, [2])
    (fault, listed): (Text, List<Int>) = each(("Crack", [2]), ("bore", []), (" Bo\u{ad}re ", []))
    fail_tray(shop, 3, fault: fault)
    expect listed_by(shop, 2) == listed and listed_by(shop, 1).is_empty()
  })
}

test "a tray counts as sorted for a fault that was found while it was held, even after a restart" {
  play(() => {
    shop = open_shop()
    log_trays(shop, [100, 100, 100])
    fail_tray(shop, 3, fault: "Bore")
    fail_tray(shop, 3, fault: "Crack")
    sort_trays(shop, [2])
    kill()
    start([])
    fail_tray(shop, 1, fault: "Crack")
    expect listed_by(shop, 3).is_empty()
  })
}

test "a pass that the failure undoes doesn't shield the sorted trays below it" {
  play(() => {
    shop = after_first_batch()
    log_trays(shop, [100, 100])
    pass_tray(shop, 6)
    (fault, listed): (Text, List<Int>) = each(("Bore", [3, 4, 5, 6]), ("Burr", [5, 6]))
    fail_tray(shop, 5, fault: fault)
    expect listed_by(shop, 4) == listed
    expect shop.ann.send(Server.reports.of_failure(shop.lathe, 4)).last_good?.tray == 2
  })
}

test "a failure on a sorted tray reaches as far as the good tray on each side" {
  play(() => {
    shop = after_first_batch()
    log_trays(shop, [100, 100, 100, 100])
    pass_tray(shop, 6)
    fail_tray(shop, 8, fault: "Length")
    sort_trays(shop, [7, 8])
    fix_lathe(shop)
    (tray, fault, listed): (Int, Text, List<Int>) =
      each((3, "Crack", [3, 4]), (3, "Burr", [3]), (7, "Burr", [7, 8]))
    fail_tray(shop, tray, fault: fault)
    expect listed_by(shop, 5) == listed and lathe_now(shop).last_good?.tray == 6
  })
}

test "a failure on a waiting tray calls back the sorted trays of its own part" {
  play(() => {
    shop = after_first_batch()
    (part, fault, listed): (Text, Text, List<Int>) =
      each(("Pin", "Bore", [3, 4]), ("Pin", "Burr", []), ("Screw", "Bore", []))
    change_part(shop, part)
    log_trays(shop, [100])
    fail_tray(shop, 5, fault: fault)
    expect stages(shop) == "passed passed sorted sorted held" and listed_by(shop, 3) == listed
  })
}
