// The people and the shortcuts that the scenes share.
import calls { CallError, ExportCall, Seen }
import server/scenarios { TestClient }
import ./account { signed_in }
import ./people { invited }
import ./records { Contents, Counts, Reason, Setup }
import ./floor { Standing }
import ./trays
import ./checks
import ./corrections
import ./jobs
import ./machines
import ./sorting
import ./story

// Ann and Bo are operators, and Ida is an inspector. `lathe` is the id of the machine L20.
pub data Shop {
  supervisor: TestClient,
  ida: TestClient,
  ann: TestClient,
  bo: TestClient,
  lathe: Text,
}

pub fn open_shop() -> Shop {
  supervisor = signed_in("admin")
  lathe = supervisor.send(Server.machines.add(setup_of("L20")))
  Shop {
    supervisor,
    ida: invited("ida", :inspector).0,
    ann: invited("ann").0,
    bo: invited("bo").0,
    lathe,
  }
}

pub fn setup_of(name: Str) -> Setup { Setup { name, part: "Pin", tray_size: 100, check_every: 3 } }

pub fn lathe_now(shop: Shop) -> Standing { shop.ann.send(Server.floor.one(shop.lathe)) }

// The call that logs the tray which this person now sees as the machine's next.
pub fn logging(person: TestClient, machine_id: Str, parts: Contents) -> ExportCall<()> {
  Server.trays.log(Seen.of(person.send(Server.floor.one(machine_id)).next), parts)
}

// Has Ann log a tray of each size on L20.
pub fn log_trays(shop: Shop, sizes: [Contents]) {
  for parts in sizes { shop.ann.send(logging(shop.ann, shop.lathe, parts)) }
}

// The call that releases a tray, sorted for the faults that the sorting list now gives it.
pub fn releasing(person: TestClient, machine_id: Str, tray: Int, counts: Counts) -> ExportCall<()> {
  hold = person.send(Server.jobs.open())
    .first_where(it => it.machine_id == machine_id and it.jobs.any(job => job.number == tray))
  Server.sorting.release(machine_id, tray, Seen.of(hold?.look_for else []), counts)
}

pub fn pass_tray(shop: Shop, tray: Int) {
  shop.ida.send(Server.checks.record_pass(shop.lathe, tray, ""))
}

pub fn fail_tray(shop: Shop, tray: Int, fault: Reason = "Bore oversize") {
  _ = shop.ida.send(Server.checks.record_failure(shop.lathe, tray, fault))
}

// Has Bo claim, count and release each of these trays of 100 parts.
pub fn sort_trays(shop: Shop, numbers: [Int]) {
  for tray in numbers {
    shop.bo.send(Server.sorting.claim_tray(shop.lathe, tray))
    shop.bo.send(releasing(shop.bo, shop.lathe, tray, Counts { good: 90, rejected: 10 }))
  }
}

pub fn strike_tray(shop: Shop, tray: Int) {
  subject = shop.ida.send(Server.story.of_tray(shop.lathe, tray)).subject
  shop.ida.send(Server.corrections.strike_out(Seen.of(subject), "Logged twice"))
}

pub fn fix_lathe(shop: Shop) {
  failure = lathe_now(shop).unfixed.last() else panic("L20 isn't stopped")
  shop.ann.send(Server.machines.record_fix(shop.lathe, Seen.of(failure.number), "New insert"))
}

// The stages of L20's latest trays, as in "passed waiting".
pub fn stages(shop: Shop) -> Text {
  lathe_now(shop).latest.map(tile => Text(tile.stage.name)).join(" ")
}

// Returns what the server says to a call that it refuses, or "" if it accepts it.
pub fn refusal(call: fn() fails CallError) -> Text {
  call() catch e { return e.message }
  ""
}
