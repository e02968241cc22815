// The people and the shortcuts that the scenes share.
import calls { CallError, Edit, ExportCall, Seen }
import server/scenarios { TestClient }
import ./account { signed_in }
import ./people { invited }
import ./records { Contents, Count, Counts, Reason, Setup }
import ./floor { Standing }
import ./trays
import ./bookings { Arrival, Booked }
import ./checks
import ./corrections
import ./jobs
import ./machines
import ./sign_offs
import ./sorting
import ./story

// Ann and Bo are operators, and Ida is an inspector. `lathe` is the id of the machine L20.
pub data Shop {
  supervisor: TestClient,
  ida: TestClient,
  ann: TestClient,
  bo: TestClient,
  lathe: Text,
}

pub fn open_shop() -> Shop {
  supervisor = signed_in("admin")
  lathe = supervisor.send(Server.machines.add(setup_of("L20")))
  Shop {
    supervisor,
    ida: invited("ida", :inspector).0,
    ann: invited("ann").0,
    bo: invited("bo").0,
    lathe,
  }
}

pub fn setup_of(name: Str) -> Setup { Setup { name, part: "Pin", tray_size: 100, check_every: 3 } }

pub fn lathe_now(shop: Shop) -> Standing { shop.ann.send(Server.floor.one(shop.lathe)) }

// The call that logs the tray which this person now sees as the machine's next.
pub fn logging(person: TestClient, machine_id: Str, parts: Contents) -> ExportCall<()> {
  Server.trays.log(Seen.of(person.send(Server.floor.one(machine_id)).next), parts)
}

// Has Ann log a tray of each size on L20.
pub fn log_trays(shop: Shop, sizes: [Contents]) {
  for parts in sizes { shop.ann.send(logging(shop.ann, shop.lathe, parts)) }
}

// The faults that the sorting list now gives a tray.
pub fn faults_shown(person: TestClient, machine_id: Str, tray: Int) -> Seen<List<Text>> {
  hold = person.send(Server.jobs.open())
    .first_where(it => it.machine_id == machine_id and it.jobs.any(job => job.number == tray))
  Seen.of(hold?.look_for else [])
}

// The call that releases a tray, sorted for those faults.
pub fn releasing(person: TestClient, machine_id: Str, tray: Int, counts: Counts) -> ExportCall<()> {
  Server.sorting.release(machine_id, tray, faults_shown(person, machine_id, tray), counts)
}

pub fn pass_tray(shop: Shop, tray: Int) {
  shop.ida.send(Server.checks.record_pass(shop.lathe, tray, ""))
}

pub fn fail_tray(shop: Shop, tray: Int, fault: Reason = "Bore oversize") {
  _ = shop.ida.send(Server.checks.record_failure(shop.lathe, tray, fault))
}

// Has Bo claim, count and release a tray.
pub fn sort_tray(shop: Shop, tray: Int, good: Count, rejected: Count) {
  shop.bo.send(Server.sorting.claim_tray(shop.lathe, tray))
  shop.bo.send(releasing(shop.bo, shop.lathe, tray, Counts { good, rejected }))
}

// The same for each of these trays of 100 parts.
pub fn sort_trays(shop: Shop, numbers: [Int]) {
  for tray in numbers { sort_tray(shop, tray, 90, 10) }
}

// Trays 1–2 have passed. Check 2 found "Burr", trays 3–4 were sorted for it at 90 good and 10
// rejected, and the machine is fixed.
pub fn after_first_batch() -> Shop {
  shop = open_shop()
  log_trays(shop, [100, 100, 100, 100])
  pass_tray(shop, 2)
  fail_tray(shop, 4, fault: "Burr")
  sort_trays(shop, [3, 4])
  fix_lathe(shop)
  shop
}

// After that, check 4 found "Bore" in tray 5, which lists trays 3–6 and holds 7–8.
pub fn the_recall() -> Shop {
  shop = after_first_batch()
  log_trays(shop, [100, 100, 100, 100])
  pass_tray(shop, 6)
  fail_tray(shop, 5, fault: "Bore")
  shop
}

// Check 4 found "Burr" and lists trays 5–6. After its fix, check 5 found "Bore" and lists 3–6.
pub fn two_lists() -> Shop {
  shop = open_shop()
  log_trays(shop, List.filled(6, 100))
  for tray in [2, 4, 6] { pass_tray(shop, tray) }
  fail_tray(shop, 6, fault: "Burr")
  fix_lathe(shop)
  fail_tray(shop, 4, fault: "Bore")
  shop
}

pub fn sign_off_list(shop: Shop, failure: Int) {
  shop.ida.send(Server.sign_offs.sign_off(shop.lathe, failure, "Shipped"))
}

// The call that books in these trays as their screens now show them, even one that isn't out.
pub fn booking(person: TestClient, machine_id: Str, numbers: [Int]) -> ExportCall<()> {
  arrivals = numbers.map(number => {
    person.send(Server.story.of_tray(machine_id, number)).arrival
      else Arrival { number, parts: 100, first_list: 1 }
  })

  Server.bookings.book_in(machine_id, Seen.of(arrivals))
}

pub fn book_trays(shop: Shop, numbers: [Int]) {
  shop.ann.send(booking(shop.ann, shop.lathe, numbers))
}

// The call that cancels a tray's booking as Ida's screen now shows it, or else its first.
pub fn cancelling(shop: Shop, number: Int, note: Reason = "Wrong tray ticked") -> ExportCall<()> {
  booked = shop.ida.send(Server.story.of_tray(shop.lathe, number)).to_cancel
    else Booked { machine_id: shop.lathe, number, times_booked: 1 }
  Server.bookings.cancel(Seen.of(booked), note)
}

pub fn cancel_booking(shop: Shop, number: Int) { shop.ida.send(cancelling(shop, number)) }

// The call that signs a tray off as its screen now shows it, even if it has no warning of its own.
pub fn signing_off(
  person: TestClient,
  machine_id: Str,
  number: Int,
  note: Reason = "Scrapped",
) -> ExportCall<()> {
  events = person.send(Server.story.of_tray(machine_id, number)).events
  times_booked = events.count(event => event.what is :booked_in(_, _))
  Server.sign_offs.sign_off_tray(Seen.of(Booked { machine_id, number, times_booked }), note)
}

pub fn recount_tray(shop: Shop, tray: Int, parts: Contents, note: Reason = "Weighed it") {
  subject = shop.ida.send(Server.story.of_tray(shop.lathe, tray)).subject
  shop.ida.send(Server.corrections.recount(Seen.of(subject), parts, note))
}

// Each job on the sorting list, as in "3: 90 for Burr and Bore".
pub fn job_lines(shop: Shop) -> List<Text> {
  shop.ann.send(Server.jobs.open()).flat_map(hold => {
    hold.jobs.map(job => Text("{job.number}: {job.parts} for {hold.look_for.join(" and ")}"))
  })
}

pub fn strike_tray(shop: Shop, tray: Int) {
  subject = shop.ida.send(Server.story.of_tray(shop.lathe, tray)).subject
  shop.ida.send(Server.corrections.strike_out(Seen.of(subject), "Logged twice"))
}

pub fn change_part(shop: Shop, part: Str) {
  change = Edit.of(lathe_now(shop).setup, Setup { ..setup_of("L20"), part })
  _ = shop.ida.send(Server.machines.set_up(shop.lathe, change))
}

pub fn fix_lathe(shop: Shop) {
  failure = lathe_now(shop).unfixed.last() else panic("L20 isn't stopped")
  shop.ann.send(Server.machines.record_fix(shop.lathe, Seen.of(failure.number), "New insert"))
}

// The stages of L20's latest trays, as in "passed waiting".
pub fn stages(shop: Shop) -> Text {
  lathe_now(shop).latest.map(tile => Text(tile.stage.name)).join(" ")
}

// Returns what the server says to a call that it refuses, or "" if it accepts it.
pub fn refusal(call: fn() fails CallError) -> Text {
  call() catch e { return e.message }
  ""
}

pub fn try_claim(shop: Shop, person: TestClient, number: Int) -> Text {
  refusal(() => person.send(Server.sorting.claim_tray(shop.lathe, number)))
}
