// A shop in the middle of a shift, with a machine in each condition. It's for looking at the
// screens with `stet eval src/main.stet`, and for the tests that need all of them at once.
import calls { Seen }
import server/scenarios { TestClient, wait }
import ./account { signed_in }
import ./checks
import ./machines
import ./people { invited }
import ./records { Contents, Counts, Setup }
import ./shop { logging, releasing, Shop }
import ./sorting
import ./roles

pub fn busy_shop() -> Shop {
  (supervisor, ida) = (signed_in("admin"), named("ida", "Ida Brandt", :inspector))
  (ann, bo) = (named("ann", "Ann Keller", :operator), named("bo", "Bo Okafor", :operator))
  lathe = add(supervisor, "Citizen L20", "Bone screw M2.4 × 14", 500, 4)
  star = add(supervisor, "Star SR-20", "Contact pin CP-0812", 2_000, 5)
  tornos = add(supervisor, "Tornos DT 13", "Watch stem 401", 1_200, 3)
  tsugami = add(supervisor, "Tsugami B0205", "Valve needle VN-33", 750, 6)
  _ = add(supervisor, "Escomatic D2", "Dowel 1 × 6", 5_000, 8)

  fill(ann, lathe, 4, 500)
  ida.send(Server.checks.record_pass(lathe, 4, "Ø 2.398"))
  fill(bo, star, 6, 2_000)
  ida.send(Server.checks.record_pass(star, 6, ""))
  fill(ann, lathe, 6, 500)
  _ = ida.send(Server.checks.record_failure(lathe, 8, "Thread oversize, Ø 2.431"))
  for (number, rejected) in [(5, 0), (6, 14), (7, 131)] {
    bo.send(Server.sorting.claim_tray(lathe, number))
    bo.send(releasing(bo, lathe, number, Counts { good: 500 - rejected, rejected }))
  }

  ann.send(Server.sorting.claim_tray(lathe, 8))
  bo.send(Server.sorting.claim_tray(lathe, 9))
  fill(bo, star, 6, 2_000)
  fill(ann, tornos, 2, 1_200)
  _ = ida.send(Server.checks.record_failure(tornos, 2, "Burr on the cut-off face"))
  bo.send(Server.machines.record_fix(tornos, Seen.of(1), "New parting blade"))
  fill(ann, tornos, 1, 1_200)
  fill(bo, tsugami, 3, 750)
  ida.send(Server.checks.record_pass(tsugami, 1, "Ø 0.802"))
  Shop { supervisor, ida, ann, bo, lathe }
}

fn named(login: Str, name: account.UserName, role: roles.Role) -> TestClient {
  person = invited(login, role).0
  _ = person.send(Server.account.rename(calls.Edit.of(person.send(Server.account.me()).name, name)))
  person
}

fn add(supervisor: TestClient, name: Str, part: Str, tray_size: Int, check_every: Int) -> Text {
  supervisor.send(Server.machines.add(Setup { name, part, tray_size, check_every }))
}

fn fill(operator: TestClient, machine_id: Str, count: Int, parts: Contents) {
  for _ in 0..count {
    wait(4m)
    operator.send(logging(operator, machine_id, parts))
  }
}
