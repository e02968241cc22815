// The people and the shortcuts that the scenes share.
import calls { CallError }
import server/scenarios { TestClient }
import ./account { signed_in }
import ./people { invited }
import ./records { Setup }
import ./machines

// Ann and Bo are operators, and Ida is an inspector. `lathe` is the id of the machine L20.
pub data Shop {
  supervisor: TestClient,
  ida: TestClient,
  ann: TestClient,
  bo: TestClient,
  lathe: Text,
}

pub fn open_shop() -> Shop {
  supervisor = signed_in("admin")
  lathe = supervisor.send(Server.machines.add(setup_of("L20")))
  Shop {
    supervisor,
    ida: invited("ida", :inspector).0,
    ann: invited("ann").0,
    bo: invited("bo").0,
    lathe,
  }
}

pub fn setup_of(name: Str) -> Setup { Setup { name, part: "Pin", tray_size: 100, check_every: 3 } }

// Returns what the server says to a call that it refuses, or "" if it accepts it.
pub fn refusal(call: fn() fails CallError) -> Text {
  call() catch e { return e.message }
  ""
}
