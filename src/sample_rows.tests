// Rows for the tests that fill the tables by hand.
import ./records { Check, Counts, Machine, Remark, Setup, Sorting, Stamp, Status, Tray, Verdict }
import ./state { State }

pub const setup = Setup { name: "L20", part: "Pin", tray_size: 100, check_every: 3 }
pub const idas_remark = Remark { note: "Done", made: by("ida") }

pub fn by(user_id: Str) -> Stamp { Stamp { by: user_id, at: Moment.epoch() } }

pub fn anns_tray(status: Status) -> Tray {
  Tray { part: "Pin", parts: 100, logged: by("ann"), status }
}

pub fn idas_check(tray: Int, verdict: Verdict, note: Str = "") -> Check {
  Check { tray, verdict, note, made: by("ida") }
}

// The same failure, on a tray that had been released.
pub fn late(check: Check) -> Check { Check { ..check, was_released: true } }

pub fn sorting_by(user_id: Str, failure: Int = 1) -> Sorting {
  Sorting { failure, sorter: by(user_id), counts: Counts { good: 90, rejected: 10 } }
}

// A shop whose one machine, "m", has these trays and checks. It has been fixed since the last one.
pub fn machine_with(statuses: [Status], checks: [Check]) -> State {
  var db = State {}
  db.machines.put("m", Machine { setup })
  for i, status in statuses { db.trays.put(("m", i + 1), anns_tray(status)) }
  for i, check in checks { db.checks.put(("m", i + 1), check) }
  if not checks.is_empty() { db.fixes.put(("m", checks.size), idas_remark) }
  db
}
