// No mutation can save these rows, so the tests put them in by hand, as a faulty build might have.
import ./records { Check, Stamp, Status, Tray, Verdict }

const stamp = Stamp { by: "ida", at: Moment.epoch() }

fn tray_that_is(status: Status) -> Tray { Tray { part: "Pin", parts: 100, logged: stamp, status } }
fn check_of(tray: Int, verdict: Verdict) -> Check { Check { tray, verdict, note: "", made: stamp } }

test "rows are only accepted if they're numbered from 1 with no gap" {
  (numbers, is_accepted): (List<Int>, Bool) = each(
    ([], true),
    ([1, 2, 3], true),
    ([2], false),
    ([0, 1], false),
    ([1, 3], false),
    ([1, 2, 4, 5], false),
  )

  var db = State {}
  for key in [(Text("a"), 1), (Text("z"), 1)] + numbers.map(number => (Text("m"), number)) {
    db.trays.put(key, tray_that_is(:waiting))
    db.checks.put(key, check_of(1, :failed))
  }

  expect are_numbered(db.trays) == is_accepted and are_numbered(db.checks) == is_accepted
}
