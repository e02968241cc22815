import server/access_test { Customer }
import server/scenarios { anonymous }
import server/two_worlds
import ./account { signed_in }
import ./main { play }
import ./people { invited }

// The whole shop works on the same rows, so this is about roles. It finds each export by itself,
// and fails if one lets in a role that isn't listed for it below.
test "each route refuses the roles that may not use it" with scenarios {
  set_time_limit(5m)
  access_test.run(play, set_up_users, [:shared("/*")])
}

// This plays a scene twice, changing only a secret, and fails if any route then sends an outsider
// something different.
test "only a supervisor can tell what someone's email address is" with scenarios {
  set_time_limit(5m)
  two_worlds.run(play, worlds => {
    (supervisor, (bo, _)) = (signed_in("admin"), invited("bo", :inspector))
    _ = worlds.secretly_either(
      owner: supervisor,
      outsiders: [bo, anonymous()],
      () => supervisor.post_call(Server.people.invite("Ann", "ann@example.com", :operator)),
      () => supervisor.post_call(Server.people.invite("Ann", "amy@example.com", :operator)),
    )
  })
}

// Each list says what a role may use, so that a route that's added later is refused too.
const not_for_visitors = """
  /_calls/* except /_calls/account/join /_calls/account/sign_in /_calls/reset/* /_calls/session
  /_calls/sign_out
  """

const not_for_operators = """
  /_calls/* except /_calls/account/* /_calls/reset/* /_calls/session /_calls/sign_out
  /_calls/floor/* /_calls/history/* /_calls/jobs/* /_calls/recalls/* /_calls/reports/*
  /_calls/story/* /_calls/trays/* /_calls/corrections/* /_calls/sorting/*
  /_calls/bookings/book_in /_calls/machines/record_fix
  """

const not_for_inspectors = not_for_operators
  + " /_calls/machines/set_up /_calls/checks/* /_calls/sign_offs/* /_calls/bookings/cancel"

// This is called twice, on one server.
fn set_up_users(name: Str) -> Customer {
  (operator, signed_out, supervisor) =
    (invited(name).0, invited("old-{name}").0, signed_in("admin"))
  expect signed_out.post("/_calls/sign_out", "").status() == 204
  ((inspector, _), (leaver, leaver_id)) =
    (invited("inspector-{name}", :inspector), invited("left-{name}", :supervisor))
  supervisor.send(Server.people.set_disabled(leaver_id, true))
  Customer {
    people: [supervisor, copy inspector, copy operator],
    refused: [
      (signed_out, not_for_visitors),
      (leaver, not_for_visitors),
      (operator, not_for_operators),
      (inspector, not_for_inspectors),
    ],
  }
}
