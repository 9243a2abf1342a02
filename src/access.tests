import server/access_test { Customer }
import server/scenarios { anonymous }
import server/two_worlds
import ./account { joined, signed_in }
import ./main { play }
import ./people { invited }

// The whole club works on the same records, so this tests the roles. It finds each export by
// itself.
test "each role is refused what isn't theirs" with scenarios {
  set_time_limit(5m)
  access_test.run(play, set_up_users, [:shared("/*")])
}

// This plays a scene twice, changing only a secret, and fails if any route then sends an outsider
// something different.
test "only an engineer can tell what a member's email address is" with scenarios {
  set_time_limit(5m)
  two_worlds.run(play, worlds => {
    (admin, (bo, _)) = (signed_in("admin"), invited("bo", :crew))
    _ = worlds.secretly_either(
      owner: admin,
      outsiders: [bo, anonymous()],
      () => admin.post_call(Server.people.invite("Ann", "ann@example.com", :supporter)),
      () => admin.post_call(Server.people.invite("Ann", "amy@example.com", :supporter)),
    )
  })
}

// What a role may use comes after `except`, so that a route that's added later is refused too.
const open_routes = """
  /_calls/account/* /_calls/chart/get /_calls/reset/* /_calls/session /_calls/sign_out
  """

const crew_routes = """
  /_calls/cards/* /_calls/field/* /_calls/changes/list /_calls/parts/list /_calls/parts/overview
  /_calls/flight_log/* /_calls/test_plan/get
  """

// This is called twice, on one server.
fn set_up_users(name: Str) -> Customer {
  (supporter, signed_out, engineer) = (joined(name), joined("old-{name}"), signed_in("admin"))
  expect signed_out.post("/_calls/sign_out", "").status() == 204
  (crew, _) = invited("crew-{name}", :crew)
  Customer {
    people: [engineer, copy crew, copy supporter],
    refused: [
      (signed_out, "/_calls/account/me"),
      (supporter, "/_calls/* except {open_routes}"),
      (crew, "/_calls/* except {open_routes} {crew_routes}"),
    ],
  }
}
