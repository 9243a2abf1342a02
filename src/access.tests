import calls { Edit, Seen }
import server/access_test { Customer }
import server/scenarios { anonymous, Reply, TestClient }
import server/two_worlds
import ../share/ladders { at, Axis, step }
import ./account { joined, signed_in }
import ./changes
import ./club { Club, new_club }
import ./field
import ./main { play }
import ./people { invited }
import ./test_plan { LadderForm }
import ./parts
import ./example_plan

// The whole club works on the same records, so this tests the roles. It finds each export by
// itself.
test "each role is refused what isn't theirs" with scenarios {
  set_time_limit(5m)
  access_test.run(play, set_up_users, [
    :shared("/*"),
    // This only works before the set-up has added anything, so example_plan.tests tries each role.
    :untested("/_calls/example_plan/load"),
  ])
}

// This plays a scene twice, changing only a secret, and fails if any route then sends an outsider
// something different.
test "only an engineer can tell what a member's email address is" with scenarios {
  set_time_limit(5m)
  two_worlds.run(play, worlds => {
    club = new_club()
    _ = club.issue(at(7, 0.5, 50))
    Club { engineer: admin, crew, pilot_ids: _ } = club
    _ = worlds.secretly_either(
      owner: admin,
      outsiders: [crew, anonymous()],
      () => admin.post_call(Server.people.invite("Ann", "ann@example.com", :supporter)),
      () => admin.post_call(Server.people.invite("Ann", "amy@example.com", :supporter)),
    )
    try_to_write(crew)
  })
}

test "only the crew can tell who flew, or what was written" with scenarios {
  set_time_limit(5m)
  two_worlds.run(play, worlds => {
    (club, supporter) = (new_club(), joined("sam"))
    _ = worlds.secretly_either(
      owner: club.crew,
      outsiders: [supporter, anonymous()],
      () => have_a_bad_day(club, "Mo", "The pilot froze."),
      () => have_a_bad_day(club, "Noor", "A wing runner tripped."),
    )
    try_to_write(supporter)
  })
}

test "only the crew can tell what a pilot's experience is" with scenarios {
  set_time_limit(5m)
  two_worlds.run(play, worlds => {
    (club, supporter) = (new_club(pilots: ["Pia", "Noor"]), joined("sam"))
    club.fly_cleanly([at(7, 0.5, 50)], by: "Pia")

    // The same flight is a repeat for one of them, and a new step for the other.
    _ = worlds.secretly_either(
      owner: club.crew,
      outsiders: [supporter, anonymous()],
      () => fly_twice(club, "Pia"),
      () => fly_twice(club, "Noor"),
    )
    try_to_write(supporter)
  })
}

// Leaves the second card open.
fn fly_twice(club: Club, pilot_name: Str) -> Reply {
  club.fly_cleanly([at(7, 0.5, 50)], by: pilot_name)
  club.crew.post_call(Server.field.issue(at(7, 1, 50), 1, club.pilot_id(pilot_name)))
}

fn have_a_bad_day(take club: Club, pilot_name: Str, story: Str) -> Reply {
  club.fly_cleanly([at(6, 1, 50)])
  club.add_pilot(pilot_name)
  club.record(club.issue(at(7, 0.5, 50), to: pilot_name), :troubled, note: story)
  club.engineer.post_call(Server.changes.add(club.part_id("Spar"), story))
}

// two_worlds can't make up arguments for these calls, whose refusals might leak too.
fn try_to_write(outsider: TestClient) {
  _ = outsider.post_call(Server.field.issue(at(7, 0.5, 50), 1, "sam"))
  _ = outsider.post_call(Server.field.hand_over(Seen.of(1), "sam"))
  _ = outsider.post_call(Server.example_plan.load())
  typed = Edit.of(LadderForm { steps: [] }, LadderForm { steps: [step(6, 3)] })
  _ = outsider.post_call(Server.test_plan.save(:speed, typed))
}

// What a role may use comes after `except`, so that a route that's added later is refused too.
const open_routes = """
  /_calls/account/* /_calls/chart/get /_calls/reset/* /_calls/session /_calls/sign_out
  """

const crew_routes = """
  /_calls/cards/* /_calls/field/* /_calls/changes/list /_calls/parts/list /_calls/parts/overview
  /_calls/flight_log/* /_calls/pilots/choices /_calls/pilots/list /_calls/test_plan/get
  """

// This is called twice, on one server.
fn set_up_users(name: Str) -> Customer {
  (supporter, signed_out, engineer) = (joined(name), joined("old-{name}"), signed_in("admin"))
  expect signed_out.post("/_calls/sign_out", "").status() == 204
  (crew, _) = invited("crew-{name}", :crew)
  var club = Club { engineer, crew }
  club.add_pilot("{name}'s pilot")
  part: Text = "{name}'s wing"
  _ = engineer.send(Server.parts.add(part))
  for axis in Axis.all { club.set_ladder(axis, [step(1, 3, [part]), step(2, 3)]) }
  club.fly_cleanly([at(2, 1, 1)])
  club.record(club.issue(at(2, 2, 1)), :scrubbed)
  _ = club.change(part)
  Customer {
    people: [engineer, copy crew, copy supporter],
    refused: [
      (signed_out, "/_calls/account/me"),
      (supporter, "/_calls/* except {open_routes}"),
      (crew, "/_calls/* except {open_routes} {crew_routes}"),
    ],
  }
}
