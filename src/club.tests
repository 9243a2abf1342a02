// Clubs for scenes to start from.
import calls { Edit, Seen }
import server/scenarios { TestClient }
import ../share/ladders { Axis, Point, sample_ladders, Step, Wind }
import ../share/status { Status }
import ./account { signed_in }
import ./changes { Withdrawal }
import ./example_plan
import ./field { Outcome }
import ./flight_log
import ./parts
import ./people { invited }
import ./pilots { PilotName }
import ./test_plan { LadderForm }

// The crew's account is Kim's. Pilots have no accounts, and the helpers take them by the name that
// they were added with. A card goes to the first of them, unless it says otherwise.
pub data Club { engineer: TestClient, crew: TestClient, pilot_ids: Map<Text, Text> = Map() }

fn club_with(pilot_names: [Str]) -> Club {
  var club = Club { engineer: signed_in("admin"), crew: invited("kim", :crew).0 }
  for name in pilot_names { club.add_pilot(name) }
  club
}

// This has share/ladders.tests' ladders.
pub fn new_club(pilots: [Str] = ["Pia"]) -> Club {
  club = club_with(pilots)
  for name in ["Frame", "Chain", "Propeller", "Spar", "Elevator", "Rudder", "Saddle"] {
    _ = club.engineer.send(Server.parts.add(name))
  }

  for axis in Axis.all { club.set_ladder(axis, sample_ladders().along(axis).steps) }
  club
}

// This has the ladders in example_plan.stet.
pub fn example_club(pilots: [Str] = ["Pia"]) -> Club {
  club = club_with(pilots)
  club.engineer.send(Server.example_plan.load())
  club
}

pub fn Club.add_pilot(edit self, name: Str) {
  @pilot_ids[name] = @engineer.send(Server.pilots.add(PilotName(name)))
}

pub fn Club.pilot_id(self, name: Str?) -> Text {
  wanted = name else return @pilot_ids.values()[0]
  @pilot_ids.get(wanted) else "no-such-pilot"
}

pub fn Club.part_id(self, name: Str) -> Text {
  @engineer.send(Server.parts.list()).first_where(part => part.name == name)?.id else "no-such-part"
}

// These steps have their parts' names in place of ids.
pub fn Club.set_ladder(self, axis: Axis, steps: [Step]) {
  saved = LadderForm { steps: @engineer.send(Server.test_plan.get()).along(axis).steps }
  typed = steps.map(step => Step { ..step, parts: step.parts.map(name => @part_id(name)) })
  _ = @engineer.send(Server.test_plan.save(axis, Edit.of(saved, LadderForm { steps: typed })))
}

// Saves a ladder with an edit made to its steps, which have their parts' ids.
pub fn Club.edit_ladder(self, axis: Axis, make_edit: fn(edit List<Step>)) {
  saved = LadderForm { steps: @engineer.send(Server.test_plan.get()).along(axis).steps }
  var typed = copy saved
  make_edit(edit typed.steps)
  _ = @engineer.send(Server.test_plan.save(axis, Edit.of(saved, typed)))
}

pub fn Club.offered(self, wind: Wind = 0, to: Str? = none) -> List<Point> {
  @crew.send(Server.field.offers(wind, @pilot_id(to))).map(offer => offer.point)
}

pub fn Club.issue(self, point: Point, wind: Wind = 1, to: Str? = none) -> Int {
  @crew.send(Server.field.issue(point, wind, @pilot_id(to)))
}

// Presses Clean, Troubled or Scrub at the field.
pub fn Club.record(self, number: Int, outcome: Outcome, note: Str = "Seen from the chase bike.") {
  recorded = @crew.send(Server.field.record(Seen.of(number), outcome, note, :field))
  expect recorded is :saved
}

// Reports trouble from a closed card's own page.
pub fn Club.report(self, number: Int, note: Str = "A crack.") {
  recorded = @crew.send(Server.field.record(Seen.of(number), :troubled, note, :own_page))
  expect recorded is :saved
}

pub fn Club.hand_over(self, number: Int, to: Str) -> Int {
  @crew.send(Server.field.hand_over(Seen.of(number), @pilot_id(to)))
}

pub fn Club.fly_cleanly(self, points: [Point], by: Str? = none) {
  for point in points { @record(@issue(point, to: by), :clean) }
}

pub fn Club.set_retired(self, pilot_name: Str, is_retired: Bool) {
  @engineer.send(Server.pilots.set_retired(@pilot_id(pilot_name), is_retired))
}

// Where each card stands, oldest first.
pub fn Club.statuses(self) -> List<Status> {
  @crew.send(Server.flight_log.list()).map(line => line.status)
}

pub fn Club.change(self, part: Str, what: Str = "Replaced.") -> Withdrawal {
  @engineer.send(Server.changes.add(@part_id(part), what))
}
