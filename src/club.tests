// Clubs for scenes to start from.
import calls { Edit, Seen }
import server/scenarios { TestClient }
import ../share/ladders { Axis, Point, sample_ladders, Step, Wind }
import ../share/status { Status }
import ./account { signed_in }
import ./changes { Withdrawal }
import ./example_plan
import ./field { Outcome }
import ./flight_log
import ./parts
import ./people { invited }
import ./pilots { PilotName }
import ./test_plan { LadderForm }

// `pilot` is the id of whoever its cards are issued to.
pub data Club { engineer: TestClient, crew: TestClient, pilot: Text = "" }

// The same club, with a new pilot to fly its cards.
pub fn Club.with_pilot(self, name: PilotName) -> Club {
  Club { ..self, pilot: @engineer.send(Server.pilots.add(name)) }
}

// This has share/ladders.tests' ladders.
pub fn new_club() -> Club {
  club = Club { engineer: signed_in("admin"), crew: invited("bo", :crew).0 }
  for name in ["Frame", "Chain", "Propeller", "Spar", "Elevator", "Rudder", "Saddle"] {
    _ = club.engineer.send(Server.parts.add(name))
  }

  for axis in Axis.all { club.set_ladder(axis, sample_ladders().along(axis).steps) }
  club.with_pilot("Pia")
}

// This has the ladders in example_plan.stet.
pub fn example_club(pilot: PilotName = "Pia") -> Club {
  club = Club { engineer: signed_in("admin"), crew: invited("bo", :crew).0 }
  club.engineer.send(Server.example_plan.load())
  club.with_pilot(pilot)
}

// The example club twice over, with each of its two pilots to fly the cards.
pub fn ann_and_bo() -> (Club, Club) {
  ann = example_club(pilot: "Ann")
  (ann, ann.with_pilot("Bo"))
}

pub fn ann_bo_and_cy() -> (Club, Club, Club) {
  (ann, bo) = ann_and_bo()
  (ann, bo, ann.with_pilot("Cy"))
}

pub fn Club.part_id(self, name: Str) -> Text {
  @engineer.send(Server.parts.list()).first_where(part => part.name == name)?.id else "no-such-part"
}

// These steps have their parts' names in place of ids.
pub fn Club.set_ladder(self, axis: Axis, steps: [Step]) {
  saved = LadderForm { steps: @engineer.send(Server.test_plan.get()).along(axis).steps }
  typed = steps.map(step => Step { ..step, parts: step.parts.map(name => @part_id(name)) })
  _ = @engineer.send(Server.test_plan.save(axis, Edit.of(saved, LadderForm { steps: typed })))
}

// Saves a ladder with an edit made to its steps, which have their parts' ids.
pub fn Club.edit_ladder(self, axis: Axis, make_edit: fn(edit List<Step>)) {
  saved = LadderForm { steps: @engineer.send(Server.test_plan.get()).along(axis).steps }
  var typed = copy saved
  make_edit(edit typed.steps)
  _ = @engineer.send(Server.test_plan.save(axis, Edit.of(saved, typed)))
}

pub fn Club.offered(self, wind: Wind = 0) -> List<Point> {
  @crew.send(Server.field.offers(wind, @pilot)).map(offer => offer.point)
}

pub fn Club.issue(self, point: Point, wind: Wind = 1) -> Int {
  @crew.send(Server.field.issue(point, wind, @pilot))
}

pub fn Club.record(self, number: Int, outcome: Outcome, note: Str = "Seen from the chase bike.") {
  recorded = @crew.send(Server.field.record(Seen.of(number), outcome, note, :field))
  expect recorded is :saved
}

// Reports trouble from a card's own page.
pub fn Club.report(self, number: Int) {
  recorded = @crew.send(Server.field.record(Seen.of(number), :troubled, "A crack.", :own_page))
  expect recorded is :saved
}

// Hands a card to this club's pilot.
pub fn Club.take_over(self, number: Int) -> Int {
  @crew.send(Server.field.hand_over(Seen.of(number), @pilot))
}

pub fn Club.fly_cleanly(self, points: [Point]) {
  for point in points { @record(@issue(point), :clean) }
}

pub fn Club.set_retired(self, is_retired: Bool) {
  @engineer.send(Server.pilots.set_retired(@pilot, is_retired))
}

// Where each card stands, oldest first.
pub fn Club.statuses(self) -> List<Status> {
  @crew.send(Server.flight_log.list()).map(line => line.status)
}

pub fn Club.change(self, part: Str, what: Str = "Replaced.") -> Withdrawal {
  @engineer.send(Server.changes.add(@part_id(part), what))
}
