// What the log shows about a pilot, and which flights that allows.
import ../share/ladders { Ladders, Point }
import ./evidence { Flight, nearest }
import ./records { StepUp }

// A pilot's own clean flights, including those that a change has withdrawn.
pub data Experience { flights: List<Flight> }

pub spec fn Experience.allows(self, ladders: Ladders, point: Point) -> Bool {
  (ladders.start() is some(level) and ladders.is_within_a_step(level, point))
    or any flight in @flights { ladders.is_within_a_step(flight.point, point) }
}

// The starting level or the flight that a point is within a step of, or none if it's beyond them.
pub fn Experience.basis(self, ladders: Ladders, point: Point) -> Point? {
  claim (result is not none) == @allows(ladders, point)

  if ladders.start() is some(start) and ladders.is_within_a_step(start, point) { return start }
  nearest(@flights, ladders, point)?.point
}

// Whether a single flight has reached all three of the point's figures.
pub fn Experience.has_reached(self, point: Point) -> Bool {
  @flights.any(flight => flight.point.covers(point))
}

// What's new for the pilot about a flight, if it's a step beyond their experience.
pub fn Experience.step_up(self, ladders: Ladders, point: Point) -> StepUp? {
  if @has_reached(point) { return none }
  StepUp.between(try @basis(ladders, point), point)
}
