// What the log shows about the aircraft as it is now, and which flights that allows.
import ../share/ladders { Amount, Axis, Ladders, Point, Wind, wind_text }
import ./harms
import ./records { Entry }

pub data Flight { number: Int, point: Point }

// `capped` is the ladder that its card marked as new.
pub data Trouble { number: Int, point: Point, capped: Axis? }

// `clean` has the flights that count, and `troubles` those that haven't been cleared.
pub data Evidence { clean: List<Flight>, troubles: List<Trouble> }

pub fn flight_of(entry: Entry) -> Flight {
  Flight { number: entry.card.number, point: entry.card.point }
}

pub fn trouble_of(entry: Entry) -> Trouble {
  Trouble { number: entry.card.number, point: entry.card.point, capped: entry.card.step_up?.axis }
}

pub fn Evidence.new(log: [Entry]) -> Evidence {
  claim every flight in result.clean {
    any entry in log { entry.counts() and flight_of(entry) == flight }
  }

  claim every entry in log {
    if entry.counts() { result.clean.has(flight_of(entry)) }
  }

  claim every trouble in result.troubles {
    any entry in log {
      holds_cards_back(log, entry) and trouble_of(entry) == trouble
    }
  }

  claim every entry in log {
    if holds_cards_back(log, entry) { result.troubles.has(trouble_of(entry)) }
  }

  clean = log.filter(entry => entry.counts()).map(flight_of)
  troubles =
    log.filter(entry => entry.is_troubled() and entry.stands() and not is_cleared(log, entry))
  Evidence { clean, troubles: troubles.map(trouble_of) }
}

spec fn holds_cards_back(log: [Entry], entry: Entry) -> Bool {
  entry.is_troubled()
    and entry.withdrawn_by is none
    and every flight in log { not harms.clears(flight, entry) }
}

// Only a card that's issued once the trouble is known can clear it. It then stays cleared even if
// that flight is withdrawn, so that a change never strands a card which didn't depend on the part.
fn is_cleared(log: [Entry], trouble: Entry) -> Bool {
  claim result == any flight in log { harms.clears(flight, trouble) }

  known_since = trouble.late_trouble?.last_card else trouble.card.number
  log.any(
    later => later.card.number > known_since
      and later.is_clean()
      and later.card.point.covers(trouble.card.point)
  )
}

pub fn Evidence.proves(self, point: Point) -> Bool {
  @clean.any(flight => flight.point.covers(point))
}

// The number of a troubled flight that this point goes past, if there is one.
pub fn Evidence.trouble_before(self, ladders: Ladders, point: Point) -> Int? {
  @troubles.last_where(flight => goes_past(ladders, flight.point, point))?.number
}

// The number of a troubled flight whose cap this point is above, if there is one.
pub fn Evidence.cap_below(self, ladders: Ladders, point: Point) -> Int? {
  claim (result is none) == @is_within_caps(ladders, point)

  untried = Axis.all.filter(axis => not @has_reached(axis, point.along(axis)))
  @troubles.last_where(
    trouble => trouble.capped is some(axis)
      and untried.has(axis)
      and is_above_retry(ladders, axis, trouble.point, point)
      and ladders.reach(trouble.point)
  )?.number
}

pub spec fn Evidence.is_within_caps(self, ladders: Ladders, point: Point) -> Bool {
  every trouble in @troubles { not @is_above_cap(ladders, trouble, point) }
}

pub spec fn Evidence.is_above_cap(self, ladders: Ladders, trouble: Trouble, point: Point) -> Bool {
  trouble.capped is some(axis)
    and not @has_reached(axis, point.along(axis))
    and is_above_retry(ladders, axis, trouble.point, point)
    and ladders.reach(trouble.point)
}

pub fn Evidence.has_reached(self, axis: Axis, amount: Amount) -> Bool {
  @clean.any(flight => flight.point.along(axis) >= amount)
}

pub data Approval { builds_on: Int?, from: Point, max_wind: Wind }

pub type Refusal =
  | off_the_ladders
  | too_windy(limit: Wind)
  | past_trouble(card: Int)
  | above_cap(card: Int)
  | too_far
  | retired
  | beyond_experience

pub fn Refusal.message(self, pilot_name: Str) -> Text {
  match self {
    :off_the_ladders => "That flight isn't on the ladders as they are now."
    :too_windy(limit) => "That flight may have {wind_text(limit)} of wind at most."
    :past_trouble(card) => "That goes past the trouble on card {card}, which hasn't been cleared."
    :above_cap(card) => "That step has to wait until the trouble on card {card} has been cleared."
    :too_far => "That's more than one step beyond any flight that still counts."
    :retired => "{pilot_name} is retired. Choose another pilot."
    :beyond_experience => "That's more than one step beyond {pilot_name}'s experience."
  }
}

pub spec fn Evidence.allows(self, ladders: Ladders, point: Point, wind: Wind) -> Bool {
  is_near_start = ladders.start() is some(level) and ladders.is_within_a_step(level, point)
  ladders.max_wind(point) is some(limit)
    and wind <= limit
    and (every flight in @troubles { not goes_past(ladders, flight.point, point) })
    and @is_within_caps(ladders, point)
    and (is_near_start or any flight in @clean { ladders.is_within_a_step(flight.point, point) })
}

// Decides whether a flight may have a card. Whatever the planner proposes has to pass this.
pub fn Evidence.approve(self, ladders: Ladders, point: Point, wind: Wind) -> Approval {
  claim succeeds == @allows(ladders, point, wind)
  claim if succeeds {
    ladders.max_wind(point) == result.max_wind
      and ladders.is_within_a_step(result.from, point)
      and match result.builds_on {
        some(number) => any flight in @clean {
          flight.number == number and flight.point == result.from
        }
        none => ladders.start() == result.from
      }
  }

  max_wind = ladders.max_wind(point) else fail Refusal.off_the_ladders
  if wind > max_wind { fail Refusal.too_windy(max_wind) }
  if @trouble_before(ladders, point) is some(card) { fail Refusal.past_trouble(card) }
  if @cap_below(ladders, point) is some(card) { fail Refusal.above_cap(card) }

  if ladders.start() is some(start) and ladders.is_within_a_step(start, point) {
    return Approval { builds_on: none, from: start, max_wind }
  }

  basis = nearest(@clean, ladders, point) else fail Refusal.too_far
  Approval { builds_on: basis.number, from: basis.point, max_wind }
}

// A flight that the point is within a step of. One that went no further than the point is
// preferred, since it brings no other parts for a card to depend on.
pub fn nearest(flights: [Flight], ladders: Ladders, point: Point) -> Flight? {
  near = flights.filter(flight => ladders.is_within_a_step(flight.point, point))
  near.max_by(flight => (point.covers(flight.point), flight.number))
}

fn goes_past(ladders: Ladders, trouble: Point, point: Point) -> Bool {
  claim result == harms.is_past(ladders, trouble, point)
  claim if ladders.max_wind(trouble) is not none {
    result == (point.covers(trouble) and point != trouble)
  }

  point.covers(trouble) and Axis.all.any(axis => is_above_retry(ladders, axis, trouble, point))
}

// Trouble that lies between two steps is flown again at the higher one.
fn is_above_retry(ladders: Ladders, axis: Axis, trouble: Point, point: Point) -> Bool {
  ladders.along(axis).steps.any(step => trouble.along(axis) <= step.amount < point.along(axis))
}
