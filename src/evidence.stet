// What the log shows about the aircraft as it is now, and which flights that allows.
import ../share/ladders { Axis, Ladders, Point, Wind, wind_text }
import ./harms
import ./records { Entry }

pub data Flight { number: Int, point: Point }

// `clean` has the flights that count, and `troubles` those that haven't been cleared.
pub data Evidence { clean: List<Flight>, troubles: List<Flight> }

pub fn flight_of(entry: Entry) -> Flight {
  Flight { number: entry.card.number, point: entry.card.point }
}

pub fn Evidence.new(log: [Entry]) -> Evidence {
  claim every flight in result.clean {
    any entry in log { entry.counts() and flight_of(entry) == flight }
  }

  claim every entry in log {
    if entry.counts() { result.clean.has(flight_of(entry)) }
  }

  claim every flight in result.troubles {
    any entry in log { holds_cards_back(log, entry) and flight_of(entry) == flight }
  }

  claim every entry in log {
    if holds_cards_back(log, entry) { result.troubles.has(flight_of(entry)) }
  }

  clean = log.filter(entry => entry.counts()).map(flight_of)
  troubles =
    log.filter(entry => entry.is_troubled() and entry.stands() and not is_cleared(log, entry))
  Evidence { clean, troubles: troubles.map(flight_of) }
}

spec fn holds_cards_back(log: [Entry], entry: Entry) -> Bool {
  entry.is_troubled()
    and entry.withdrawn_by is none
    and every flight in log { not harms.clears(flight, entry) }
}

// Only a card that's issued once the trouble is known can clear it. It then stays cleared even if
// that flight is withdrawn, so that a change never strands a card which didn't depend on the part.
fn is_cleared(log: [Entry], trouble: Entry) -> Bool {
  claim result == any flight in log { harms.clears(flight, trouble) }

  known_since = trouble.late_trouble?.last_card else trouble.card.number
  log.any(
    later => later.card.number > known_since
      and later.is_clean()
      and later.card.point.covers(trouble.card.point)
  )
}

pub fn Evidence.proves(self, point: Point) -> Bool {
  @clean.any(flight => flight.point.covers(point))
}

// The number of a troubled flight that this point goes past, if there is one.
pub fn Evidence.trouble_before(self, ladders: Ladders, point: Point) -> Int? {
  @troubles.last_where(flight => goes_past(ladders, flight.point, point))?.number
}

pub data Clearance { builds_on: Int?, from: Point, max_wind: Wind }
pub type Refusal = off_the_ladders | too_windy(limit: Wind) | past_trouble(card: Int) | too_far

pub fn Refusal.message(self) -> Text {
  match self {
    :off_the_ladders => "That flight isn't on the ladders as they are now."
    :too_windy(limit) => "That flight may have {wind_text(limit)} of wind at most."
    :past_trouble(card) => "That goes past the trouble on card {card}, which hasn't been cleared."
    :too_far => "That's more than one step beyond any flight that still counts."
  }
}

pub spec fn Evidence.allows(self, ladders: Ladders, point: Point, wind: Wind) -> Bool {
  is_near_start = ladders.start() is some(level) and ladders.is_within_a_step(level, point)
  ladders.max_wind(point) is some(limit)
    and wind <= limit
    and (every flight in @troubles { not goes_past(ladders, flight.point, point) })
    and (is_near_start or any flight in @clean { ladders.is_within_a_step(flight.point, point) })
}

// Decides whether a flight may have a card. Whatever the planner proposes has to pass this.
pub fn Evidence.clear(self, ladders: Ladders, point: Point, wind: Wind) -> Clearance {
  claim succeeds == @allows(ladders, point, wind)
  claim if succeeds {
    ladders.max_wind(point) == result.max_wind
      and ladders.is_within_a_step(result.from, point)
      and match result.builds_on {
        some(number) => any flight in @clean {
          flight.number == number and flight.point == result.from
        }
        none => ladders.start() == result.from
      }
  }

  max_wind = ladders.max_wind(point) else fail Refusal.off_the_ladders
  if wind > max_wind { fail Refusal.too_windy(max_wind) }
  if @trouble_before(ladders, point) is some(card) { fail Refusal.past_trouble(card) }

  if ladders.start() is some(start) and ladders.is_within_a_step(start, point) {
    return Clearance { builds_on: none, from: start, max_wind }
  }

  // A flight that went no further than this one is preferred, since it brings no other parts for
  // the card to depend on.
  near = @clean.filter(flight => ladders.is_within_a_step(flight.point, point))
  basis =
    near.max_by(flight => (point.covers(flight.point), flight.number)) else fail Refusal.too_far
  Clearance { builds_on: basis.number, from: basis.point, max_wind }
}

// If an edit has left the trouble between two steps, the step above it stays open to fly again.
fn goes_past(ladders: Ladders, trouble: Point, point: Point) -> Bool {
  claim result == harms.is_past(ladders, trouble, point)
  claim if ladders.max_wind(trouble) is not none {
    result == (point.covers(trouble) and point != trouble)
  }

  point.covers(trouble) and Axis.all.any(axis => {
    ladders.along(axis).steps.any(step => trouble.along(axis) <= step.amount < point.along(axis))
  })
}
