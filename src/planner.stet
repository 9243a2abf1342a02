// Chooses which flights to offer. `terms.of` has the last word on each.
import ../share/ladders { Amount, Axis, Ladder, Ladders, Point, point_by, Wind }
import ./evidence { Evidence, Flight }
import ./experience { Experience }
import ./terms { Terms }

pub type Purpose = retry(card: Int) | step(axis: Axis) | repeat

// `new_for_pilot` is the ladder of a step that's new only for the pilot, which a retry can be too.
pub data Offer {
  point: Point,
  purpose: Purpose,
  builds_on: Int?,
  max_wind: Wind,
  new_for_pilot: Axis?,
}

// This agrees with what the flight's card will show as new.
pub fn Offer.new(point: Point, card: Terms) -> Offer {
  new_ladder = if card.step_up is some(step) { some(step.axis) } else { card.pilot_step?.axis }
  Offer {
    point,
    purpose: if new_ladder is some(axis) { :step(axis) } else { :repeat },
    builds_on: card.builds_on,
    max_wind: card.max_wind,
    new_for_pilot: card.pilot_step?.axis,
  }
}

type Planner {
  ladders: Ladders,
  known: Evidence,
  experience: Experience,
  wind: Wind,
  offers: List<Offer> = [],
}
  claim every offer in @offers { allows(@ladders, @known, @experience, offer.point, @wind) }

spec fn allows(
  ladders: Ladders,
  known: Evidence,
  experience: Experience,
  point: Point,
  wind: Wind,
) -> Bool {
  known.allows(ladders, point, wind) and experience.allows(ladders, point)
}

// Whether a flight is a new step for the aircraft or for the pilot.
pub fn is_new(ladders: Ladders, known: Evidence, experience: Experience, point: Point) -> Bool {
  // The planner and its claims both call this, so only this claim would notice a slip in it.
  spec is_unproven = every flight in known.clean { not flight.point.covers(point) }
  spec is_unflown = every flight in experience.flights { not flight.point.covers(point) }
  claim result == (ladders.start() != point and (is_unproven or is_unflown))

  ladders.start() != point and not (experience.has_reached(point) and known.proves(point))
}

// The first offer is the one that's recommended. Trouble comes first, then a step on each ladder
// for the aircraft or else for the pilot, and last a flight with nothing new in it.
pub fn offers(
  ladders: Ladders,
  known: Evidence,
  experience: Experience,
  wind: Wind,
) -> List<Offer> {
  claim every offer in result { allows(ladders, known, experience, offer.point, wind) }

  // The crew are only told that nothing can be flown if that's so.
  claim every point: Point {
    if allows(ladders, known, experience, point, wind) { not result.is_empty() }
  }

  claim every point: Point {
    if allows(ladders, known, experience, point, wind)
        and is_new(ladders, known, experience, point) {
      any offer in result { is_new(ladders, known, experience, offer.point) }
    }
  }

  start = ladders.start() else return []
  var planner = Planner { ladders, known, experience, wind }, bases = Set.of([start])
  for flight in known.clean {
    invariant bases.has(start)

    bases.add(flight.point)
  }

  for trouble in reverse known.troubles {
    invariant identical(planner, Planner {
      ladders,
      known,
      experience,
      wind,
      offers: planner.offers,
    })

    if rounded_up(ladders, trouble.point) is some(point) {
      planner.offer_furthest([point], retry: trouble.number)
    }
  }

  grid = ladders.points()
  new_points = grid.filter(point => is_new(ladders, known, experience, point))
  planner.offer_aircraft_steps(bases, new_points)
  planner.offer_pilot_steps(new_points)
  planner.offer_some_step(new_points)
  planner.offer_repeat(bases, grid)

  prove every point: Point {
    if allows(ladders, known, experience, point, wind)
        and is_new(ladders, known, experience, point) {
      new_points.has(point)
    }
  }

  prove every point: Point {
    if known.allows(ladders, point, wind) { known.allows(ladders, start, wind) }
  } by {
    start_is_allowed(ladders, known, point, wind)
  }

  planner.offers
}

// If any flight is allowed, so is the starting level.
proof fn start_is_allowed(ladders: Ladders, known: Evidence, point: Point, wind: Wind) {
  require known.allows(ladders, point, wind)
  claim ladders.start() is some(start) and known.allows(ladders, start, wind)
}

fn Planner.offer_aircraft_steps(edit self, bases: Set<Point>, new_points: [Point]) {
  claim identical(self, Planner { ..old self, offers: @offers })

  ahead = Axis.all
    .flat_map(axis => points_from(bases, @ladders, @wind, axis))
    .filter(point => not @known.proves(point))

  // A point can be a step up different ladders from different flights. Its card names just one, so
  // that's the ladder that it's offered on.
  steps = fitted(ahead, new_points, point => @experience.basis(@ladders, point) is not none)
    .filter(point => not @known.proves(point))
    .filter_map(point => @offer_for(point))
  for axis in furthest_behind_first(@ladders, @known.clean) {
    @offer_furthest(
      steps.filter(step => step.purpose == Purpose.step(axis)).map(step => step.point)
    )
  }
}

fn Planner.offer_pilot_steps(edit self, new_points: [Point]) {
  claim identical(self, Planner { ..old self, offers: @offers })

  steps = new_points
    .filter(point => @known.proves(point))
    .map(point => (point, @experience.step_up(@ladders, point)?.axis))
  for axis in furthest_behind_first(@ladders, @experience.flights) {
    if @offers.any(offer => offer.purpose == Purpose.step(axis)) { continue }
    @offer_furthest(steps.filter(step => step.1 == axis).map(step => step.0))
  }
}

// Trouble may have held back every step from the furthest flights, and left one lower down.
fn Planner.offer_some_step(edit self, new_points: [Point]) {
  proved require every point in new_points { is_new(@ladders, @known, @experience, point) }
  claim identical(self, Planner { ..old self, offers: @offers })
  claim every point in new_points {
    if allows(@ladders, @known, @experience, point, @wind) {
      any offer in @offers { is_new(@ladders, @known, @experience, offer.point) }
    }
  }

  if @offers.any(offer => is_new(@ladders, @known, @experience, offer.point)) { return }
  @offer_furthest(new_points)
}

fn Planner.offer_repeat(edit self, bases: Set<Point>, grid: [Point]) {
  claim identical(self, Planner { ..old self, offers: @offers })
  claim every offer in old @offers { @offers.has(offer) }
  claim if @ladders.start() is some(start)
      and bases.has(start)
      and @known.allows(@ladders, start, @wind) {
    not @offers.is_empty()
  }

  flown = points_from(bases, @ladders, @wind, none)
  repeats = fitted(flown, grid, point => not is_new(@ladders, @known, @experience, point))
  prove if @ladders.start() is some(start)
      and bases.has(start)
      and @known.allows(@ladders, start, @wind) {
    point_from(start, @ladders, @wind, none) == start
      and repeats.has(start)
      and @experience.allows(@ladders, start)
  }

  @offer_furthest(repeats)
}

// The wanted points that fit, after any others that fit and lie below one that doesn't.
fn fitted(wanted: [Point], others: [Point], fits: fn(Point) -> Bool) -> List<Point> {
  claim every point in wanted {
    if fits(point) { result.has(point) }
  }

  too_far = wanted.filter(point => not fits(point))
  lower = others.filter(point => too_far.any(it => it.covers(point)))
  (lower + wanted).filter(point => fits(point))
}

// Offers the point that's the most steps from the start, among those that are allowed.
fn Planner.offer_furthest(edit self, points: [Point], retry: Int? = none) {
  claim identical(self, Planner { ..old self, offers: @offers })
  claim every offer in old @offers { @offers.has(offer) }
  claim every point in points {
    if allows(@ladders, @known, @experience, point, @wind) {
      any offer in @offers { points.has(offer.point) }
    }
  }

  sorted = points.sorted_by(point => steps_from_start(@ladders, point))
  for i, point in reverse sorted {
    invariant identical(self, old self)
    invariant every tried in sorted[i..] {
      if allows(@ladders, @known, @experience, tried, @wind) {
        any offer in @offers { offer.point == tried }
      }
    }

    if @offers.any(offer => offer.point == point) { continue }
    var offer = @offer_for(point) else continue
    if retry is some(card) { offer.purpose = :retry(card) }
    @offers.push(offer)
    return
  }
}

fn Planner.offer_for(self, point: Point) -> Offer? {
  claim (result is not none) == allows(@ladders, @known, @experience, point, @wind)
  claim if result is some(offer) { offer.point == point }

  card = terms.of(@ladders, @known, @experience, point, @wind) catch _ { return none }
  Offer(point, card)
}

fn points_from(bases: Set<Point>, ladders: Ladders, wind: Wind, raised: Axis?) -> List<Point> {
  claim every base in bases {
    if point_from(base, ladders, wind, raised) is some(point) { result.has(point) }
  }

  var points = List<Point>()
  for base in bases {
    invariant every done in bases {
      if not _rest.has(done) and point_from(done, ladders, wind, raised) is some(point) {
        points.has(point)
      }
    }

    if point_from(base, ladders, wind, raised) is some(point) { points.push(point) }
  }

  points
}

// Goes a step up the `raised` ladder, and as far down the others as the wind needs.
fn point_from(base: Point, ladders: Ladders, wind: Wind, raised: Axis?) -> Point? {
  // The starting level can be repeated in any wind that it allows.
  claim if raised is none and ladders.start() == base {
    if ladders.max_wind(base) is some(limit) and wind <= limit { result == base }
  }

  point_by(axis => {
    (steps, flown) = (ladders.along(axis).steps, base.along(axis))
    if raised == axis {
      return steps.first_where(step => step.amount > flown)?.amount
    }

    too_windy = steps.find_where(step => wind > step.max_wind) else steps.size
    steps[..too_windy].last_where(step => step.amount <= flown)?.amount
  })
}

fn rounded_up(ladders: Ladders, point: Point) -> Point? {
  point_by(
    axis => ladders.along(axis).steps.first_where(step => step.amount >= point.along(axis))?.amount
  )
}

fn steps_climbed(ladder: Ladder, amount: Amount) -> Int {
  ladder.steps.find_last_where(step => step.amount <= amount) else 0
}

fn steps_from_start(ladders: Ladders, point: Point) -> Int {
  Axis.all.sum(axis => steps_climbed(ladders.along(axis), point.along(axis)))
}

fn furthest_behind_first(ladders: Ladders, flights: [Flight]) -> List<Axis> {
  Axis.all.sorted_by(axis => progress(ladders, flights, axis))
}

// How much of a ladder these flights have climbed, in thousandths.
fn progress(ladders: Ladders, flights: [Flight], axis: Axis) -> Int {
  ladder = ladders.along(axis)
  best = flights.map(flight => steps_climbed(ladder, flight.point.along(axis))).max() else 0
  best * 1000 / max(1, ladder.steps.size - 1)
}
