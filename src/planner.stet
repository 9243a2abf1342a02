// Chooses which flights to offer. `Evidence.clear` has the last word on each.
import ../share/ladders { Amount, Axis, Ladder, Ladders, Point, Wind }
import ./evidence { Evidence }

pub type Purpose = retry(card: Int) | step(axis: Axis) | repeat

pub data Offer { point: Point, purpose: Purpose, builds_on: Int?, max_wind: Wind }

type Planner { ladders: Ladders, known: Evidence, wind: Wind, offers: List<Offer> = [] }
  claim every offer in @offers { @known.allows(@ladders, offer.point, @wind) }

// The first offer is the one that's recommended. Trouble comes first, then a step on each ladder,
// beginning with the one that's furthest behind, and last a flight with nothing new in it.
pub fn offers(ladders: Ladders, known: Evidence, wind: Wind) -> List<Offer> {
  claim every offer in result { known.allows(ladders, offer.point, wind) }

  // The crew are only told that nothing can be flown if that's so.
  claim every point: Point {
    if known.allows(ladders, point, wind) { not result.is_empty() }
  }

  start = ladders.start() else return []
  var planner = Planner { ladders, known, wind }, bases = Set.of([start])
  for flight in known.clean {
    invariant bases.has(start)

    bases.add(flight.point)
  }

  for trouble in reverse known.troubles {
    if rounded_up(ladders, trouble.point) is some(point) {
      planner.offer_furthest([point], :retry(trouble.number))
    }
  }

  // A point can be a step up different ladders from different flights. Its card names just one, so
  // that's the ladder that it's offered on.
  steps = Axis.all
    .flat_map(axis => points_from(bases, ladders, wind, axis))
    .filter(point => not known.proves(point))
    .map(point => (point, purpose_of(ladders, known, point, wind)))
  for axis in Axis.all.sorted_by(axis => progress(ladders, known, axis)) {
    on_axis = steps.filter(step => step.1 == Purpose.step(axis)).map(step => step.0)
    planner.offer_furthest(on_axis, :step(axis))
  }

  repeats = points_from(bases, ladders, wind, none)
  planner.offer_furthest(repeats, :repeat)

  prove every point: Point {
    if known.allows(ladders, point, wind) { known.allows(ladders, start, wind) }
  } by {
    start_is_allowed(ladders, known, point, wind)
  }

  prove if known.allows(ladders, start, wind) { repeats.has(start) }
  planner.offers
}

// If any flight is allowed, so is the starting level.
proof fn start_is_allowed(ladders: Ladders, known: Evidence, point: Point, wind: Wind) {
  require known.allows(ladders, point, wind)
  claim ladders.start() is some(start) and known.allows(ladders, start, wind)
}

// This agrees with what the flight's card will show as new.
fn purpose_of(ladders: Ladders, known: Evidence, point: Point, wind: Wind) -> Purpose {
  clearance = known.clear(ladders, point, wind) catch _ { return :repeat }
  raised = Axis.all.first_where(axis => point.along(axis) > clearance.from.along(axis))
  if raised is some(axis) and not known.proves(point) { :step(axis) } else { :repeat }
}

// Offers the point that's the most steps from the start, among those that are allowed.
fn Planner.offer_furthest(edit self, points: [Point], purpose: Purpose) {
  claim identical(self, Planner { ..old self, offers: @offers })
  claim every point in points {
    if @known.allows(@ladders, point, @wind) { not @offers.is_empty() }
  }

  count = @offers.size
  sorted = points.sorted_by(point => steps_from_start(@ladders, point))
  for i, point in reverse sorted {
    invariant @offers.size >= count
    invariant every tried in sorted[i..] {
      if @known.allows(@ladders, tried, @wind) { not @offers.is_empty() }
    }

    @offer(point, purpose)
    if @offers.size > count { return }
  }
}

// Does nothing if the point has been offered already, or isn't allowed.
fn Planner.offer(edit self, point: Point, purpose: Purpose) {
  claim identical(self, Planner { ..old self, offers: @offers })
  claim if @known.allows(@ladders, point, @wind) { not @offers.is_empty() }

  if @offers.any(offer => offer.point == point) { return }
  clearance = @known.clear(@ladders, point, @wind) catch _ { return }
  @offers.push(Offer {
    point,
    purpose,
    builds_on: clearance.builds_on,
    max_wind: clearance.max_wind,
  })
}

fn points_from(bases: Set<Point>, ladders: Ladders, wind: Wind, raised: Axis?) -> List<Point> {
  claim every base in bases {
    if point_from(base, ladders, wind, raised) is some(point) { result.has(point) }
  }

  var points = List<Point>()
  for base in bases {
    invariant every done in bases {
      if not _rest.has(done) and point_from(done, ladders, wind, raised) is some(point) {
        points.has(point)
      }
    }

    if point_from(base, ladders, wind, raised) is some(point) { points.push(point) }
  }

  points
}

// Goes a step up the `raised` ladder, and as far down the others as the wind needs.
fn point_from(base: Point, ladders: Ladders, wind: Wind, raised: Axis?) -> Point? {
  // The starting level can be repeated in any wind that it allows.
  claim if raised is none and ladders.start() == base {
    if ladders.max_wind(base) is some(limit) and wind <= limit { result == base }
  }

  point_by(axis => {
    (steps, flown) = (ladders.along(axis).steps, base.along(axis))
    if raised == axis {
      return steps.first_where(step => step.amount > flown)?.amount
    }

    too_windy = steps.find_where(step => wind > step.max_wind) else steps.size
    steps[..too_windy].last_where(step => step.amount <= flown)?.amount
  })
}

fn rounded_up(ladders: Ladders, point: Point) -> Point? {
  point_by(
    axis => ladders.along(axis).steps.first_where(step => step.amount >= point.along(axis))?.amount
  )
}

fn point_by(amount: fn(Axis) -> Amount?) -> Point? {
  Point { speed: try amount(:speed), height: try amount(:height), distance: try amount(:distance) }
}

fn steps_climbed(ladder: Ladder, amount: Amount) -> Int {
  ladder.steps.find_last_where(step => step.amount <= amount) else 0
}

fn steps_from_start(ladders: Ladders, point: Point) -> Int {
  Axis.all.sum(axis => steps_climbed(ladders.along(axis), point.along(axis)))
}

// How much of a ladder has been proven, in thousandths.
fn progress(ladders: Ladders, known: Evidence, axis: Axis) -> Int {
  ladder = ladders.along(axis)
  best = known.clean.map(flight => steps_climbed(ladder, flight.point.along(axis))).max() else 0
  best * 1000 / max(1, ladder.steps.size - 1)
}
