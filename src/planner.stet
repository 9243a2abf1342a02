// Chooses which flights to offer. It needs no proof, since `Evidence.clear` has the last word.
import ../share/ladders { Amount, Axis, Ladder, Ladders, Point, Wind }
import ./evidence { Evidence }

pub type Purpose = retry(card: Int) | step(axis: Axis) | repeat

pub data Offer { point: Point, purpose: Purpose, builds_on: Int?, max_wind: Wind }

type Planner { ladders: Ladders, known: Evidence, wind: Wind, offers: List<Offer> = [] }

// The first offer is the one that's recommended. Trouble comes first, then a step on each ladder,
// beginning with the one that's furthest behind, and last a flight with nothing new in it.
pub fn offers(ladders: Ladders, known: Evidence, wind: Wind) -> List<Offer> {
  start = ladders.start() else return []
  var planner = Planner { ladders, known, wind }, bases = Set.of([start])
  for flight in known.clean { bases.add(flight.point) }

  for trouble in reverse known.troubles {
    if rounded_up(ladders, trouble.point) is some(point) {
      planner.offer_furthest([point], :retry(trouble.number))
    }
  }

  for axis in Axis.all.sorted_by(axis => progress(ladders, known, axis)) {
    steps = points_from(bases, ladders, wind, axis).filter(point => not known.proves(point))
    planner.offer_furthest(steps, :step(axis))
  }

  planner.offer_furthest(points_from(bases, ladders, wind, none), :repeat)
  planner.offers
}

// Offers the point that's the most steps from the start, among those that are allowed.
fn Planner.offer_furthest(edit self, points: [Point], purpose: Purpose) {
  for point in reverse points.sorted_by(point => steps_from_start(@ladders, point)) {
    if @offers.any(offer => offer.point == point) { continue }
    clearance = @known.clear(@ladders, point, @wind) catch _ { continue }
    @offers.push(Offer {
      point,
      purpose,
      builds_on: clearance.builds_on,
      max_wind: clearance.max_wind,
    })

    return
  }
}

// Goes a step up the `raised` ladder from each base, and as far down the others as the wind needs.
fn points_from(bases: Set<Point>, ladders: Ladders, wind: Wind, raised: Axis?) -> List<Point> {
  var points = List<Point>()
  for base in bases {
    found = point_by(axis => {
      (steps, flown) = (ladders.along(axis).steps, base.along(axis))
      if raised == axis {
        return steps.first_where(step => step.amount > flown)?.amount
      }

      steps.last_where(step => step.amount <= flown and wind <= step.max_wind)?.amount
    })

    if found is some(point) { points.push(point) }
  }

  points
}

fn rounded_up(ladders: Ladders, point: Point) -> Point? {
  point_by(
    axis => ladders.along(axis).steps.first_where(step => step.amount >= point.along(axis))?.amount
  )
}

fn point_by(amount: fn(Axis) -> Amount?) -> Point? {
  Point { speed: try amount(:speed), height: try amount(:height), distance: try amount(:distance) }
}

fn steps_climbed(ladder: Ladder, amount: Amount) -> Int {
  ladder.steps.find_last_where(step => step.amount <= amount) else 0
}

fn steps_from_start(ladders: Ladders, point: Point) -> Int {
  Axis.all.sum(axis => steps_climbed(ladders.along(axis), point.along(axis)))
}

// How much of a ladder has been proven, in thousandths.
fn progress(ladders: Ladders, known: Evidence, axis: Axis) -> Int {
  ladder = ladders.along(axis)
  best = known.clean.map(flight => steps_climbed(ladder, flight.point.along(axis))).max() else 0
  best * 1000 / max(1, ladder.steps.size - 1)
}
