import ../share/ladders { at, points_on, sample_ladders, Step, step, Tenths }
import ./records { Ending, log_of }

fn offered(
  flights: [(Point, Ending)],
  wind: Wind = 0,
  plan: Ladders = sample_ladders(),
) -> List<(Purpose, Point)> {
  known = Evidence(log_of(flights))
  offers(plan, known, Experience { flights: known.clean }, wind)
    .map(offer => (offer.purpose, offer.point))
}

// The pilot's flights don't count for the aircraft, unless they're among those too.
fn offered_to(own: [Point], flights: [(Point, Ending)]) -> List<(Purpose, Point, Axis?)> {
  offers(sample_ladders(), Evidence(log_of(flights)), experience_of(own), 0)
    .map(offer => (offer.purpose, offer.point, offer.new_for_pilot))
}

fn experience_of(points: [Point]) -> Experience {
  Experience {
    flights: List.filled_by(points.size, i => Flight { number: i + 1, point: points[i] }),
  }
}

test "the ladder that's furthest behind is offered first" {
  expect offered([(at(7, 0.5, 50), :clean), (at(7, 0.5, 100), :clean)]) == [
    (:step(:height), at(7, 1, 100)),
    (:step(:distance), at(7, 0.5, 200)),
    (:step(:speed), at(8, 0.5, 100)),
    (:repeat, at(7, 0.5, 100)),
  ]
}

test "in more wind the flights are lower, and in too much there are none" {
  flights: List<(Point, Ending)> = [(at(7, 1, 100), :clean)]
  expect offered(flights, wind: 4)
    == [(:step(:distance), at(7, 0.5, 200)), (:repeat, at(7, 0.5, 100))]
  expect offered(flights, wind: 4.1).is_empty()
}

test "after trouble, the same flight is offered again, and nothing past it" {
  expect offered([(at(7, 0.5, 50), :clean), (at(6, 1, 50), :troubled)]) == [
    (:retry(2), at(6, 1, 50)),
    (:step(:distance), at(7, 0.5, 100)),
    (:step(:speed), at(8, 0.5, 50)),
    (:repeat, at(7, 0.5, 50)),
  ]
}

test "trouble at a step that has since been moved can still be cleared" {
  plan = Ladders { ..sample_ladders(), height: Ladder { steps: [step(0.5, 5), step(1.2, 3)] } }
  expect offered([(at(6, 1, 50), :troubled)], plan: plan)[0] == (:retry(1), at(6, 1.2, 50))
}

test "nothing is offered in more wind than a starting level allows, whatever the steps above do" {
  plan = Ladders {
    ..sample_ladders(),
    speed: Ladder { steps: [step(6, 1), step(7, each(1, 4)), step(8, 4)] },
  }

  expect offered([(at(7, 1, 50), :clean), (at(6, 1, 50), :troubled)], wind: 2, plan: plan) == []
}

test "the aircraft's steps come first, and then the pilot's, from their furthest-behind ladder" {
  flights: List<(Point, Ending)> = [(at(8, 2, 100), :clean), (at(7, 0.5, 100), :clean)]
  expect offered_to([at(7, 0.5, 100)], flights) == [
    (:step(:distance), at(7, 0.5, 200), none),
    (:step(:height), at(7, 1, 100), :height),
    (:step(:speed), at(8, 0.5, 100), :speed),
    (:repeat, at(7, 0.5, 100), none),
  ]
}

test "an offer comes down to where the aircraft's flights and the pilot's overlap" {
  expect offered_to([at(6, 1, 400)], [(at(8, 1, 100), :clean)]) == [
    (:step(:distance), at(7, 1, 200), none),  // The pilot may go a step on a different ladder.
    (:step(:height), at(6, 2, 100), none),
    (:step(:speed), at(7, 1, 100), :speed),
    (:repeat, at(6, 1, 100), none),
  ]
}

test "a retry is only offered to a pilot who's allowed it, and says if it's new only for them" {
  flights: List<(Point, Ending)> = [(at(7, 1, 50), :clean), (at(7, 1, 50), :troubled)]
  expect offered_to([], flights).all(offer => offer.0 is not :retry(_))
  expect offered_to([at(7, 0.5, 50)], flights)[0] == (:retry(2), at(7, 1, 50), :height)
}

test "if trouble holds back every step from the furthest flight, a lower one is offered" {
  expect offered([(at(8, 2, 200), :clean), (at(8, 2, 200), :troubled)]) == [
    (:retry(2), at(8, 2, 200)),
    (:step(:distance), at(8, 1, 400)),
    (:repeat, at(6, 0.5, 50)),
  ]
}

expect offered([], plan: Ladders {}).is_empty()

// The proofs would all hold if nothing were ever offered.
test "whatever has gone wrong, flying the first offer leads to the top" (
  history: List<(u8, Bool)>,
) {
  var flights = List<(Point, Ending)>()
  for (choice, is_clean) in history {
    choices = offered(flights)
    flights.push((choices[choice % choices.size].1, if is_clean { :clean } else { :troubled }))
  }

  // Each trouble may need a flight, and the ladders have seven steps above the start.
  for _ in 0..history.size + 7 { flights.push((offered(flights)[0].1, :clean)) }
  expect offered(flights) == [(:repeat, at(8, 2, 400))]
}

type Small = Int where 0 <= it < 4
type Rungs = List<(Bool, Small)> where 1 <= it.size <= 3
type Reach = Int where 1 <= it <= 4

// Each step is one or two above the last, and has a wind limit that may be higher or lower.
fn ladder_of(rungs: Rungs) -> Ladder {
  var steps = List<Step>(), amount = 0
  for (is_wide, limit) in rungs {
    amount += if is_wide { 2 } else { 1 }
    steps.push(step(Tenths.units(amount), Tenths.units(3 - limit)))
  }

  Ladder { steps }
}

fn point_at(speed: Reach, height: Reach, distance: Reach) -> Point {
  at(Tenths.units(speed), Tenths.units(height), Tenths.units(distance))
}

// The flights needn't be on the ladders, as after an edit.
test "in any wind and on any ladders, something is offered just when a flight is allowed" (
  speeds: Rungs,
  heights: Rungs,
  distances: Rungs,
  history: List<(Reach, Reach, Reach, Bool)>,
  own: List<(Reach, Reach, Reach)>,
) {
  set_time_limit(120s)
  plan = Ladders {
    speed: ladder_of(speeds),
    height: ladder_of(heights),
    distance: ladder_of(distances),
  }

  known = Evidence(log_of(history.map(((speed, height, distance, is_clean)) => {
    (point_at(speed, height, distance), if is_clean { Ending.clean } else { Ending.troubled })
  })))

  experience =
    experience_of(own.map(((speed, height, distance)) => point_at(speed, height, distance)))

  for tenths in 0..=4 {
    wind: Wind = Tenths.units(tenths)
    allowed = points_on(plan).filter(point => {
      _ = terms.of(plan, known, experience, point, wind) catch _ { return false }
      true
    })

    found = offers(plan, known, experience, wind).map(offer => offer.point)
    expect found.is_empty() == allowed.is_empty()
    expect found.all(point => allowed.has(point)) and Set.of(found).size == found.size
    expect found.any(point => is_new(plan, known, experience, point))
      == allowed.any(point => is_new(plan, known, experience, point))
  }
}
