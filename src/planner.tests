import ../share/ladders { at, points_on, sample_ladders, Step, step, Tenths }
import ./records { Ending, log_of }

fn offered(
  flights: [(Point, Ending)],
  wind: Wind = 0,
  plan: Ladders = sample_ladders(),
) -> List<(Purpose, Point)> {
  offers(plan, Evidence(log_of(flights)), wind).map(offer => (offer.purpose, offer.point))
}

test "the ladder that's furthest behind is offered first" {
  expect offered([(at(7, 0.5, 50), :clean), (at(7, 0.5, 100), :clean)]) == [
    (:step(:height), at(7, 1, 100)),
    (:step(:distance), at(7, 0.5, 200)),
    (:step(:speed), at(8, 0.5, 100)),
    (:repeat, at(7, 0.5, 100)),
  ]
}

test "in more wind the flights are lower, and in too much there are none" {
  flights: List<(Point, Ending)> = [(at(7, 1, 100), :clean)]
  expect offered(flights, wind: 4)
    == [(:step(:distance), at(7, 0.5, 200)), (:repeat, at(7, 0.5, 100))]
  expect offered(flights, wind: 4.1).is_empty()
}

test "after trouble, the same flight is offered again, and nothing past it" {
  expect offered([(at(7, 0.5, 50), :clean), (at(6, 1, 50), :troubled)]) == [
    (:retry(2), at(6, 1, 50)),
    (:step(:distance), at(7, 0.5, 100)),
    (:step(:speed), at(8, 0.5, 50)),
    (:repeat, at(7, 0.5, 50)),
  ]
}

test "trouble at a step that has since been moved can still be cleared" {
  plan = Ladders { ..sample_ladders(), height: Ladder { steps: [step(0.5, 5), step(1.2, 3)] } }
  expect offered([(at(6, 1, 50), :troubled)], plan: plan)[0] == (:retry(1), at(6, 1.2, 50))
}

test "nothing is offered in more wind than a starting level allows, whatever the steps above do" {
  plan = Ladders {
    ..sample_ladders(),
    speed: Ladder { steps: [step(6, 1), step(7, each(1, 4)), step(8, 4)] },
  }

  expect offered([(at(7, 1, 50), :clean), (at(6, 1, 50), :troubled)], wind: 2, plan: plan) == []
}

expect offered([], plan: Ladders {}).is_empty()

// The proofs would all hold if nothing were ever offered.
test "whatever has gone wrong, flying the first offer leads to the top" (
  history: List<(u8, Bool)>,
) {
  var flights = List<(Point, Ending)>()
  for (choice, is_clean) in history {
    choices = offered(flights)
    flights.push((choices[choice % choices.size].1, if is_clean { :clean } else { :troubled }))
  }

  // Each trouble may need a flight, and the ladders have seven steps above the start.
  for _ in 0..history.size + 7 { flights.push((offered(flights)[0].1, :clean)) }
  expect offered(flights) == [(:repeat, at(8, 2, 400))]
}

type Small = Int where 0 <= it < 4
type Rungs = List<(Bool, Small)> where 1 <= it.size <= 3
type Reach = Int where 1 <= it <= 4

// Each step is one or two above the last, and has a wind limit that may be higher or lower.
fn ladder_of(rungs: Rungs) -> Ladder {
  var steps = List<Step>(), amount = 0
  for (is_wide, limit) in rungs {
    amount += if is_wide { 2 } else { 1 }
    steps.push(step(Tenths.units(amount), Tenths.units(3 - limit)))
  }

  Ladder { steps }
}

// The flights needn't be on the ladders, as after an edit.
test "in any wind and on any ladders, something is offered just when a flight is allowed" (
  speeds: Rungs,
  heights: Rungs,
  distances: Rungs,
  history: List<(Reach, Reach, Reach, Bool)>,
) {
  set_time_limit(120s)
  plan = Ladders {
    speed: ladder_of(speeds),
    height: ladder_of(heights),
    distance: ladder_of(distances),
  }

  known = Evidence(log_of(history.map(((speed, height, distance, is_clean)) => {
    point = at(Tenths.units(speed), Tenths.units(height), Tenths.units(distance))
    (point, if is_clean { Ending.clean } else { Ending.troubled })
  })))

  for tenths in 0..=4 {
    wind: Wind = Tenths.units(tenths)
    allowed = points_on(plan).filter(point => {
      _ = known.clear(plan, point, wind) catch _ { return false }
      true
    })

    found = offers(plan, known, wind).map(offer => offer.point)
    expect found.is_empty() == allowed.is_empty()
    expect found.all(point => allowed.has(point)) and Set.of(found).size == found.size
  }
}
