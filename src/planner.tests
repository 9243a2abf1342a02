import ../share/ladders { at, sample_ladders, step }
import ./records { Ending, log_of }

fn offered(
  flights: [(Point, Ending)],
  wind: Wind = 0,
  plan: Ladders = sample_ladders(),
) -> List<(Purpose, Point)> {
  offers(plan, Evidence(log_of(flights)), wind).map(offer => (offer.purpose, offer.point))
}

test "the ladder that's furthest behind is offered first" {
  expect offered([(at(7, 0.5, 50), :clean), (at(7, 0.5, 100), :clean)]) == [
    (:step(:height), at(7, 1, 100)),
    (:step(:distance), at(7, 0.5, 200)),
    (:step(:speed), at(8, 0.5, 100)),
    (:repeat, at(7, 0.5, 100)),
  ]
}

test "in more wind the flights are lower, and in too much there are none" {
  flights: List<(Point, Ending)> = [(at(7, 1, 100), :clean)]
  expect offered(flights, wind: 4)
    == [(:step(:distance), at(7, 0.5, 200)), (:repeat, at(7, 0.5, 100))]
  expect offered(flights, wind: 4.1).is_empty()
}

test "after trouble, the same flight is offered again, and nothing past it" {
  expect offered([(at(7, 0.5, 50), :clean), (at(6, 1, 50), :troubled)]) == [
    (:retry(2), at(6, 1, 50)),
    (:step(:distance), at(7, 0.5, 100)),
    (:step(:speed), at(8, 0.5, 50)),
    (:repeat, at(7, 0.5, 50)),
  ]
}

test "trouble at a step that has since been moved can still be cleared" {
  plan = Ladders { ..sample_ladders(), height: Ladder { steps: [step(0.5, 5), step(1.2, 3)] } }
  expect offered([(at(6, 1, 50), :troubled)], plan: plan)[0] == (:retry(1), at(6, 1.2, 50))
}

expect offered([], plan: Ladders {}).is_empty()

// The proofs would all hold if nothing were ever offered.
test "whatever has gone wrong, flying the first offer leads to the top" (
  history: List<(u8, Bool)>,
) {
  var flights = List<(Point, Ending)>()
  for (choice, is_clean) in history {
    choices = offered(flights)
    flights.push((choices[choice % choices.size].1, if is_clean { :clean } else { :troubled }))
  }

  // Each trouble may need a flight, and the ladders have seven steps above the start.
  for _ in 0..history.size + 7 { flights.push((offered(flights)[0].1, :clean)) }
  expect offered(flights) == [(:repeat, at(8, 2, 400))]
}
