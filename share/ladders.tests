pub fn at(speed: Amount, height: Amount, distance: Amount) -> Point {
  Point { speed, height, distance }
}

pub fn step(amount: Amount, max_wind: Wind, parts: List<Text> = []) -> Step {
  Step { id: amount.units, amount, max_wind, parts }
}

// Most tests use these. Each part's id is its name.
pub fn sample_ladders() -> Ladders {
  Ladders {
    speed: Ladder {
      steps: [step(6, 4, ["Frame"]), step(7, 4, ["Chain"]), step(8, 3, ["Propeller"])],
    },
    height: Ladder { steps: [step(0.5, 5), step(1, 3, ["Spar"]), step(2, 2, ["Elevator"])] },
    distance: Ladder { steps: [step(50, 5), step(100, 4, ["Rudder"]), step(200, 4), step(400, 3)] },
  }
}

// Every flight that has a step on each ladder.
pub fn points_on(plan: Ladders) -> List<Point> {
  plan.speed.steps.flat_map(speed => plan.height.steps.flat_map(height => {
    plan.distance.steps.map(distance => at(speed.amount, height.amount, distance.amount))
  }))
}

test "a step beyond a flight raises one ladder by one step, and may lower the others" {
  (ladders, flown) = (sample_ladders(), at(7, 1, 100))
  for near in [flown, at(8, 1, 100), at(7, 2, 100), at(7, 1, 200), at(6, 0.5, 200)] {
    expect ladders.is_within_a_step(flown, near)
  }

  for far in [at(8, 2, 100), at(7, 1, 400), at(6, 0.5, 400), at(7, 1, 150), at(9, 1, 100)] {
    expect not ladders.is_within_a_step(flown, far)
  }
}

test "a flight that an edit has left between two steps leads only to the next one" {
  expect sample_ladders().is_within_a_step(at(7, 1, 75), at(7, 1, 100))
  expect not sample_ladders().is_within_a_step(at(7, 1, 75), each(at(7, 1, 200), at(8, 1, 100)))
}

test "a flight needs the parts of its steps and of those below" {
  expect sample_ladders().parts_for(at(7, 0.5, 200)) == ["Frame", "Chain", "Rudder"]
}

expect sample_ladders().start() == at(6, 0.5, 50)
expect Ladders { ..sample_ladders(), height: Ladder {} }.start() is none
expect sample_ladders().max_wind(at(8, 2, 50)) == 2
expect sample_ladders().max_wind(at(6, 0.5, 400)) == 3
expect first_out_of_order([step(1, 3), step(2, 3), step(2, 3)]) == 2
expect at(7.5, 0, 1200).text() == "7.5 m/s, 0 m up, 1,200 m"
