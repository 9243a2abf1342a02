// The three ladders, and what it means to go one step beyond a flight.
import json { Json }

pub table Axis | title: Str | unit: Str | further: Str {
  speed        | "Speed"    | "m/s"     | "faster"
  height       | "Height"   | "m"       | "higher"
  distance     | "Distance" | "m"       | "further"
}

pub const max_steps = 16

pub type Tenths = Decimal(1)
pub type Amount = Tenths where 0 <= it <= 200_000, "Enter a number from 0 to 200,000."
pub type Wind = Tenths where 0 <= it <= 40, "Enter a wind from 0 to 40 m/s."

pub fn plain(amount: Tenths) -> Text { amount.text().without_trailing_zeros().with_commas() }
pub fn wind_text(wind: Wind) -> Text { "{plain(wind)} m/s" }
pub fn Axis.text(self, amount: Amount) -> Text { "{plain(amount)} {@unit}" }

// How fast, high and far a flight goes. It holds amounts and not the steps' positions, so that
// editing a ladder can't change what was flown.
pub data Point { speed: Amount, height: Amount, distance: Amount }

pub fn point_by(amount: fn(Axis) -> Amount?) -> Point? {
  Point { speed: try amount(:speed), height: try amount(:height), distance: try amount(:distance) }
}

pub fn Point.along(self, axis: Axis) -> Amount {
  match axis {
    :speed => @speed
    :height => @height
    :distance => @distance
  }
}

pub fn Point.covers(self, other: Point) -> Bool {
  @speed >= other.speed and @height >= other.height and @distance >= other.distance
}

pub fn Point.text(self) -> Text {
  "{plain(@speed)} m/s, {plain(@height)} m up, {plain(@distance)} m"
}

// `id` lets the editor tell rows apart, and `parts` has the ids of the parts that the step names.
pub data Step { key id: Int, amount: Amount, max_wind: Wind, parts: List<Text> = [] }

// A ladder is empty until it's set. Its first step is its starting level.
pub data Ladder { steps: List<Step> = [] }
  where steps.size <= max_steps and first_out_of_order(steps) is none

pub fn first_out_of_order(steps: [Step]) -> Int? {
  for i in 1..steps.size {
    if steps[i].amount <= steps[i - 1].amount { return i }
  }

  none
}

pub fn Ladder.has(self, amount: Amount) -> Bool { @steps.any(step => step.amount == amount) }

pub fn Ladder.reaches(self, amount: Amount) -> Bool { @steps.any(step => step.amount >= amount) }

fn Ladder.skips_a_step(self, from: Amount, to: Amount) -> Bool {
  @steps.any(step => from < step.amount < to)
}

fn Ladder.max_wind_through(self, amount: Amount) -> Wind? {
  if not @has(amount) { return none }
  @steps.filter(step => step.amount <= amount).map(step => step.max_wind).min()
}

fn Ladder.parts_through(self, amount: Amount) -> List<Text> {
  start = @steps.first() else return []
  start.parts + @steps.filter(step => step.amount <= amount).flat_map(step => step.parts)
}

pub data Ladders {
  speed: Ladder = Ladder {},
  height: Ladder = Ladder {},
  distance: Ladder = Ladder {},
}

// The ladders are saved, and the crew are sent all of them.
pub Ladders is Json

pub fn Ladders.along(self, axis: Axis) -> read Ladder {
  match axis {
    :speed => @speed
    :height => @height
    :distance => @distance
  }
}

pub fn Ladders.set(edit self, axis: Axis, take ladder: Ladder) {
  match axis {
    :speed => @speed = ladder
    :height => @height = ladder
    :distance => @distance = ladder
  }
}

// The starting level, or none until all three ladders are set.
pub fn Ladders.start(self) -> Point? {
  claim match result {
    some(start) => every axis: Axis { @along(axis).steps.first()?.amount == start.along(axis) }
    none => any axis: Axis { @along(axis).steps.is_empty() }
  }

  claim if result is some(start) {
    every axis: Axis {
      every step in @along(axis).steps { start.along(axis) <= step.amount }
    }
  }

  Point {
    speed: try @speed.steps.first()?.amount,
    height: try @height.steps.first()?.amount,
    distance: try @distance.steps.first()?.amount,
  }
}

// Every flight that's on a step of each ladder.
pub fn Ladders.points(self) -> List<Point> {
  claim every point: Point {
    if @max_wind(point) is not none { result.has(point) }
  }

  @speed.steps.flat_map(speed => @height.steps.flat_map(height => {
    @distance.steps.map(distance => Point {
      speed: speed.amount,
      height: height.amount,
      distance: distance.amount,
    })
  }))
}

// This is false once a ladder has been cut off below the point.
pub fn Ladders.reach(self, point: Point) -> Bool {
  Axis.all.all(axis => @along(axis).reaches(point.along(axis)))
}

// The most wind that a flight may have, or none if the point isn't on a step of each ladder.
pub fn Ladders.max_wind(self, point: Point) -> Wind? {
  claim if result is some(limit) {
    every axis: Axis {
      every step in @along(axis).steps { step.amount > point.along(axis) or limit <= step.max_wind }
    }
  }

  // Nor is it stricter than all of the steps that it passes through.
  claim if result is some(limit) {
    any axis: Axis {
      any step in @along(axis).steps { step.amount <= point.along(axis) and limit == step.max_wind }
    }
  }

  claim (result is none) == any axis: Axis { not @along(axis).has(point.along(axis)) }

  speed = try @speed.max_wind_through(point.speed)
  height = try @height.max_wind_through(point.height)
  distance = try @distance.max_wind_through(point.distance)
  min(speed, min(height, distance))
}

// A flight passes through every step below its own, so it needs their parts too. It needs the
// starting levels' parts even if an edit has since left it below them.
pub fn Ladders.parts_for(self, point: Point) -> List<Text> {
  claim every part: Text {
    result.has(part) == any axis: Axis {
      (@along(axis).steps.first() is some(start) and start.parts.has(part))
        or any step in @along(axis).steps {
          step.amount <= point.along(axis) and step.parts.has(part)
        }
    }
  }

  distinct(
    @speed.parts_through(point.speed)
      + @height.parts_through(point.height)
      + @distance.parts_through(point.distance)
  )
}

pub fn distinct(ids: [Text]) -> List<Text> {
  claim every part: Text { result.has(part) == ids.has(part) }

  var found = List<Text>()
  for id in ids {
    if not found.has(id) { found.push(id) }
  }

  found
}

// Whether `to` is on the ladders, and at most one step, on one ladder, beyond `from`.
pub fn Ladders.is_within_a_step(self, from: Point, to: Point) -> Bool {
  // The pilot never meets two new things at once.
  spec one_new_thing = every a: Axis {
    every b: Axis {
      a == b or to.along(a) <= from.along(a) or to.along(b) <= from.along(b)
    }
  }

  // No step is jumped over, and the flight doesn't go off the end of a ladder.
  spec no_jump = every axis: Axis {
    (any step in @along(axis).steps { step.amount == to.along(axis) })
      and every step in @along(axis).steps {
        step.amount <= from.along(axis) or step.amount >= to.along(axis)
      }
  }

  claim result == (one_new_thing and no_jump)
  claim never panics

  raised = Axis.all.count(axis => to.along(axis) > from.along(axis))
  raised <= 1 and Axis.all.all(axis => {
    ladder = @along(axis)
    ladder.has(to.along(axis)) and not ladder.skips_a_step(from.along(axis), to.along(axis))
  })
}
