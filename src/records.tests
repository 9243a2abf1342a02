import ../share/ladders { Ladders, sample_ladders }

pub const stamp = Stamp { user_id: "kim", at: Moment.epoch() }

pub fn card_at(number: Int, point: Point) -> Card {
  Card {
    number,
    point,
    wind: 0,
    max_wind: 2,
    builds_on: none,
    step_up: none,
    parts: [],
    changes_before: 0,
    issued: stamp,
  }
}

// A card with the parts and the wind limit that its steps give it.
pub fn issued_card(
  number: Int,
  point: Point,
  builds_on: Int? = none,
  plan: Ladders = sample_ladders(),
) -> Card {
  Card {
    ..card_at(number, point),
    builds_on,
    parts: plan.parts_for(point),
    max_wind: plan.max_wind(point) else panic("it's on the ladders"),
  }
}

// A log of these flights, numbered from 1.
pub fn log_of(flights: [(Point, Ending)]) -> List<Entry> {
  List.filled_by(flights.size, i => Entry {
    card: card_at(i + 1, flights[i].0),
    ending: flights[i].1,
    ended: stamp,
  })
}
