pub const stamp = Stamp { user_id: "ann", at: Moment.epoch() }

pub fn card_at(number: Int, point: Point) -> Card {
  Card {
    number,
    point,
    wind: 0,
    max_wind: 2,
    builds_on: none,
    step_up: none,
    parts: [],
    changes_before: 0,
    issued: stamp,
  }
}

// A log of these flights, numbered from 1.
pub fn log_of(flights: [(Point, Ending)]) -> List<Entry> {
  List.filled_by(flights.size, i => Entry {
    card: card_at(i + 1, flights[i].0),
    ending: flights[i].1,
    ended: stamp,
  })
}
