// The tests that `State.rules` makes of every change. They're written apart from the code that
// makes the changes, so that one slip can't be in both.
import ../share/ladders { Point }
import ./records { Card, Entry }
import ./state { State }

pub fn open_card_is_one_step(db: State) -> Bool {
  card = db.open_card else return true
  basis(db, card) is some(from) and db.ladders.is_within_a_step(from, card.point)
}

// The starting level or the flight that a card builds on, or none if that doesn't count.
fn basis(db: State, card: Card) -> Point? {
  number = card.builds_on else return db.ladders.start()
  flight = try db.log.get(number)
  if flight.counts() { flight.card.point } else { none }
}

pub fn open_card_fits_its_steps(db: State) -> Bool {
  card = db.open_card else return true
  db.ladders.max_wind(card.point) == card.max_wind
    and card.wind <= card.max_wind
    and card.parts == db.ladders.parts_for(card.point)
}

pub fn open_card_is_clear_of_trouble(db: State) -> Bool {
  card = db.open_card else return true
  db.evidence().trouble_before(db.ladders, card.point) is none
}

pub fn cards_are_kept(before: State, after: State) -> Bool {
  open_card_is_kept = match before.open_card {
    some(card) => after.open_card == card or after.log.get(card.number)?.card == card
    none => true
  }

  open_card_is_kept and after.log.all_changes(before.log, (_, old_entry, new_entry) => {
    entry = new_entry else return false
    if old_entry is some(earlier) {
      only_adds_to(earlier, entry)
    } else {
      before.open_card == entry.card
    }
  })
}

fn only_adds_to(earlier: Entry, entry: Entry) -> Bool {
  claim if result and entry.counts() { earlier.counts() }

  entry.card == earlier.card
    and entry.ending == earlier.ending
    and entry.ended == earlier.ended
    and (earlier.late_trouble is none or entry.late_trouble == earlier.late_trouble)
    and (earlier.withdrawn_by is none or entry.withdrawn_by == earlier.withdrawn_by)
    and earlier.added_parts.all(part => entry.added_parts.has(part))
}
