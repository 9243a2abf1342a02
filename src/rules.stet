// The tests that `State.rules` makes of every change. They're written apart from the code that
// makes the changes, so that one slip can't be in both.
import ../share/ladders { Amount, Ladder, Point }
import ./records { Card, Ending, Entry, Superseded }
import ./state { State }

pub fn open_card_is_one_step(db: State) -> Bool {
  card = db.open_card else return true
  basis(db, card) is some(from) and db.ladders.is_within_a_step(from, card.point)
}

// The starting level or the flight that a card builds on, or none if that doesn't count.
fn basis(db: State, card: Card) -> Point? {
  number = card.builds_on else return db.ladders.start()
  flight = try db.log.get(number)
  if flight.counts() { flight.card.point } else { none }
}

pub fn open_card_fits_its_steps(db: State) -> Bool {
  card = db.open_card else return true
  db.ladders.max_wind(card.point) == card.max_wind
    and card.wind <= card.max_wind
    and lists_parts(card, db.ladders.speed, card.point.speed)
    and lists_parts(card, db.ladders.height, card.point.height)
    and lists_parts(card, db.ladders.distance, card.point.distance)
}

fn lists_parts(card: Card, ladder: Ladder, flown: Amount) -> Bool {
  ladder.steps.all(step => step.amount > flown or step.parts.all(part => card.parts.has(part)))
}

pub fn open_card_is_clear_of_trouble(db: State) -> Bool {
  card = db.open_card else return true
  db.evidence().trouble_before(db.ladders, card.point) is none
}

pub fn cards_are_kept(before: State, after: State) -> Bool {
  open_card_is_kept = match before.open_card {
    some(card) => after.open_card == card or after.log.get(card.number)?.card == card
    none => true
  }

  open_card_is_kept and after.log.all_changes(before.log, (_, old_entry, new_entry) => {
    entry = new_entry else return false
    if old_entry is some(earlier) {
      only_adds_to(earlier, entry)
    } else {
      before.open_card == entry.card
    }
  })
}

pub fn only_adds_to(earlier: Entry, entry: Entry) -> Bool {
  claim if result and entry.counts() { earlier.counts() }

  same_result = entry.superseded == earlier.superseded
    and entry.late_trouble == earlier.late_trouble
    and (earlier.withdrawn_by is none or entry.withdrawn_by == earlier.withdrawn_by)
  as_it_stood = Superseded {
    late_trouble: earlier.late_trouble,
    withdrawn_by: earlier.withdrawn_by,
  }

  new_report = entry.superseded == earlier.superseded + [as_it_stood]
    and entry.late_trouble is not none
    and entry.withdrawn_by is none

  entry.card == earlier.card
    and entry.ending == earlier.ending
    and entry.ended == earlier.ended
    and (same_result or new_report)
    and earlier.added_parts.all(part => entry.added_parts.has(part))
}

// A new change withdraws every result and open card that depended on its part, and no others.
pub fn withdraws_exactly(before: State, after: State, number: Int, part: Str) -> Bool {
  results_are_right = before.log.all().keys().all(key => {
    entry = before.log.get(key) else return true
    expected = if entry.stands() and entry.depends_on(part) {
      some(number)
    } else {
      entry.withdrawn_by
    }

    after.log.get(key) is some(saved) and saved.withdrawn_by == expected
  })

  card = before.open_card else return results_are_right
  basis_depends =
    card.builds_on is some(key) and before.log.get(key) is some(flight) and flight.depends_on(part)
  is_withdrawn =
    after.open_card is none and after.log.get(card.number)?.ending == Ending.part_changed(number)
  results_are_right
    and if card.parts.has(part) or basis_depends { is_withdrawn } else { after.open_card == card }
}

// A result is only ever withdrawn by a later change to a part that it depends on.
pub fn withdrawals_have_a_cause(before: State, after: State) -> Bool {
  after.log.all_changes(before.log, (_, earlier, later) => {
    entry = later else return true
    number = entry.withdrawn_by else return true
    is_later =
      number > entry.card.changes_before and number > (entry.late_trouble?.last_change else 0)
    earlier?.withdrawn_by == number
      or ((not before.changes.has(number) or is_later)
        and after.changes.get(number) is some(change)
        and entry.depends_on(change.part))
  })
}

// This is the harm that the rest are for: trusting a flight that was made on a part since changed.
pub fn nothing_stale_counts(db: State) -> Bool {
  last_change = Map.of(db.changes.all().to_list(), ((number, change)) => (change.part, number))
  db.log.all().values().filter(entry => entry.counts()).all(entry => {
    parts = entry.card.parts + db.ladders.parts_for(entry.card.point)
    parts.all(part => (last_change.get(part) else 0) <= entry.card.changes_before)
  })
}
