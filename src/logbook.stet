// The changes that can be made to the club's records. The exports say who may make each.
import calls
import server/backend { Tx }
import ../share/ladders { Axis, Ladder, Point, Wind }
import ./evidence { Refusal }
import ./harms
import ./records { Card, Change, Ending, Entry, HandOver, LateTrouble, Stamp, Superseded }
import ./rules
import ./state { State }
import ./terms { Terms }
import ./withdrawing

pub fn stamp(tx: Tx) -> Stamp { Stamp { user_id: tx.user_id, at: tx.now } }

// Fails with a Refusal if the rules don't let this pilot have a card for the flight.
pub fn terms_for(db: State, pilot_id: Str, point: Point, wind: Wind) -> Terms {
  claim if db.is_valid() { succeeds == db.allows_pilot(pilot_id, point, wind) }
  claim if db.is_valid() and succeeds {
    db.ladders.max_wind(point) == result.max_wind and match result.builds_on {
      some(number) => db.log.row(number) is some(flight)
        and flight.counts()
        and db.ladders.is_within_a_step(flight.card.point, point)
      none => db.ladders.start() is some(start) and db.ladders.is_within_a_step(start, point)
    }
  }

  found = terms.of(db.ladders, db.evidence(), db.experience(pilot_id), point, wind)
  if not db.is_flying(pilot_id) { fail Refusal.retired }
  found
}

// Opens a card, saves who it's for and their name as it is now, and returns its number.
pub fn issue_card(
  edit db: State,
  pilot_id: Str,
  point: Point,
  wind: Wind,
  issued: Stamp,
  hand_over: HandOver? = none,
) -> Int {
  claim if (old db).is_valid() { db.is_valid() }

  // Refusing every card would keep the other rules too.
  claim if (old db).is_valid() {
    succeeds == ((old db).open_card is none and (old db).allows_pilot(pilot_id, point, wind))
  }

  claim if succeeds {
    db.open_card is some(card)
      and db.issued_to.row(card.number) == pilot_id
      and card.point == point
      and card.wind == wind
      and card.parts == db.ladders.parts_for(point)
      and card.hand_over == hand_over
  }

  if db.open_card is some(open) {
    fail calls.invalid("Card {open.number} is already open. Record it or scrub it first.")
  }

  Terms { builds_on, max_wind, step_up, pilot_step } = terms_for(db, pilot_id, point, wind)
  pilot = db.roster.get(pilot_id) else panic("only a pilot on the roster is given terms")
  number = db.log.size() + 1
  db.issued_to.insert(number, pilot_id)
  db.name_on_card.insert(number, pilot.name)
  db.open_card = Card {
    number,
    point,
    wind,
    max_wind,
    builds_on,
    step_up,
    pilot_step,
    parts: db.ladders.parts_for(point),
    changes_before: db.changes.size(),
    issued,
    hand_over,
  }

  prove every earlier: Int {
    if harms.experience_from(old db, pilot_id, earlier) is some(flown) {
      harms.experience_from(db, pilot_id, earlier) == flown
    }
  }

  prove if (old db).is_valid() { db.has_a_fit_pilot() }
  prove if (old db).is_valid() { rules.open_card_is_one_step(db) }
  prove if (old db).is_valid() { rules.open_card_fits_its_steps(db) }
  number
}

// Moves the open card, if there is one, to the log.
pub fn close_card(edit db: State, ending: Ending, ended: Stamp) {
  claim if (old db).is_valid() { db.is_valid() }

  prove if db.is_valid() and db.open_card is some(open) {
    db.ladders.start() is some(start) and open.point.covers(start)
  }

  card = db.open_card.take() else return
  db.log.insert(card.number, Entry { card, ending, ended, last_change: db.changes.size() })
}

// Scrubs the open card, issues its flight to another pilot, and returns the new card's number. If
// the rules refuse that card, the store discards the scrub with the rest of the failed change.
pub fn hand_over_card(edit db: State, number: Int, pilot_id: Str, handed: Stamp) -> Int {
  claim if (old db).is_valid() { db.is_valid() }

  // It's refused only if the same flight couldn't be issued to that pilot.
  claim if (old db).is_valid() {
    succeeds
      == ((old db).open_card is some(open)
        and open.number == number
        and (old db).issued_to.row(number) != pilot_id
        and (old db).allows_pilot(pilot_id, open.point, open.wind))
  }

  card = match db.open_card {
    some(open) if open.number == number => open
    else => fail calls.invalid("Card {number} isn't open, so it can't be handed over.")
  }

  own_pilot_id = db.issued_to.get(number) else panic("every card has a pilot")
  if own_pilot_id == pilot_id {
    fail calls.invalid("Card {number} is already that pilot's. Choose another.")
  }

  hand_over = HandOver { from: number, wind_read_at: card.wind_read_at() }
  close_card(edit db, :scrubbed, handed)

  // A scrubbed card is no evidence, so the same flights are allowed as before.
  prove every flight: Int {
    harms.experience_from(db, pilot_id, flight) == harms.experience_from(old db, pilot_id, flight)
  }

  prove every entry: Entry {
    harms.is_uncleared(db.log, entry) == harms.is_uncleared((old db).log, entry)
  }

  prove every trouble: Card {
    harms.is_above_cap(db.ladders, db.log, trouble, card.point)
      == harms.is_above_cap(db.ladders, (old db).log, trouble, card.point)
  }

  issue_card(edit db, pilot_id, card.point, card.wind, handed, hand_over: hand_over)
}

// Adds trouble to a card that's no longer open, as when a crack is found after the flight. Nobody
// knew of it before now, so no earlier change or card is taken to have dealt with it.
pub fn report_late_trouble(edit db: State, number: Int, reported: Stamp) {
  claim if (old db).is_valid() { db.is_valid() }
  claim if (old db).is_valid()
      and (old db).log.row(number) is not none
      and db.open_card is some(open) {
    harms.is_within_caps(db, open.point)
  }

  var entry = db.log.get(number) else return
  entry.superseded.push(Superseded {
    late_trouble: entry.late_trouble,
    withdrawn_by: entry.withdrawn_by,
  })

  entry.late_trouble = LateTrouble {
    reported,
    last_card: db.open_card?.number else db.log.size(),
    last_change: db.changes.size(),
  }

  entry.withdrawn_by = none
  db.log.put(number, entry)

  card = db.open_card else return
  known = db.evidence()
  is_held_back = known.trouble_before(db.ladders, card.point) is not none
    or known.cap_below(db.ladders, card.point) is not none
  if card.builds_on == number or is_held_back {
    close_card(edit db, :trouble_reported(number), reported)
  } else if db.is_open_beyond_experience() {
    close_card(edit db, :experience_lost(number), reported)
  }
}

pub fn set_retired(edit db: State, id: Str, is_retired: Bool, changed: Stamp) {
  claim if (old db).is_valid() { db.is_valid() }

  if is_retired and db.open_card_pilot_id() == id { close_card(edit db, :pilot_retired, changed) }
  _ = db.roster.update(id, pilot => { pilot.is_retired = is_retired })
}

// Logs a change, withdraws what depended on the part, and returns the change's number.
pub fn change_part(edit db: State, change: Change) -> Int {
  claim if (old db).is_valid() { db.is_valid() }

  number = db.changes.size() + 1
  db.changes.insert(number, change)
  if open_card_depends_on(db, change.part) {
    close_card(edit db, :part_changed(number), change.logged)
  }

  withdrawing.withdraw_results(edit db.log, change.part, number)

  // A flight that's withdrawn is still experience.
  prove every pilot_id: Text {
    every flight: Int {
      if harms.experience_from(old db, pilot_id, flight) is some(flown) {
        harms.experience_from(db, pilot_id, flight) == flown
      }
    }
  }

  prove if (old db).is_valid() { db.has_a_fit_pilot() }
  prove if (old db).is_valid() { db.is_fresh() }
  prove if (old db).is_valid() { db.is_clear_of_trouble() }
  number
}

pub fn open_card_depends_on(db: State, part: Str) -> Bool {
  card = db.open_card else return false
  if card.parts.has(part) { return true }
  card.builds_on is some(number) and db.log.get(number) is some(basis) and basis.depends_on(part)
}

pub fn set_ladder(edit db: State, axis: Axis, ladder: Ladder, changed: Stamp) {
  claim if (old db).is_valid() { db.is_valid() }
  claim if succeeds { harms.moves_no_retry((old db).log, axis, ladder) }
  claim if fails and (old db).is_valid() { not harms.moves_no_retry((old db).log, axis, ladder) }

  for trouble in db.evidence().troubles {
    figure = trouble.point.along(axis)
    if ladder.reaches(figure) and not ladder.has(figure) {
      fail calls.invalid(
        "Card {trouble.number} has uncleared trouble at {axis.text(figure)}. "
          + "Keep a step there, or end the ladder below it."
      )
    }
  }

  // The open card was worked out from the old ladder, so it goes.
  close_card(edit db, :ladder_changed, changed)
  db.ladders.set(axis, ladder)
  withdrawing.apply_new_parts(edit db.log, db.ladders, db.changes)

  prove db.open_card is none
  prove if (old db).is_valid() { db.is_filed() }
  prove if (old db).is_valid() { db.is_numbered() }
  prove if (old db).is_valid() { db.is_fresh() }
}
