// The tests that `State.rules` makes of every change. They're written apart from the code that
// makes the changes, so that one slip can't be in both.
import server/saved_state { Tx }
import server/store
import ../share/ladders { Amount, Axis, Ladder, Ladders, Point }
import ./harms
import ./records { Card, Ending, Entry, Superseded }
import ./roles { Role }
import ./state { State }

pub fn upgrade_comes_first(before: State, after: State, tx: Tx) -> Bool {
  after.has_finished_upgrade or is_upgrading(before, tx)
}

fn is_upgrading(before: State, tx: Tx) -> Bool {
  not before.has_finished_upgrade and tx.user_id == ""
}

fn is_engineer(tx: Tx) -> Bool { tx.role >= Role.engineer.rank() }

pub fn may_set_names(before: State, after: State, tx: Tx) -> Bool {
  only_own_name = after.names.all_changes(before.names, (user_id, _, _) => user_id == tx.user_id)
  only_own_name or is_engineer(tx)
}

pub fn may_change_aircraft(before: State, after: State, tx: Tx) -> Bool {
  same_aircraft = after.parts.all_changes(before.parts, (_, _, _) => false)
    and after.changes.all_changes(before.changes, (_, _, _) => false)
    and after.ladders == before.ladders
  same_aircraft or is_engineer(tx)
}

pub fn may_change_roster(before: State, after: State, tx: Tx) -> Bool {
  same_roster = after.roster.all_changes(before.roster, (_, _, _) => false)
  same_roster or is_engineer(tx) or is_upgrading(before, tx)
}

pub fn may_change_cards(before: State, after: State, tx: Tx) -> Bool {
  same_cards =
    after.open_card == before.open_card and after.log.all_changes(before.log, (_, _, _) => false)
  same_cards or tx.role >= Role.crew.rank() or is_upgrading(before, tx)
}

// Names the first thing that should always be true of the records, and isn't.
pub fn broken_invariant(db: State) -> Literal? {
  claim if result is none { db.is_valid() }

  if not cards_are_filed(db) { return "a card is filed under its number" }
  if not has_no_gaps(db) { return "cards and changes are numbered with no gaps" }
  if not open_card_is_clear_of_trouble(db) {
    return "no card goes past trouble that hasn't been cleared"
  }

  if not open_card_is_one_step(db) { return "a card goes one step at most" }
  if not open_card_fits_its_steps(db) { return "a card has its steps' wind limit and parts" }
  if not open_card_has_a_fit_pilot(db) {
    return "no card is open for a retired pilot, or beyond its pilot's experience"
  }

  if not nothing_stale_counts(db) { return "no flight on an old part counts" }
  none
}

pub fn open_card_is_one_step(db: State) -> Bool {
  card = db.open_card else return true
  basis(db, card) is some(from) and db.ladders.is_within_a_step(from, card.point)
}

// The starting level or the flight that a card builds on, or none if that doesn't count.
fn basis(db: State, card: Card) -> Point? {
  number = card.builds_on else return db.ladders.start()
  flight = try db.log.get(number)
  if flight.counts() { flight.card.point } else { none }
}

pub fn open_card_fits_its_steps(db: State) -> Bool {
  card = db.open_card else return true
  db.ladders.max_wind(card.point) == card.max_wind
    and card.wind <= card.max_wind
    and lists_parts(card, db.ladders.speed, card.point.speed)
    and lists_parts(card, db.ladders.height, card.point.height)
    and lists_parts(card, db.ladders.distance, card.point.distance)
}

fn lists_parts(card: Card, ladder: Ladder, flown: Amount) -> Bool {
  ladder.steps.all(step => step.amount > flown or step.parts.all(part => card.parts.has(part)))
}

fn open_card_has_a_fit_pilot(db: State) -> Bool {
  claim result == db.has_a_fit_pilot()

  card = db.open_card else return true
  pilot_id = db.issued_to.get(card.number) else return false
  db.roster.get(pilot_id) is some(listed)
    and not listed.is_retired
    and has_flown_near(db, pilot_id, card.point)
}

fn has_flown_near(db: State, pilot_id: Str, point: Point) -> Bool {
  claim result == harms.is_within_experience(db, pilot_id, point)

  if db.ladders.start() is some(start) and db.ladders.is_within_a_step(start, point) { return true }
  db.log.all().keys().any(number => {
    db.issued_to.get(number) == pilot_id
      and db.log.get(number) is some(flight)
      and flight.is_clean()
      and db.ladders.is_within_a_step(flight.card.point, point)
  })
}

fn open_card_is_clear_of_trouble(db: State) -> Bool {
  claim result == db.is_clear_of_trouble()

  card = db.open_card else return true
  troubled_cards(db.log).all(trouble => not is_beyond(db.ladders, trouble.point, card.point))
}

// The cards whose trouble is uncleared.
fn troubled_cards(rows: store.Table<Int, Entry>) -> List<Card> {
  claim every card in result {
    any number: Int {
      rows.row(number) is some(entry) and harms.is_uncleared(rows, entry) and entry.card == card
    }
  }

  claim every number: Int {
    if rows.row(number) is some(entry) and harms.is_uncleared(rows, entry) {
      result.has(entry.card)
    }
  }

  log = rows.all().values()
  uncleared = log.filter(entry => {
    entry.is_troubled()
      and entry.withdrawn_by is none
      and not log.any(flight => is_flown_again_by(entry, flight))
  })

  uncleared.map(entry => entry.card)
}

fn is_beyond(ladders: Ladders, trouble: Point, point: Point) -> Bool {
  claim result == harms.is_past(ladders, trouble, point)

  point.covers(trouble)
    and (has_lower_step(ladders.speed, trouble.speed, point.speed)
      or has_lower_step(ladders.height, trouble.height, point.height)
      or has_lower_step(ladders.distance, trouble.distance, point.distance))
}

fn has_lower_step(ladder: Ladder, at_least: Amount, asked: Amount) -> Bool {
  ladder.steps.any(step => at_least <= step.amount < asked)
}

fn is_flown_again_by(trouble: Entry, flight: Entry) -> Bool {
  claim result == harms.clears(flight, trouble)

  flight.card.number > (trouble.late_trouble?.last_card else trouble.card.number)
    and flight.is_clean()
    and flight.card.point.covers(trouble.card.point)
}

// This isn't an invariant, since a change can lower a cap under a card that didn't depend on its
// part, and that card stays open.
pub fn caps_are_kept(before: State, after: State) -> Bool {
  card = after.open_card else return true
  has_no_report = after.log.all_changes(before.log, (_, earlier, later) => {
    earlier?.superseded == later?.superseded
  })

  (before.open_card == card and has_no_report) or is_under_every_cap(after, card.point)
}

fn is_under_every_cap(db: State, point: Point) -> Bool {
  claim result == harms.is_within_caps(db, point)

  troubled_cards(db.log).all(trouble => not is_over_cap(db, trouble, point))
}

fn is_over_cap(db: State, trouble: Card, point: Point) -> Bool {
  claim result == harms.is_above_cap(db.ladders, db.log, trouble, point)

  axis = trouble.step_up?.axis else return false
  asked = point.along(axis)
  has_lower_step(db.ladders.along(axis), trouble.point.along(axis), asked)
    and Axis.all.all(
      it => db.ladders.along(it).steps.any(step => step.amount >= trouble.point.along(it))
    )
    and not db.log.all()
      .values()
      .any(flight => flight.counts() and flight.card.point.along(axis) >= asked)
}

// A card that says it was handed over is the flight that was open, for another pilot, and its wind
// reading is as old as it was.
pub fn hand_over_is_true(before: State, after: State) -> Bool {
  card = after.open_card else return true
  handed = card.hand_over else return true
  earlier = before.open_card else return false
  if card == earlier { return true }
  handed.from == earlier.number
    and handed.wind_read_at == (earlier.hand_over?.wind_read_at else earlier.issued.at)
    and (card.point, card.wind, card.max_wind) == (earlier.point, earlier.wind, earlier.max_wind)
    and after.log.get(earlier.number)?.ending == Ending.scrubbed
    and after.issued_to.get(card.number) != after.issued_to.get(earlier.number)
}

pub fn retries_stay_put(before: State, after: State) -> Bool {
  Axis.all.all(axis => {
    ladder = after.ladders.along(axis)
    ladder == before.ladders.along(axis) or has_steps_for_trouble(before.log, axis, ladder)
  })
}

fn has_steps_for_trouble(rows: store.Table<Int, Entry>, axis: Axis, ladder: Ladder) -> Bool {
  claim result == harms.moves_no_retry(rows, axis, ladder)

  troubled_cards(rows).all(trouble => {
    figure = trouble.point.along(axis)
    ladder.steps.any(step => step.amount == figure)
      or ladder.steps.all(step => step.amount < figure)
  })
}

pub fn pilots_are_kept(before: State, after: State) -> Bool {
  after.roster.all_changes(before.roster, (_, _, pilot) => pilot is not none)
}

// The upgrade gives old cards their pilots.
pub fn pilot_comes_with_card(before: State, after: State, tx: Tx) -> Bool {
  only_new_card = after.issued_to.all_changes(before.issued_to, (number, _, _) => {
    after.open_card?.number == number and after.open_card != before.open_card
  })

  only_new_card or is_upgrading(before, tx)
}

pub fn named_parts_stay(before: State, after: State) -> Bool {
  after.parts.all_changes(
    before.parts,
    (id, _, part) => part is not none or not after.names_part(id),
  )
}

pub fn history_is_kept(before: State, after: State) -> Bool {
  cards_are_kept(before, after)
    and after.changes.all_old_rows(before.changes, _ => false)
    and after.issued_to.all_old_rows(before.issued_to, _ => false)
    and after.name_on_card.all_old_rows(before.name_on_card, _ => false)
    and after.notes.all_old_rows(before.notes, _ => false)
}

fn cards_are_kept(before: State, after: State) -> Bool {
  open_card_is_kept = match before.open_card {
    some(card) => after.open_card == card or after.log.get(card.number)?.card == card
    none => true
  }

  open_card_is_kept and after.log.all_changes(before.log, (_, old_entry, new_entry) => {
    entry = new_entry else return false
    if old_entry is some(earlier) {
      only_adds_to(earlier, entry)
    } else {
      before.open_card == entry.card
    }
  })
}

pub fn only_adds_to(earlier: Entry, entry: Entry) -> Bool {
  claim if result and entry.counts() { earlier.counts() }

  // This is the case that naming a part needs, for a proof that can't see the code below.
  claim if entry
        == (Entry { ..earlier, added_parts: entry.added_parts, withdrawn_by: entry.withdrawn_by })
      and earlier.added_parts.all(part => entry.added_parts.has(part))
      and (earlier.withdrawn_by is none or entry.withdrawn_by == earlier.withdrawn_by) {
    result
  }

  same_result = entry.superseded == earlier.superseded
    and entry.late_trouble == earlier.late_trouble
    and (earlier.withdrawn_by is none or entry.withdrawn_by == earlier.withdrawn_by)
  as_it_stood = Superseded {
    late_trouble: earlier.late_trouble,
    withdrawn_by: earlier.withdrawn_by,
  }

  new_report = entry.superseded == earlier.superseded + [as_it_stood]
    and entry.late_trouble is not none
    and entry.withdrawn_by is none

  entry.card == earlier.card
    and entry.ending == earlier.ending
    and entry.ended == earlier.ended
    and entry.last_change == earlier.last_change
    and (same_result or new_report)
    and earlier.added_parts.all(part => entry.added_parts.has(part))
}

pub fn withdrawals_are_exact(before: State, after: State) -> Bool {
  withdrawals_have_a_cause(before, after)
    and after.changes.all_changes(before.changes, (number, _, added) => {
      change = added else return true
      withdraws_exactly(before, after, number, change.part)
    })
}

// A new change withdraws every result and open card that depended on its part, and no others.
fn withdraws_exactly(before: State, after: State, number: Int, part: Str) -> Bool {
  results_are_right = before.log.all().keys().all(key => {
    entry = before.log.get(key) else return true
    expected = if entry.stands() and entry.depends_on(part) {
      some(number)
    } else {
      entry.withdrawn_by
    }

    after.log.get(key) is some(saved) and saved.withdrawn_by == expected
  })

  card = before.open_card else return results_are_right
  basis_depends =
    card.builds_on is some(key) and before.log.get(key) is some(flight) and flight.depends_on(part)
  is_withdrawn =
    after.open_card is none and after.log.get(card.number)?.ending == Ending.part_changed(number)
  results_are_right
    and if card.parts.has(part) or basis_depends { is_withdrawn } else { after.open_card == card }
}

// A result is only ever withdrawn by a later change to a part that it depends on. For trouble, that
// means later than every report of it.
fn withdrawals_have_a_cause(before: State, after: State) -> Bool {
  after.log.all_changes(before.log, (_, earlier, later) => {
    entry = later else return true
    number = entry.withdrawn_by else return true
    is_later = number > entry.card.changes_before
      and not (entry.ending is :troubled and entry.last_change >= number)
      and not (entry.late_trouble is some(report) and report.last_change >= number)
    earlier?.withdrawn_by == number
      or ((not before.changes.has(number) or is_later)
        and after.changes.get(number) is some(change)
        and entry.depends_on(change.part))
  })
}

// Every rule that says "since" or "later" compares these numbers, so they have to be true when
// they're written.
pub fn order_is_recorded(before: State, after: State) -> Bool {
  (cards, changes) = (before.open_card?.number else before.log.size(), before.changes.size())
  card_is_right = match after.open_card {
    some(card) if before.open_card != card =>
      card.number == after.log.size() + 1 and card.changes_before == changes
    else => true
  }

  card_is_right
    and after.changes.all_changes(before.changes, (number, _, _) => number > changes)
    and after.log.all_changes(before.log, (_, earlier, later) => {
      earlier is not none or later?.last_change == after.changes.size()
    })
    and after.log.all_changes(before.log, (_, earlier, later) => {
      report = later?.late_trouble else return true
      earlier?.late_trouble == report
        or (report.last_card == cards and report.last_change == changes)
    })
}

fn cards_are_filed(db: State) -> Bool {
  claim result == db.is_filed()

  for row in db.log.all() {
    if row.value().card.number != row.key() { return false }
  }

  true
}

fn has_no_gaps(db: State) -> Bool {
  claim result == db.is_numbered()

  keys_run_from_one(db.changes)
    and keys_run_from_one(db.log)
    and (db.open_card is none or db.open_card?.number == db.log.size() + 1)
}

fn keys_run_from_one<T: Copy + Owned>(rows: store.Table<Int, T>) -> Bool {
  claim result == state.runs_from_one(rows)

  (keys, size) = (rows.all().keys(), rows.size())
  prove every number in keys { rows.row(number) is not none }
  keys.all(number => 1 <= number <= size)
}

pub fn nothing_stale_counts(db: State) -> Bool {
  claim if result { db.is_fresh() }

  last_change = last_changes(db)
  if db.open_card is some(card) and not are_unchanged(card.parts, card, last_change) {
    return false
  }

  db.log.all().values().all(entry => {
    not entry.counts()
      or (lists_its_parts(db.ladders, entry)
        and are_unchanged(entry.card.parts, entry.card, last_change)
        and are_unchanged(entry.added_parts, entry.card, last_change))
  })
}

fn lists_its_parts(ladders: Ladders, entry: Entry) -> Bool {
  claim result == state.is_watched(ladders, entry)

  ladders.parts_for(entry.card.point).all(part => entry.depends_on(part))
}

fn are_unchanged(parts: [Text], card: Card, last_change: Map<Text, Int>) -> Bool {
  parts.all(part => not (last_change.get(part) is some(number) and number > card.changes_before))
}

fn last_changes(db: State) -> Map<Text, Int> {
  claim every number: Int {
    if db.changes.row(number) is some(change) {
      result.get(change.part) is some(last) and last >= number
    }
  }

  var found = Map<Text, Int>()
  keys = db.changes.all().keys()
  for done, key in keys {
    invariant every number in keys[..done] {
      if db.changes.row(number) is some(logged) {
        found.get(logged.part) is some(last) and last >= number
      }
    }

    part = db.changes.get(key)?.part else continue
    found[part] = max(key, found.get(part) else key)
  }

  found
}
