// Cards as the crew read them.
import json { Json }
import server/backend { User }
import ../share/ladders { Point, Wind }
import ../share/status { Status }
import ./access
import ./evidence { Evidence }
import ./harms
import ./logbook
import ./records { Card, Entry, StepUp }
import ./state { State }

// `reason` explains the status in a sentence.
pub data Sheet {
  number: Int,
  point: Point,
  wind: Wind,
  max_wind: Wind,
  builds_on: Int?,
  step_up: StepUp?,
  pilot_step: StepUp?,
  parts: List<Text>,
  pilot_name: Text,
  pilot_id: Text?,
  issued_at: Moment,
  handed_from: Int?,
  wind_read_at: Moment,
  status: Status,
  reason: Text,
}

// An open page reads the name as `pilot`.
pub Sheet is Json { pilot_name as "pilot" }

// What was written about trouble that the open card will meet again.
pub data Caution { card: Int, notes: List<Text> }

// The open card, and the last one that was closed.
pub data Latest { open: Sheet?, cautions: List<Caution>, previous: Sheet? }

export query latest(user: User, db: State) -> Latest {
  access.permit(user.role, :read_records)
  Latest {
    open: db.open_card.map(card => sheet(db, user, card)),
    cautions: cautions(db, user),
    previous: find(db, db.log.size()).map(card => sheet(db, user, card)),
  }
}

fn cautions(db: State, user: User) -> List<Caution> {
  card = db.open_card else return []
  db.evidence().troubles
    .filter(flight => card.point.covers(flight.point))
    .map(flight => Caution { card: flight.number, notes: trouble_notes(db, user, flight.number) })
}

// Leaves out the note that a card was closed with, unless that was about trouble too.
fn trouble_notes(db: State, user: User, number: Int) -> List<Text> {
  entry = db.log.get(number) else panic("a troubled flight is in the log")
  access.notes(db, user, number)
    .filter(note => {
      note.written != entry.ended or entry.ending is :troubled or entry.reports().has(note.written)
    })
    .map(note => Text(note.text))
}

pub fn find(db: State, number: Int) -> Card? {
  if db.open_card?.number == number { db.open_card } else { db.log.get(number)?.card }
}

// The card that has this one's flight now, if that has been handed over.
pub fn handed_to(db: State, number: Int) -> Int? {
  claim if db.is_valid() and find(db, number) is not none {
    (result is not none) == harms.was_handed_over(db, number)
  }

  claim if db.is_valid() and result is some(holder) {
    holder > number
      and not harms.was_handed_over(db, holder)
      and every between in number..holder { harms.was_handed_over(db, between) }
  }

  if find(db, number) is none { return none }
  var last = number
  while find(db, last + 1)?.hand_over is not none {
    invariant last >= number
      and every between in number..last { harms.was_handed_over(db, between) }

    last += 1
  }

  if last == number { none } else { last }
}

pub fn sheet(db: State, user: User, card: Card) -> Sheet {
  entry = db.log.get(card.number)
  parts = db.parts.all_by(it => it.name).keys().filter(id => {
    if entry is some(closed) { closed.depends_on(id) } else { logbook.open_card_depends_on(db, id) }
  })

  status = if entry is some(closed) { status_of(closed, db.evidence()) } else { Status.open }
  Sheet {
    number: card.number,
    point: card.point,
    wind: card.wind,
    max_wind: card.max_wind,
    builds_on: card.builds_on,
    step_up: card.step_up,
    pilot_step: card.pilot_step,
    parts: parts.map(id => db.part_name(id)),
    pilot_name: access.name_on_card(db, user, card.number),
    pilot_id: db.issued_to.get(card.number),
    issued_at: card.issued.at,
    handed_from: card.hand_over?.from,
    wind_read_at: card.wind_read_at(),
    status,
    reason: if entry is some(closed) {
      reason(db, closed, status)
    } else {
      "This is the next flight."
    },
  }
}

pub fn status_of(entry: Entry, known: Evidence) -> Status {
  claim (result is :clean) == entry.counts()

  if entry.is_clean() {
    return if entry.stands() { :clean } else { :in_doubt }
  }

  if not entry.is_troubled() {
    return if entry.ending is :scrubbed { :scrubbed } else { :withdrawn }
  }

  if not entry.stands() { return :repaired }
  if known.troubles.any(flight => flight.number == entry.card.number) {
    :troubled
  } else {
    :cleared
  }
}

fn reason(db: State, entry: Entry, status: Status) -> Text {
  if entry.withdrawn_by is some(change) { return change_text(db, change) }
  match (status, entry.ending) {
    (:clean, _) => "This flight counts."
    (:troubled, _) =>
      "No card goes past this flight until it's flown cleanly, or one of its parts is changed."
    (:cleared, _) => "A later clean flight has gone at least as far."
    (_, :part_changed(change)) => change_text(db, change)
    (_, :ladder_changed) => "A ladder was changed."
    (_, :pilot_retired) => "Its pilot was retired."
    (_, :rules_changed) => "The app's rules were made stricter."
    (_, :trouble_reported(card)) => "Trouble was reported on card {card}."
    (_, :experience_lost(card)) =>
      "Trouble was reported on card {card}, which leaves this beyond its pilot's experience."
    (_, :scrubbed)
      if find(db, entry.card.number + 1) is some(next) and next.hand_over is not none =>
        "Handed over as card {next.number}."
    else => "It wasn't flown."
  }
}

fn change_text(db: State, number: Int) -> Text {
  change = db.changes.get(number) else panic("changes are never removed")
  "{db.part_name(change.part)} changed: {change.what}"
}
