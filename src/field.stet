// What the crew do at the field: enter the wind, get a card, hand it over, and say how it went.
import calls { Seen }
import server/backend { Tx, User }
import ../share/ladders { Point, Wind }
import ./access
import ./cards
import ./evidence { Refusal }
import ./harms
import ./logbook
import ./pilots
import ./planner
import ./records { Ending, Entry, Note, Stamp }
import ./roles { Role }
import ./state { State }

// The exports here call this `pilot`, and not `pilot_id`, since an open page sends it by that name.
pub type PilotId = Text

pub type Offer = planner.Offer
pub type NoteText = records.NoteText
pub type Outcome = clean | troubled | scrubbed

// A press at the field is about the flight that was just watched. One on a card's own page is about
// that card.
pub type Screen = field | own_page

// `handed_over` says that nothing was saved, and which card has the flight now.
pub type Recorded = saved | handed_over(to: Int)

table ending_for(outcome: Outcome) -> Ending {
  :clean    => :clean
  :troubled => :troubled
  :scrubbed => :scrubbed
}

export query offers(user: User, db: State, wind: Wind?, pilot: PilotId) -> List<Offer> {
  claim if succeeds { user.role >= Role.crew.rank() }
  claim if succeeds and db.is_valid() and wind is some(reading) {
    (every offer in result { db.allows_pilot(pilot, offer.point, reading) })
      and every point: Point {
        if db.allows_pilot(pilot, point, reading) { not result.is_empty() }
      }
  }

  access.permit(user.role, :fly)
  if not db.is_flying(pilot) { return [] }
  planner.offers(db.ladders, db.evidence(), db.experience(pilot), wind else return [])
}

pub type Verdict = allowed(Offer) | refused(reason: Text)

// Says whether a flight that's picked by hand could have a card.
export query check(user: User, db: State, point: Point, wind: Wind, pilot: PilotId) -> Verdict {
  claim if succeeds { user.role >= Role.crew.rank() }
  claim if succeeds and db.is_valid() {
    (result is :allowed(_)) == db.allows_pilot(pilot, point, wind)
  }

  access.permit(user.role, :fly)
  name = pilots.name_of(db, user, pilot)
  card = logbook.terms_for(db, pilot, point, wind) catch refusal {
    return :refused(refusal.message(name))
  }

  :allowed(planner.Offer(point, card))
}

// The flight is checked afresh, since what the page was told of it may be out of date.
export mutation issue(
  user: User,
  edit db: State,
  edit tx: Tx,
  point: Point,
  wind: Wind,
  pilot: PilotId,
) -> Int {
  access.permit(tx.role, :fly)
  name = pilots.name_of(db, user, pilot)
  logbook.issue_card(edit db, pilot, point, wind, logbook.stamp(tx)) catch Refusal(refusal) {
    fail calls.invalid(refusal.message(name))
  }
}

// Returns the new card's number.
export mutation hand_over(
  user: User,
  edit db: State,
  edit tx: Tx,
  card: Seen<Int>,
  pilot: PilotId,
) -> Int {
  claim if succeeds and (old db).is_valid() {
    (old db).open_card is some(earlier)
      and earlier.number == card.value
      and db.log.row(card.value)?.ending == Ending.scrubbed
      and db.open_card is some(next)
      and next.number == card.value + 1
      and next.hand_over?.from == card.value
      and db.issued_to.row(next.number) == pilot
  }

  // Nobody is credited with a flight by a change of seats.
  claim if succeeds and (old db).is_valid() {
    every anyone: Text {
      every flight: Int {
        harms.experience_from(db, anyone, flight) == harms.experience_from(old db, anyone, flight)
      }
    }
  }

  access.permit(tx.role, :fly)
  name = pilots.name_of(db, user, pilot)
  logbook.hand_over_card(edit db, card.value, pilot, logbook.stamp(tx)) catch Refusal(refusal) {
    fail calls.invalid(refusal.message(name), field: "pilot")
  }
}

// Closes the open card with its result, or reports trouble on a card that has been closed.
export mutation record(
  edit db: State,
  edit tx: Tx,
  card: Seen<Int>,
  outcome: Outcome,
  note: NoteText,
  screen: Screen? = none,  // A page from an earlier release doesn't say.
) -> Recorded {
  // Nothing from the field goes on a card whose flight has gone to another.
  claim if succeeds and screen != Screen.own_page and (old db).is_valid() {
    if harms.was_handed_over(old db, card.value) {
      result is :handed_over(_) and identical(db, old db)
    }
  }

  // No other trouble is turned away, however late it comes.
  claim if outcome is :troubled and (old db).is_valid() {
    is_a_card = (old db).open_card?.number == card.value or (old db).log.row(card.value) is not none
    is_misplaced = screen != Screen.own_page and harms.was_handed_over(old db, card.value)
    if is_a_card and old tx.role >= Role.crew.rank() and not note.is_blank() and not is_misplaced {
      succeeds and result is :saved
    }
  }

  // No report is taken and then ignored, whatever had happened to its card before.
  claim if succeeds and result is :saved and outcome is :troubled and (old db).is_valid() {
    db.log.row(card.value) is some(reported) and harms.is_uncleared(db.log, reported)
  }

  // No card that was issued before trouble was known can clear it, however that card ends.
  claim if succeeds and result is :saved and outcome is :troubled and (old db).is_valid() {
    db.log.row(card.value) is some(reported) and every flight: Entry {
      if harms.was_issued(old db, flight.card) { not harms.clears(flight, reported) }
    }
  }

  claim if succeeds and outcome is not :troubled { (old db).open_card?.number == card.value }

  // A clean flight is added to the experience of its own card's pilot, and nothing else is.
  claim if succeeds and outcome is :clean {
    every anyone: Text {
      every flight: Int {
        is_theirs = flight == card.value and (old db).issued_to.row(flight) == anyone
        harms.experience_from(db, anyone, flight)
          == if is_theirs {
            (old db).open_card?.point
          } else {
            harms.experience_from(old db, anyone, flight)
          }
      }
    }
  }

  access.permit(tx.role, :fly)
  (number, stamp) = (card.value, logbook.stamp(tx))
  if outcome is :troubled {
    if belongs_on(db, number, screen) is some(holder) { return turn_away(number, holder, screen) }
    if note.is_blank() { fail calls.invalid("Say what went wrong.", field: "note") }
  }

  if db.open_card?.number == number {
    logbook.close_card(edit db, ending_for(outcome), stamp)
  } else {
    take_late_report(edit db, number, outcome, stamp)
  }

  if not note.is_blank() {
    db.notes.insert((number, tx.new_id()), access.for_crew(Note { text: note, written: stamp }))
  }

  :saved
}

// The card that a press belongs on, if it was made at the field for one that has been handed over.
fn belongs_on(db: State, number: Int, screen: Screen?) -> Int? {
  if screen == Screen.own_page { none } else { cards.handed_to(db, number) }
}

// Tells the page that nothing was saved. An earlier release's page would take any answer to mean
// that it was, so that gets a refusal.
fn turn_away(number: Int, holder: Int, screen: Screen?) -> Recorded {
  if screen is not none { return :handed_over(holder) }
  fail calls.invalid(
    "Nothing was saved, since card {number} was handed over. Reload the page, and try again."
  )
}

// A closed card takes no result but trouble, since bad news isn't turned away for coming late.
fn take_late_report(edit db: State, number: Int, outcome: Outcome, reported: Stamp) {
  entry = db.log.get(number) else fail calls.not_found("There's no card {number}.")
  if outcome is not :troubled { fail calls.invalid("Card {number} {why_closed(entry)}.") }
  logbook.report_late_trouble(edit db, number, reported)
}

fn why_closed(entry: Entry) -> Text {
  if entry.is_troubled() { return "has already been recorded as troubled" }
  match entry.ending {
    :clean => "has already been recorded as clean"
    :scrubbed => "has been scrubbed"
    else => "has been withdrawn, so it can't prove anything"
  }
}
