// The log of every card, and each card's story.
import calls
import json { Json }
import server/backend { User }
import ../share/ladders { Point, Wind }
import ../share/status { Status }
import ./access
import ./account
import ./cards { Sheet }
import ./records { Ending, Entry, Stamp }
import ./state { State }

pub data Line {
  number: Int,
  at: Moment,
  point: Point,
  wind: Wind,
  pilot_name: Text,
  status: Status,
}

// An open page reads the name as `pilot`.
pub Line is Json { pilot_name as "pilot" }

export query list(user: User, db: State) -> List<Line> {
  access.permit(user.role, :read_records)
  known = db.evidence()
  var issued = db.log.all().values().map(entry => (entry.card, cards.status_of(entry, known)))
  if db.open_card is some(card) { issued.push((card, :open)) }
  issued.map(((card, status)) => Line {
    number: card.number,
    at: card.issued.at,
    point: card.point,
    wind: card.wind,
    pilot_name: access.name_on_card(db, user, card.number),
    status,
  })
}

pub data Event { text: Text, is_note: Bool = false, person: Text, at: Moment }
pub data Story { card: Sheet, events: List<Event> }

export query story(user: User, db: State, number: Int) -> Story {
  access.permit(user.role, :read_records)
  card = cards.find(db, number) else fail calls.not_found("There's no card {number}.")
  var events: List<Event> = [event(db, "Issued", card.issued)]
  if db.log.get(number) is some(entry) { events.extend(later_events(db, entry)) }
  for note in access.notes(db, user, number) {
    events.push(Event { ..event(db, note.text, note.written), is_note: true })
  }

  Story { card: cards.sheet(db, user, card), events: events.sorted_by(it => it.at) }
}

fn later_events(db: State, entry: Entry) -> List<Event> {
  var events: List<Event> = [event(db, ending_text(entry.ending), entry.ended)]
  for reported in entry.reports() { events.push(event(db, "Trouble reported", reported)) }
  for change in entry.withdrawals().filter_map(number => db.changes.get(number)) {
    events.push(event(db, "Result withdrawn", change.logged))
  }

  events
}

table ending_text(ending: Ending) -> Str {
  :clean    => "Recorded as clean"
  :troubled => "Recorded as troubled"
  :scrubbed => "Scrubbed"
  else      => "Withdrawn"
}

fn event(db: State, text: Str, stamp: Stamp) -> Event {
  person = if stamp.user_id == "" { "The app" } else { account.name_of(db, stamp.user_id) }
  Event { text, person, at: stamp.at }
}
