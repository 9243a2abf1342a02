// Who may see and do what. Any account may see the chart, and the other records are only
// reached through `permit`.
import calls
import server/backend { User }
import server/private_rows { Private }
import ./records { Note, Pilot, PilotName }
import ./roles { Role }
import ./state { State }

pub type Action = read_records | fly | maintain

table least_role(action: Action) -> Role {
  :read_records or :fly => :crew
  :maintain             => :engineer
}

table refusal(action: Action) -> Str {
  :read_records => "Only the crew can see this. Ask the chief engineer to add you."
  :fly          => "Only the crew can do that. Ask the chief engineer to add you."
  :maintain     => "Only the chief engineer can do that."
}

pub fn may(rank: Int, action: Action) -> Bool { rank >= least_role(action).rank() }

pub fn permit(rank: Int, action: Action) {
  if not may(rank, action) { fail calls.forbidden(refusal(action)) }
}

// Wraps a pilot's name or a note, which supporters mustn't see.
pub fn for_crew<T>(take row: T) -> Private<T> { Private("crew", row) }

pub fn as_crew<T>(user: User, stored: Private<T>) -> read T? {
  from stored

  claim if result is not none { user.role >= Role.crew.rank() }

  if not may(user.role, :read_records) { return none }
  stored.read(private_rows.read_as(stored.owner))
}

pub fn name_of(user: User, pilot: Pilot) -> PilotName {
  as_crew(user, pilot.name) else fail calls.forbidden(refusal(:read_records))
}

pub fn name_on_card(db: State, user: User, card: Int) -> Text {
  stored = db.name_on_card.get(card) else return ""
  as_crew(user, stored) else ""
}

pub fn notes(db: State, user: User, card: Int) -> List<Note> {
  db.notes.all().under(card).values().filter_map(stored => copy as_crew(user, stored))
}
