// Who may see and do what. Every export asks here first, and doesn't test the caller itself.
import calls
import server/private_rows { Private }
import ./roles { Role }

pub type Action = read_records | fly | maintain

table least_role(action: Action) -> Role {
  :read_records or :fly => :crew
  :maintain             => :engineer
}

table refusal(action: Action) -> Str {
  :read_records => "Only the crew can see this. Ask the chief engineer to add you."
  :fly          => "Only the crew can do that. Ask the chief engineer to add you."
  :maintain     => "Only the chief engineer can do that."
}

pub fn may(rank: Int, action: Action) -> Bool { rank >= least_role(action).rank() }

pub fn permit(rank: Int, action: Action) {
  if not may(rank, action) { fail calls.forbidden(refusal(action)) }
}

// Wraps a pilot's name or a note, which supporters mustn't see.
pub fn for_crew<T>(take row: T) -> Private<T> { Private("crew", row) }
