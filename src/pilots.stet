// The roster of pilots, who need no account.
import calls { Edit }
import unicode
import server/backend { Tx, User }
import ../share/ladders { Point, point_by }
import ./access
import ./logbook
import ./records { Pilot }
import ./roles { Role }
import ./state { State }

pub type PilotName = records.PilotName

pub data ListedPilot { key id: Text, name: PilotName, is_retired: Bool }

// A pilot's clean flights. `best` has the most on each ladder, which may be from different ones.
pub data Flown { pilot: ListedPilot, flights: Int, last_at: Moment?, best: Point? }

export query list(user: User, db: State) -> List<Flown> {
  claim if succeeds { user.role >= Role.crew.rank() }

  access.permit(user.role, :read_records)
  by_name(db, user).map(pilot => {
    cards = db.clean_cards(pilot.id)
    best = point_by(axis => cards.map(card => card.point.along(axis)).max())
    Flown { pilot, flights: cards.size, last_at: cards.last()?.issued.at, best }
  })
}

// The pilots whom a card can be issued to, and the id of the last card's.
pub data Choices { pilots: List<ListedPilot>, last: Text? }

export query choices(user: User, db: State) -> Choices {
  claim if succeeds { user.role >= Role.crew.rank() }

  access.permit(user.role, :fly)
  Choices {
    pilots: by_name(db, user).filter(pilot => not pilot.is_retired),
    last: db.issued_to.get(db.log.size()),
  }
}

fn by_name(db: State, user: User) -> List<ListedPilot> {
  db.roster.all()
    .to_list()
    .map(((id, pilot)) => ListedPilot {
      id,
      name: access.name_of(user, pilot),
      is_retired: pilot.is_retired,
    })
    .sorted_by(pilot => unicode.name_key(pilot.name))
}

export mutation add(user: User, edit db: State, edit tx: Tx, name: PilotName) -> Text {
  access.permit(tx.role, :maintain)
  id = tx.new_id()
  db.roster.insert(id, Pilot { name: access.for_crew(unused_name(db, user, id, name)) })
  id
}

export mutation rename(
  user: User,
  edit db: State,
  edit tx: Tx,
  id: Text,
  typed: Edit<PilotName>,
) -> PilotName {
  access.permit(tx.role, :maintain)
  saved = find(db, id)
  name = unused_name(db, user, id, typed.over(access.name_of(user, saved)))
  db.roster.put(id, Pilot { ..saved, name: access.for_crew(name) })
  name
}

export mutation set_retired(edit db: State, edit tx: Tx, id: Text, is_retired: Bool) {
  access.permit(tx.role, :maintain)
  _ = find(db, id)
  logbook.set_retired(edit db, id, is_retired, logbook.stamp(tx))
}

pub fn name_of(db: State, user: User, id: Str) -> PilotName { access.name_of(user, find(db, id)) }

fn find(db: State, id: Str) -> Pilot {
  db.roster.get(id) else fail calls.not_found("That pilot isn't on the roster.")
}

// Trims a name for the pilot `id`, and refuses one that another pilot has. The roster has no index
// of names, since any query could read its keys.
fn unused_name(db: State, user: User, id: Str, typed: Str) -> PilotName {
  wanted = unicode.name_key(typed)
  for other in by_name(db, user) {
    if other.id != id and unicode.name_key(other.name) == wanted {
      fail calls.invalid("There's already a pilot called {other.name}.", field: "name")
    }
  }

  PilotName.of(Text(unicode.trim(typed))) else fail calls.invalid("Enter a name.", field: "name")
}
