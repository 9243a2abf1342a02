// The list of the aircraft's parts.
import calls { Edit, Seen }
import unicode
import server/backend { Tx, User }
import ../share/ladders { Axis }
import ./access
import ./changes { Withdrawal }
import ./logbook
import ./records { Part }
import ./state { State }

pub type PartName = records.PartName

pub data NamedPart { key id: Text, name: PartName }

export query list(user: User, db: State) -> List<NamedPart> {
  access.permit(user.role, :read_records)
  by_name(db)
}

fn by_name(db: State) -> List<NamedPart> {
  db.parts.all_by(it => it.name).map(row => NamedPart { id: row.key(), name: row.value().name })
}

// `needed_from` has the lowest step of each ladder that names the part, as in "Height from 1 m".
pub data PartUse { part: NamedPart, needed_from: List<Text>, at_stake: Withdrawal }

export query overview(user: User, db: State) -> List<PartUse> {
  access.permit(user.role, :read_records)
  standing = db.log.all().values().filter(entry => entry.stands())
  by_name(db).map(part => PartUse {
    part,
    needed_from: needed_from(db, part.id),
    at_stake: Withdrawal {
      results: standing.filter(entry => entry.depends_on(part.id)).map(entry => entry.card.number),
      open_card: if logbook.open_card_depends_on(db, part.id) {
        db.open_card?.number
      } else {
        none
      },
    },
  })
}

fn needed_from(db: State, id: Str) -> List<Text> {
  Axis.all.filter_map(axis => {
    lowest = try db.ladders.along(axis).steps.first_where(step => step.parts.has(id))
    some(Text("{axis.title} from {axis.text(lowest.amount)}"))
  })
}

export mutation add(edit db: State, edit tx: Tx, name: PartName) -> Text {
  access.permit(tx.role, :maintain)
  id = tx.new_id()
  db.parts.insert(id, Part { name: unused_name(db, id, name) })
  id
}

export mutation rename(edit db: State, edit tx: Tx, id: Text, typed: Edit<PartName>) -> PartName {
  access.permit(tx.role, :maintain)
  saved = db.parts.get(id) else fail calls.not_found("That part has been removed.")
  name = unused_name(db, id, typed.over(saved.name))
  db.parts.put(id, Part { name })
  name
}

export mutation remove(edit db: State, edit tx: Tx, seen: Seen<NamedPart>) {
  access.permit(tx.role, :maintain)
  id = seen.value.id
  saved = db.parts.get(id) else return
  seen.check_unchanged(NamedPart { id, name: saved.name })
  if db.names_part(id) {
    fail calls.invalid("{saved.name} can't be removed, since a step, a card or a change names it.")
  }

  db.parts.remove(id)
}

// Trims a name for the part `id`, and refuses one that another part has.
fn unused_name(db: State, id: Str, typed: Str) -> PartName {
  if db.parts.find(it => it.name, unicode.name_key(typed)) is some((other_id, other))
      and other_id != id {
    fail calls.invalid("There's already a part called {other.name}.", field: "name")
  }

  PartName.of(Text(unicode.trim(typed))) else fail calls.invalid("Enter a name.", field: "name")
}
