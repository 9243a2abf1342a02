// The list of the aircraft's parts.
import calls
import unicode
import server/backend { Tx, User }
import ./access
import ./records { Part }
import ./state { State }

pub type PartName = records.PartName

pub data NamedPart { key id: Text, name: PartName }

export query list(user: User, db: State) -> List<NamedPart> {
  access.permit(user.role, :read_records)
  db.parts.all_by(it => it.name).map(row => NamedPart { id: row.key(), name: row.value().name })
}

export mutation add(edit db: State, edit tx: Tx, name: PartName) -> Text {
  access.permit(tx.role, :maintain)
  id = tx.new_id()
  db.parts.insert(id, Part { name: unused_name(db, id, name) })
  id
}

// Trims a name for the part `id`, and refuses one that another part has.
fn unused_name(db: State, id: Str, typed: Str) -> PartName {
  if db.parts.find(it => it.name, unicode.name_key(typed)) is some((other_id, other))
      and other_id != id {
    fail calls.invalid("There's already a part called {other.name}.", field: "name")
  }

  PartName.of(Text(unicode.trim(typed))) else fail calls.invalid("Enter a name.", field: "name")
}
