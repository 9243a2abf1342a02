// Parts and ladders for a new club to start from. The figures are made up, and are there to be
// edited.
import calls
import server/backend { Tx }
import ../share/ladders { Amount, Ladder, Ladders, Step, Wind }
import ./access
import ./records { Part, PartName }
import ./state { State }

// Each row has a step's amount, its wind limit and its parts. No part is in two rows.
type Rows = List<(Amount, Wind, List<PartName>)>

const speeds: Rows = [
  (6, 3, ["Main spar"]),
  (6.5, 3, []),
  (7, 3, ["Propeller"]),
  (7.5, 2.5, []),
  (8, 2, ["Wing skin"]),
]

const heights: Rows = [
  (0.3, 3, ["Landing gear"]),
  (0.5, 3, ["Elevator"]),
  (1, 2.5, []),
  (2, 2, ["Bracing wires"]),
  (3, 1.5, []),
]

const distances: Rows = [
  (20, 3, []),
  (50, 3, []),
  (100, 3, ["Rudder"]),
  (200, 2.5, ["Drive chain"]),
  (400, 2, []),
  (800, 1.5, ["Cockpit fairing"]),
]

export mutation load(edit db: State, edit tx: Tx) {
  access.permit(tx.role, :maintain)

  // This sets the ladders without applying their parts to earlier flights, so there must be none.
  if db.parts.size() > 0 or db.log.size() > 0 or db.ladders != (Ladders {}) {
    fail calls.invalid("The example is only for a club that has no parts or ladders yet.")
  }

  speed = add_ladder(edit db, edit tx, speeds)
  height = add_ladder(edit db, edit tx, heights)
  distance = add_ladder(edit db, edit tx, distances)
  db.ladders = Ladders { speed, height, distance }
}

// Saves the rows' parts, and returns a ladder that names them.
fn add_ladder(edit db: State, edit tx: Tx, rows: Rows) -> Ladder {
  var steps = List<Step>()
  for id, (amount, max_wind, names) in rows {
    parts = names.map(_ => tx.new_id())
    for i, name in names { db.parts.insert(parts[i], Part { name }) }
    steps.push(Step { id, amount, max_wind, parts })
  }

  Ladder { steps }
}
