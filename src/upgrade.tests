import server/saved_state
import ../share/ladders { at, Ladders, Point, sample_ladders }
import ./cards
import ./example_plan
import ./roles { Role }
import ./records { Change, Entry, issued_card, LateTrouble, stamp, StepUp }
import ./state { change_as }

// `names` has what was typed on each card.
fn saved(
  closed: [(Card, records.Ending)],
  open: Card?,
  names: [PilotName] = ["Pia", "Pia", "Pia"],
) -> State {
  var db = State { ladders: sample_ladders(), open_card: open }
  for (issued, ending) in closed {
    db.log.put(issued.number, Entry { card: issued, ending, ended: stamp })
  }

  for number in 1..=(open?.number else closed.size) {
    db.name_on_card.put(number, access.for_crew(names[number - 1]))
  }

  db
}

fn upgrade(edit db: State) {
  for number in db.log.all().keys() {
    expect change_as(none, edit db, (draft, _) => repeat_report(edit draft, number)) is none
  }

  expect change_as(none, edit db, (draft, tx) => finish(edit draft, edit tx)) is none
  expect db.has_applied_aircraft_rules and db.has_finished_upgrade
}

fn statuses(db: State) -> List<Str> {
  db.log.all().values().map(entry => cards.status_of(entry, db.evidence()).name)
}

test "a flight from below a starting level gains its parts, and goes if one has been changed" {
  var db =
    saved([(issued_card(1, at(6, 1, 50)), :clean)], issued_card(2, at(7, 1, 50), builds_on: 1))
  db.ladders.speed = ladders.Ladder { steps: [ladders.step(7, 4, ["Chain"])] }
  is_changed = each(false, true)
  if is_changed {
    db.changes.put(1, Change { part: "Chain", what: "New.", logged: stamp })
    db.open_card = db.open_card.map(open => Card { ..open, changes_before: 1 })
  }

  upgrade(edit db)
  expect db.log.get(1)?.depends_on("Chain") == true
  expect statuses(db).join(" ") == if is_changed { "in_doubt withdrawn" } else { "clean" }
}

test "an open card goes if a lower step has a stricter wind limit than it shows" {
  var db = saved([], issued_card(1, at(6, 1, 50)))
  limit: ladders.Wind = each(2.9, 3)
  db.ladders.height = ladders.Ladder { steps: [ladders.step(0.5, limit), ladders.step(1, 3)] }
  upgrade(edit db)
  expect (db.log.get(1)?.ending == records.Ending.rules_changed) == (limit < 3)
}

test "an open card goes if it's above a cap, but not if the last release left it there" {
  climb = Card { ..issued_card(1, at(7, 1, 50)), step_up: StepUp { axis: :height, from: 0.5 } }
  (point, had_aircraft_rules) = (each(at(6, 2, 50), at(6, 1, 100)), each(false, true))
  var db = saved(
    [(climb, :troubled), (issued_card(2, at(6, 1, 50)), :clean)],
    issued_card(3, point, builds_on: 2),
  )
  db.has_applied_aircraft_rules = had_aircraft_rules
  upgrade(edit db)
  expect (db.open_card is none) == (point.height == 2 and not had_aircraft_rules)
}

// Card 1 was scrubbed, and trouble was reported on it before any other card had been closed.
fn with_report(reported: Moment) -> State {
  var db = saved([(issued_card(1, at(6, 1, 50)), :scrubbed)], issued_card(2, at(6, 1, 50)))
  report = LateTrouble { reported: Stamp { ..stamp, at: reported }, last_card: 1 }
  _ = db.log.update(1, entry => { entry.late_trouble = report })
  db
}

test "a card that's still open from before a report will count, but won't clear it" {
  delay = each(-1m, 0s, 1m)
  var db = with_report(stamp.at + delay)
  upgrade(edit db)
  logbook.close_card(edit db, :clean, stamp)
  expect statuses(db).join(" ") == if delay < 0s { "cleared clean" } else { "troubled clean" }
  expect db.log.get(1)?.reports().size == 1
}

test "trouble that's already cleared or withdrawn stays so" {
  var db = with_report(stamp.at + 1m)
  is_cleared = each(false, true)
  if is_cleared {
    logbook.close_card(edit db, :clean, stamp)
  } else {
    db.changes.put(1, Change { part: "Saddle", what: "New.", logged: stamp })
    _ = db.log.update(1, entry => { entry.withdrawn_by = 1 })
  }

  upgrade(edit db)
  expect statuses(db).join(" ") == if is_cleared { "cleared clean" } else { "repaired" }
}

fn example_ladders() -> Ladders {
  var db = State {}, tx = saved_state.fake_tx("kim", Moment.epoch(), Role.engineer.rank())
  example_plan.load(edit db, edit tx)
  db.ladders
}

fn revealed(stored: private_rows.Private<PilotName>) -> Text {
  stored.read(private_rows.read_as(stored.owner)) else panic("it's read as its owner")
}

// Each pilot's name, with the numbers of their clean flights.
fn roster(db: State) -> List<(Text, List<Int>)> {
  db.roster.all()
    .to_list()
    .map(((id, pilot)) => (revealed(pilot.name), db.clean_cards(id).map(it => it.number)))
    .sorted()
}

test "the names on old cards become the roster, and a card beyond its pilot's experience goes" {
  (last, had_aircraft_rules) = (PilotName(each("Bo", "ANN")), each(false, true))
  plan = example_ladders()
  flown = [
    issued_card(1, at(6, 0.5, 20), plan: plan),
    issued_card(2, at(6, 1, 20), builds_on: 1, plan: plan),
  ]
  var db = saved(
    flown.map(it => (it, records.Ending.clean)),
    issued_card(3, at(6, 2, 20), builds_on: 2, plan: plan),
    names: ["Ann", "ann", last],
  )

  db.ladders = plan
  db.has_applied_aircraft_rules = had_aircraft_rules
  upgrade(edit db)
  expect db.name_on_card.all().values().map(revealed) == ["Ann", "ann", last]
  if last == "Bo" {
    expect roster(db) == [("Ann", [1, 2]), ("Bo", [])]
    expect statuses(db).join(" ") == "clean clean withdrawn"
  } else {
    expect roster(db) == [("Ann", [1, 2])]
    expect statuses(db).join(" ") == "clean clean" and db.open_card?.number == 3
  }

  // A later start does nothing more.
  once = copy db
  upgrade(edit db)
  expect roster(db) == roster(once) and db.open_card == once.open_card
}

test "old names are compared and trimmed as the roster's are, however their cards ended" {
  endings: List<records.Ending> = [:scrubbed, :clean, :troubled, :clean, :clean]
  var db = saved(
    List.filled_by(5, i => (issued_card(i + 1, at(6, 0.5, 50)), endings[i])),
    none,
    names: [" Zoë ", "ZOE\u{308}", "zoë", "Zoe", "\u{a0}Al\u{feff}"],
  )

  upgrade(edit db)
  expect roster(db) == [("Al", [5]), ("Zoe", [4]), ("Zoë", [2])]
}
