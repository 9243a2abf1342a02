// These tests break each rule in `State.rules` on purpose. The mutations never do, so nothing else
// would notice if a rule were weakened or removed.
import ../share/ladders { at, Point, sample_ladders }
import ./records { HandOver, issued_card, LateTrouble, log_of, stamp, Superseded }

// Makes a change as Kim in this role or, with none, as the app itself. Returns the name of the
// first rule that it breaks.
pub fn change_as(
  role: Role?,
  edit db: State,
  make_edit: fn(edit State, edit saved_state.Tx),
) -> Text? {
  before = copy db
  user_id = if role is none { "" } else { "kim" }
  var tx = saved_state.fake_tx(user_id, Moment.epoch(), role?.rank() else 0)
  make_edit(edit db, edit tx)
  saved_state.run_rules(before, db, edit tx)
  tx.broken_rule.map(rule => Text("{rule.text()}"))
}

// Card 1 was clean at 7 m/s, and card 2 is open for 8 m/s.
fn sample_state() -> State {
  var db = State {
    ladders: sample_ladders(),
    open_card: issued_card(2, at(8, 0.5, 50), builds_on: 1),
    has_finished_upgrade: true,
  }

  db.log.put(1, Entry { card: issued_card(1, at(7, 0.5, 50)), ending: :clean, ended: stamp })
  for name in ["Saddle", "Spar"] { db.parts.put(name, Part { name }) }
  for number in 1..=2 { db.issued_to.put(number, "pia") }
  db.name_on_card.put(1, Private("crew", "Pia"))
  for id in ["pia", "noor"] { db.roster.put(id, pilot(id)) }
  db
}

fn pilot(name: Str) -> Pilot { Pilot { name: Private("crew", PilotName(name)) } }

// Opens a card with none of `issue_card`'s checks.
fn issue(edit db: State, next: Card, to: Str = "pia") {
  db.open_card = next
  db.issued_to.put(next.number, to)
}

fn close(edit db: State, ending: records.Ending) {
  open = db.open_card.take() else return
  db.log.put(2, Entry { card: open, ending, ended: stamp, last_change: db.changes.size() })
}

// Returns the name of the first rule that an edit of the sample breaks.
fn broken(make_edit: fn(edit State), role: Role = :engineer) -> Text? {
  broken_from(sample_state(), make_edit, role: role)
}

fn broken_from(before: State, make_edit: fn(edit State), role: Role = :engineer) -> Text? {
  var db = copy before
  change_as(role, edit db, (draft, _) => make_edit(edit draft))
}

test "only an engineer can set someone else's name" {
  expect broken(db => db.names.put("kim", "Kim"), role: :supporter) is none
  expect broken(db => db.names.put("lee", "Lee"), role: :crew) is not none
  expect broken(db => db.names.put("lee", "Lee")) is none
}

test "only an engineer maintains the aircraft" {
  rule = "only an engineer maintains the aircraft"
  expect broken(db => db.parts.put("fin", Part { name: "Fin" })) is none
  expect broken(db => db.parts.put("fin", Part { name: "Fin" }), role: :crew) == rule
  expect broken(db => { db.ladders = Ladders {} }, role: :crew) == rule
}

test "only an engineer keeps the roster, and nobody is deleted from it" {
  rule = "only an engineer keeps the roster"
  id = each("noor", "new")
  expect broken(db => db.roster.put(id, pilot("Cy"))) is none
  expect broken(db => db.roster.put(id, pilot("Cy")), role: :crew) == rule
  expect broken(db => db.roster.remove("noor")) == "nobody is deleted from the roster"
}

test "only the crew handle cards" {
  expect broken(db => close(edit db, :clean), role: :crew) is none
  expect broken(db => close(edit db, :clean), role: :supporter) == "only the crew handle cards"
}

test "the data is upgraded before anyone changes it, and only once" {
  rule = "the data is upgraded before anyone changes it"
  (upgraded, earlier) = (sample_state(), State { ..sample_state(), has_finished_upgrade: false })
  expect broken_from(earlier, db => close(edit db, :clean)) == rule
  expect broken(db => { db.has_finished_upgrade = false }) == rule

  var db = each(upgraded, earlier)
  is_due = not db.has_finished_upgrade
  by_the_app = change_as(none, edit db, (draft, _) => {
    draft.has_finished_upgrade = true
    close(edit draft, :rules_changed)
  })

  expect (by_the_app is none) == is_due
}

test "history is only added to" {
  rule = "history is only added to"
  expect broken(db => db.log.remove(1)) == rule
  expect broken(db => db.name_on_card.remove(1)) == rule
  for number in 1..=2 {
    expect broken(db => db.issued_to.put(number, "noor")) == rule
  }

  expect broken(db => { db.open_card = none }) == rule
  expect broken(db => {
    _ = db.log.update(1, entry => { entry.card.point.height = 2 })
  }) == rule

  expect broken(db => db.log.put(3, log_of([(at(8, 2, 400), :clean)])[0])) == rule
}

test "a report or a withdrawal is only replaced by a new report that keeps it" {
  (first, second) =
    (LateTrouble { reported: stamp, last_card: 1 }, LateTrouble { reported: stamp, last_card: 2 })
  was = Entry { ..log_of([(at(7, 0.5, 50), :clean)])[0], late_trouble: first, withdrawn_by: 1 }
  kept = Superseded { late_trouble: first, withdrawn_by: 1 }
  now = Entry { ..was, late_trouble: second, withdrawn_by: none, superseded: [kept] }
  expect rules.only_adds_to(was, now) and not rules.only_adds_to(now, was)
  expect not rules.only_adds_to(
    was,
    each(
      Entry { ..was, withdrawn_by: none },
      Entry { ..was, late_trouble: second },
      Entry { ..now, late_trouble: none },
      Entry { ..now, withdrawn_by: 1 },
      Entry { ..now, superseded: [Superseded { ..kept, withdrawn_by: none }] },
    ),
  )
}

// Closes the sample's card, and opens another.
fn broken_by_next(ending: records.Ending, next: Card) -> Text? {
  broken(db => {
    close(edit db, ending)
    issue(edit db, next)
  })
}

test "a card goes one step at most" {
  rule = "a card goes one step at most"
  expect broken_by_next(:clean, issued_card(3, at(8, 1, 50), builds_on: 2)) is none
  expect broken_by_next(:scrubbed, issued_card(3, at(8, 1, 50), builds_on: 2)) == rule
  expect broken_by_next(:clean, issued_card(3, at(8, 1, 50), builds_on: each(1, 9))) == rule
  expect broken_by_next(:clean, issued_card(3, at(8, 1, 50))) == rule
  expect broken_by_next(:clean, issued_card(3, each(at(8, 2, 50), at(8, 1, 100)), builds_on: 2))
    == rule
}

const unfit_pilot = "no card is open for a retired pilot, or beyond its pilot's experience"

test "a card gets its pilot as it's issued, and that pilot isn't retired" {
  rule = unfit_pilot
  expect broken(db => db.issued_to.put(3, "noor")) == "a card gets its pilot as it's issued"
  expect broken(db => db.roster.put("noor", Pilot { ..pilot("noor"), is_retired: true })) is none
  expect broken(db => db.roster.put("pia", Pilot { ..pilot("pia"), is_retired: true })) == rule
  expect broken(db => {
    close(edit db, :clean)
    issue(edit db, issued_card(3, at(6, 1, 50)), to: "nobody")
  }) == rule
}

test "a card goes one step at most beyond its own pilot's flights" {
  (to, point) = (each("pia", "noor"), each(at(6, 1, 50), at(7, 1, 50)))
  rule = broken(db => {
    close(edit db, :scrubbed)
    issue(edit db, issued_card(3, point, builds_on: 1), to: to)
  })

  expect if to == "noor" and point.speed == 7 { rule == unfit_pilot } else { rule is none }
}

test "a withdrawn flight is experience, but not one that had trouble or wasn't flown" {
  var db = sample_state()
  flown = Entry { card: issued_card(2, at(7, 0.5, 50)), ending: :clean, ended: stamp }
  (second, is_experience) = each(
    (Entry { ..flown, withdrawn_by: 1 }, true),
    (Entry { ..flown, ending: :scrubbed }, false),
    (Entry { ..flown, ending: :troubled, withdrawn_by: 1 }, false),
    (
      Entry {
        ..flown,
        late_trouble: LateTrouble { reported: stamp, last_card: 2 },
        withdrawn_by: 1,
      },
      false,
    ),
  )

  db.log.put(2, second)
  db.issued_to.put(2, "noor")
  issue(edit db, issued_card(3, at(8, 0.5, 50), builds_on: 1), to: "noor")
  rule = rules.broken_invariant(db)
  expect if is_experience { rule is none } else { rule == unfit_pilot }
}

test "a card has its steps' wind limit and parts" {
  good = issued_card(3, at(8, 1, 50), builds_on: 2)
  bad = each(Card { ..good, wind: 3.1 }, Card { ..good, max_wind: 4 }, Card { ..good, parts: [] })
  expect broken_by_next(:clean, bad) == "a card has its steps' wind limit and parts"
}

test "no card goes past trouble" {
  expect broken_by_next(:troubled, issued_card(3, at(8, 0.5, 50), builds_on: 1)) is none
  expect broken_by_next(:troubled, issued_card(3, at(8, 1, 50), builds_on: 1))
    == "no card goes past trouble that hasn't been cleared"
}

test "only a later, clean flight that goes as far lets a card past trouble" {
  var db = sample_state()
  close(edit db, :clean)
  trouble = Entry { card: issued_card(3, at(6, 1, 50)), ending: :troubled, ended: stamp }
  again = Entry { card: issued_card(4, at(6, 1, 50)), ending: :clean, ended: stamp }
  report = LateTrouble { reported: stamp, last_card: 4 }
  (third, fourth, is_allowed) = each(
    (trouble, again, true),
    (trouble, Entry { ..again, withdrawn_by: 1 }, true),
    (trouble, Entry { ..again, ending: :scrubbed }, false),
    (trouble, Entry { ..again, card: issued_card(4, at(7, 0.5, 50)) }, false),
    (trouble, Entry { ..again, late_trouble: report, withdrawn_by: 1 }, false),
    (Entry { ..trouble, late_trouble: report }, again, false),
    (Entry { ..trouble, late_trouble: report, withdrawn_by: 1 }, again, true),
  )

  for number in 3..=4 { db.issued_to.put(number, "pia") }
  db.log.put(3, third)
  db.log.put(4, fourth)
  issue(edit db, issued_card(5, at(7, 1, 50), builds_on: 1))
  rule = rules.broken_invariant(db)
  expect if is_allowed {
    rule is none
  } else {
    rule == "no card goes past trouble that hasn't been cleared"
  }
}

// Card 2 was clean at 1 m, and card 3 was another first at 1 m, but faster.
fn after_two_climbs(ending: records.Ending) -> State {
  var db = sample_state()
  db.open_card = issued_card(2, at(6, 1, 50))
  close(edit db, :clean)
  climb = Card {
    ..issued_card(3, at(7, 1, 50), builds_on: 1),
    step_up: records.StepUp { axis: :height, from: 0.5 },
  }

  db.log.put(3, Entry { card: climb, ending, ended: stamp })
  db
}

test "no card is issued above a cap, or left there by a report" {
  rule = "no card is issued above trouble's cap, or left there by a report"
  (higher, further) =
    (issued_card(4, at(6, 2, 50), builds_on: 2), issued_card(4, at(6, 1, 100), builds_on: 2))
  expect broken_from(after_two_climbs(:troubled), db => issue(edit db, higher)) == rule
  expect broken_from(after_two_climbs(:troubled), db => issue(edit db, further)) is none
  expect broken_from(after_two_climbs(:clean), db => issue(edit db, higher)) is none

  var before = after_two_climbs(:clean)
  issue(edit before, higher)
  expect broken_from(before, db => {
    _ = db.log.update(3, entry => {
      entry.superseded.push(Superseded { late_trouble: none, withdrawn_by: none })
      entry.late_trouble = LateTrouble { reported: stamp, last_card: 4 }
    })
  }) == rule
}

const false_hand_over = "a hand-over scrubs a card, and gives its flight to another pilot"

// Card 2 is open for a flight that any pilot is allowed.
fn before_hand_over(hand_over: HandOver? = none) -> State {
  State { ..sample_state(), open_card: Card { ..issued_card(2, at(6, 1, 50)), hand_over } }
}

fn handed_card(from: Int = 2, wind_read_at: Moment = stamp.at) -> Card {
  Card { ..issued_card(3, at(6, 1, 50)), hand_over: HandOver { from, wind_read_at } }
}

fn broken_by_hand_over(
  before: State,
  next: Card,
  ending: records.Ending = :scrubbed,
  to: Str = "noor",
) -> Text? {
  broken_from(before, db => {
    close(edit db, ending)
    issue(edit db, next, to: to)
  })
}

test "a hand-over scrubs the open card, and gives the same flight to another pilot" {
  (rule, before, good) = (false_hand_over, before_hand_over(), handed_card())
  expect broken_by_hand_over(before, good) is none
  expect broken_by_hand_over(before, good, ending: :clean) == rule
  expect broken_by_hand_over(before, good, to: "pia") == rule
  bad = each(
    handed_card(from: 1),
    Card { ..good, point: at(6, 0.5, 50) },
    Card { ..good, wind: 1 },
    Card { ..good, max_wind: 1 },
  )

  expect broken_by_hand_over(before, bad) == rule

  var between = copy before
  close(edit between, :scrubbed)
  expect broken_by_hand_over(between, good) == rule
}

test "a hand-over keeps the time of the flight's first card" {
  (first, is_second) = (stamp.at - 20m, each(false, true))
  before = if is_second {
    before_hand_over(hand_over: HandOver { from: 1, wind_read_at: first })
  } else {
    before_hand_over()
  }

  (right, wrong) = if is_second { (first, stamp.at) } else { (stamp.at, stamp.at + 1m) }
  expect broken_by_hand_over(before, handed_card(wind_read_at: right)) is none
  expect broken_by_hand_over(before, handed_card(wind_read_at: wrong)) == false_hand_over
}

test "an edit doesn't move a retry beyond its trouble" {
  (ending, top) = (each(records.Ending.clean, records.Ending.troubled), each(0..3))
  amounts: List<ladders.Amount> = [0.9, 1, 1.1]
  rule = broken_from(after_two_climbs(ending), db => {
    db.ladders.height = ladders.Ladder {
      steps: [ladders.step(0.5, 3), ladders.step(amounts[top], 3)],
    }
  })

  expect if ending is :troubled and amounts[top] > 1 {
    rule == "an edit doesn't move a retry beyond its trouble"
  } else {
    rule is none
  }
}

fn broken_by_change(part: Str, withdraws_result: Bool, withdraws_card: Bool) -> Text? {
  broken(db => {
    db.changes.put(1, Change { part, what: "Replaced.", logged: stamp })
    if withdraws_result {
      _ = db.log.update(1, entry => { entry.withdrawn_by = 1 })
    }

    if withdraws_card { close(edit db, :part_changed(1)) }
  })
}

test "a change withdraws exactly what depended on the part" {
  (flight, open) = (each(false, true), each(false, true))
  expect (broken_by_change("Chain", flight, open) is none) == (flight and open)
  expect (broken_by_change("Propeller", flight, open) is none) == (open and not flight)
  expect (broken_by_change("Spar", flight, open) is none) == not (flight or open)
  expect broken(db => {
    _ = db.log.update(1, entry => { entry.withdrawn_by = 1 })
  }) == "a change withdraws exactly what depended on the part"
}

test "no flight on an old part counts" {
  var db = sample_state()
  db.changes.put(1, Change { part: "Saddle", what: "Replaced.", logged: stamp })
  expect rules.nothing_stale_counts(db)
  db.ladders.height = ladders.Ladder { steps: [ladders.step(0.5, 3, ["Saddle"])] }
  expect not rules.nothing_stale_counts(db)
}

// The saddle has been changed since both of the sample's cards were issued, and card 2 was
// scrubbed.
fn after_new_saddle() -> State {
  var db = sample_state()
  db.changes.put(1, Change { part: "Saddle", what: "Replaced.", logged: stamp })
  close(edit db, :scrubbed)
  db
}

test "a flight can't gain a part that has changed since, or miss one that's named" {
  (db, rule) = (after_new_saddle(), "no flight on an old part counts")
  part: Text = each("Saddle", "Spar")
  gains = broken_from(db, after => {
    _ = after.log.update(1, entry => entry.added_parts.push(part))
  })

  expect if part == "Saddle" { gains == rule } else { gains is none }
  expect broken_from(db, after => {
    after.ladders.height = ladders.Ladder { steps: [ladders.step(0.5, 3, [part])] }
  }) == rule
}

test "a card says truly how many cards and changes came before it" {
  (number, changes_before) = (each(3, 4), each(0..3))
  next = Card { ..issued_card(number, at(8, 0.5, 50), builds_on: 1), changes_before }
  rule = broken_from(after_new_saddle(), db => issue(edit db, next))
  expect if number == 3 and changes_before == 1 {
    rule is none
  } else {
    rule == "the order of events is recorded truly"
  }
}

test "a report of trouble says truly how many cards and changes came before it" {
  (last_card, last_change, is_card_open) = (each(1..5), each(0..3), each(false, true))
  var before = after_new_saddle()
  if is_card_open {
    issue(edit before, Card { ..issued_card(3, at(6, 1, 50)), changes_before: 1 })
  }

  rule = broken_from(before, db => {
    _ = db.log.update(1, entry => {
      entry.superseded.push(Superseded { late_trouble: none, withdrawn_by: none })
      entry.late_trouble = LateTrouble { reported: stamp, last_card, last_change }
    })
  })

  cards = if is_card_open { 3 } else { 2 }
  expect if last_card == cards and last_change == 1 {
    rule is none
  } else {
    rule == "the order of events is recorded truly"
  }
}

test "a closed card says truly how many changes came before that, and goes on saying it" {
  var db = sample_state()
  db.changes.put(1, Change { part: "Saddle", what: "Replaced.", logged: stamp })
  last_change = each(0..3)
  closing = broken_from(db, after => {
    close(edit after, :troubled)
    _ = after.log.update(2, entry => { entry.last_change = last_change })
  })

  rewriting = broken_from(after_new_saddle(), after => {
    _ = after.log.update(2, entry => { entry.last_change = last_change })
  })

  expect if last_change == 1 {
    closing is none and rewriting is none
  } else {
    closing == "the order of events is recorded truly" and rewriting == "history is only added to"
  }
}

test "trouble isn't withdrawn by a change from before it was recorded" {
  var db = sample_state()
  is_changed_first = each(false, true)
  if not is_changed_first { close(edit db, :troubled) }
  db.changes.put(1, Change { part: "Saddle", what: "Replaced.", logged: stamp })
  if is_changed_first { close(edit db, :troubled) }
  rule = broken_from(db, after => {
    _ = after.log.update(2, entry => {
      entry.added_parts.push("Saddle")
      entry.withdrawn_by = 1
    })
  })

  expect if is_changed_first {
    rule == "a change withdraws exactly what depended on the part"
  } else {
    rule is none
  }
}

test "a change can't be backdated, or leave a gap" {
  change = Change { part: "Saddle", what: "Replaced.", logged: stamp }
  expect broken(db => db.changes.put(0, change)) == "the order of events is recorded truly"
  expect broken(db => db.changes.put(1, change)) is none
  expect broken(db => db.changes.put(2, change)) == "cards and changes are numbered with no gaps"
}

test "a part that anything names isn't removed" {
  expect broken(db => db.parts.remove("Saddle")) is none
  expect broken(db => db.parts.remove("Spar")) == "a part that anything names isn't removed"
}
