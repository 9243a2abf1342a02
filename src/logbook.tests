import ../share/ladders { points_on, step, Tenths }
import ./access
import ./cards
import ./chart
import ./model { Model }
import ./planner
import ./state { change_as }

type PartId = frame | chain | spar | rudder
type Who = ann | bo | cy  // Each case's `name` serves as a pilot's id.
type Small = Int where 0 <= it < 4

type Happening =
  | issue(who: Who, offer: Small, wind: Small)
  | land_cleanly
  | have_trouble
  | scrub
  | hand_over(Who)
  | find_trouble(cards_ago: Small)
  | change(PartId)
  | retire(Who)
  | bring_back(Who)
  | edit_ladder(Axis, List<(Small, PartId?)>)

// Each row has the gap above the last step, and the part that it names.
fn ladder_of(rows: [(Small, PartId?)]) -> Ladder {
  var steps: List<ladders.Step> = [], amount = 0
  for (gap, part) in rows[..min(rows.size, ladders.max_steps)] {
    amount += 1 + gap
    parts: List<Text> = if part is some(id) { [id.name] } else { [] }
    steps.push(step(Tenths.units(amount), Tenths.units(gap), parts))
  }

  Ladder { steps }
}

fn offers_for(db: State, pilot_id: Str, wind: Wind) -> List<planner.Offer> {
  if not db.is_flying(pilot_id) { return [] }
  planner.offers(db.ladders, db.evidence(), db.experience(pilot_id), wind)
}

fn issue_offer(edit db: State, pilot_id: Str, choice: Small, wind: Wind) {
  offers = offers_for(db, pilot_id, wind)
  if db.open_card is not none or offers.is_empty() { return }
  _ = issue_card(edit db, pilot_id, offers[choice % offers.size].point, wind, records.stamp)
}

// A change that fails is discarded, as the store would do.
fn try_hand_over(edit db: State, pilot_id: Str) {
  var after = copy db
  _ = hand_over_card(
    edit after,
    db.open_card?.number else db.log.size(),
    pilot_id,
    records.stamp,
  ) catch _ {
    return
  }

  db = after
}

fn apply(edit db: State, happening: Happening) {
  match happening {
    :issue(who, choice, wind) => issue_offer(edit db, who.name, choice, Tenths.units(wind))
    :land_cleanly => close_card(edit db, :clean, records.stamp)
    :have_trouble => close_card(edit db, :troubled, records.stamp)
    :scrub => close_card(edit db, :scrubbed, records.stamp)
    :hand_over(who) => try_hand_over(edit db, who.name)
    :find_trouble(ago) => report_late_trouble(edit db, db.log.size() - ago, records.stamp)
    :change(part) => {
      _ = change_part(edit db, Change { part: part.name, what: "New.", logged: records.stamp })
    }
    :retire(who) => set_retired(edit db, who.name, true, records.stamp)
    :bring_back(who) => set_retired(edit db, who.name, false, records.stamp)
    :edit_ladder(axis, rows) => set_ladder(edit db, axis, ladder_of(rows), records.stamp) catch e {
      expect e.message.contains("has uncleared trouble")
    }
  }
}

fn new_season() -> State {
  var db = State { has_finished_upgrade: true }
  for id in PartId.all { db.parts.put(id.name, records.Part { name: id.name }) }
  for id in Who.all {
    db.roster.put(id.name, records.Pilot { name: access.for_crew(records.PilotName(id.name)) })
  }

  db.ladders.speed = ladder_of([(3, :frame), (2, none), (1, :chain)])
  db.ladders.height = ladder_of([(3, none), (1, :spar), (0, none)])
  db.ladders.distance = ladder_of([(3, none), (3, :rudder), (2, :chain)])
  db
}

// Each happening follows a clean flight and a new card, since most do little without those.
fn lead_up(who: Who, choice: Small, wind: Small) -> List<Happening> {
  [:issue(who, choice, 0), :land_cleanly, :issue(who, choice, wind)]
}

test "through any season, every offer can be issued and no rule is broken" (
  season: List<(Who, Small, Small, Happening)>,
) {
  set_time_limit(120s)
  var db = new_season()
  for (who, choice, wind, happening) in season {
    for next in lead_up(who, choice, wind) + [happening] {
      expect change_as(:engineer, edit db, (draft, _) => apply(edit draft, next)) is none
    }
  }
}

fn compare_offers_with_cards(db: State, model: Model, pilot_id: Str, wind: Wind) {
  for offer in offers_for(db, pilot_id, wind) {
    var after = copy db
    close_card(edit after, :scrubbed, records.stamp)
    _ = issue_card(edit after, pilot_id, offer.point, wind, records.stamp)
    card = after.open_card else panic("it was just issued")
    expect card.builds_on == offer.builds_on and card.max_wind == offer.max_wind
    novelty = model.novelty(pilot_id, card.point)
    expect (card.step_up is not none) == (novelty is :for_aircraft)
    expect (card.pilot_step is not none) == (novelty is :only_for_pilot)
    expect card.pilot_step?.axis == offer.new_for_pilot
    if card.pilot_step is some(step) {
      expect model.is_pilots_step(pilot_id, card.point, step.axis)
    }

    match offer.purpose {
      :step(axis) => expect card.step_up?.axis == axis or card.pilot_step?.axis == axis
      :repeat => expect novelty is :nothing_new
      :retry(number) =>
        expect card.point.covers(db.log.get(number)?.card.point else panic("no card"))
    }
  }
}

// The model is only told which card was issued, since the rules leave that choice open.
fn follow(edit model: Model, happening: Happening, issued: Card?, closed: Int) {
  match happening {
    :issue(who, _, _) => if issued is some(card) {
      model.issue(who.name, card.point, card.builds_on)
    }
    :land_cleanly => model.close(:clean)
    :have_trouble => model.close(:troubled)
    :scrub => model.close(:scrubbed)
    :hand_over(who) => model.hand_over(who.name)
    :find_trouble(ago) => if ago < closed { model.report(closed - ago) }
    :change(part) => model.change(part.name)
    :retire(who) => model.set_retired(who.name, true)
    :bring_back(who) => model.set_retired(who.name, false)
    :edit_ladder(axis, rows) => model.set_ladder(axis, ladder_of(rows))
  }
}

fn compare(db: State, model: Model) {
  known = db.evidence()
  for entry in db.log.all().values() {
    expect cards.status_of(entry, known) == model.status(entry.card.number)
  }

  expect chart.of(db) == model.chart()
}

fn compare_for_pilot(db: State, model: Model, pilot_id: Str, wind: Wind) {
  expect db.clean_cards(pilot_id).map(card => card.point) == model.experience(pilot_id)

  points = points_on(db.ladders)
  allowed = points.filter(point => model.allows(pilot_id, point, wind))
  expect allowed == points.filter(point => {
    _ = terms_for(db, pilot_id, point, wind) catch _ { return false }
    true
  })

  offered = offers_for(db, pilot_id, wind)
  expect offered.is_empty() == allowed.is_empty() and offered.all(offer => allowed.has(offer.point))
  expect offered.any(offer => model.novelty(pilot_id, offer.point) is not :nothing_new)
    == allowed.any(point => model.novelty(pilot_id, point) is not :nothing_new)

  // After the retries come the aircraft's steps, the pilot's and a repeat, with no heading twice.
  rest = offered.filter(offer => offer.purpose is not :retry(_))
  kinds = rest.map(offer => Int(model.novelty(pilot_id, offer.point)))
  expect kinds == kinds.sorted() and offered[offered.size - rest.size..] == rest
  expect rest.all(offer => rest.count(other => other.purpose == offer.purpose) == 1)
}

// A turn is a happening, after none, some or all of a clean flight and a new card.
type Season = List<(Small, Who, Small, Small, Happening)> where it.size <= 25

test "through any season, the log, the chart and what may be flown agree with a model" (
  season: Season,
) {
  set_time_limit(5m)
  var db = new_season(), model = Model(db.ladders)
  for (skipped, who, choice, wind, drawn) in season {
    // A ladder is kept short, to try all of its points, and can't be saved with no steps.
    happening = match drawn {
      :edit_ladder(_, []) => continue
      :edit_ladder(axis, rows) => Happening.edit_ladder(axis, rows[..min(rows.size, 4)])
      else => drawn
    }

    for next in lead_up(who, choice, wind)[skipped..] + [happening] {
      (was_open, closed) = (db.open_card is not none, db.log.size())
      expect change_as(:engineer, edit db, (draft, _) => apply(edit draft, next)) is none
      follow(edit model, next, if was_open { none } else { db.open_card }, closed)
    }

    compare(db, model)
    for id in Who.all {
      compare_for_pilot(db, model, id.name, Tenths.units(wind))
      compare_offers_with_cards(db, model, id.name, Tenths.units(wind))
    }
  }
}

test "trouble that was saved with no count of changes is only withdrawn by a later one" {
  var db = new_season()
  (is_late, is_changed_first) = (each(false, true), each(false, true))
  found = Stamp { ..records.stamp, at: records.stamp.at + 1h }
  logged = Stamp { ..found, at: if is_changed_first { found.at - 1m } else { found.at + 1m } }
  card = records.card_at(1, ladders.at(1, 1, 1))
  db.changes.put(1, Change { part: "spar", what: "New.", logged })
  db.log.put(
    1,
    if is_late {
      report = LateTrouble { reported: found, last_card: 1 }
      Entry { card, ending: :clean, ended: records.stamp, late_trouble: report }
    } else {
      Entry { card, ending: :troubled, ended: found }
    },
  )

  set_ladder(edit db, :speed, ladder_of([(0, :spar)]), found)
  expect db.log.get(1)?.stands() == is_changed_first
}
