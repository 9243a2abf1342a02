// Brings what an earlier release saved under today's rules, once, before any request is served.
import unicode
import server/backend { Tx }
import server/private_rows
import server/rules { no_caller }
import ./access
import ./harms
import ./logbook
import ./records { Card, Pilot, PilotName, Stamp }
import ./state { database, State }
import ./withdrawing

// If this is cut short, the next start takes up what's left.
pub fn run() {
  if database.state().has_finished_upgrade { return }
  for number in database.state().log.all().keys() {
    if uncounted_report(database.state(), number) is none { continue }
    database.change(no_caller(), (draft, _) => repeat_report(edit draft, number))
  }

  database.change(no_caller(), (draft, tx) => finish(edit draft, edit tx))
}

// Reports used to count only the closed cards, which would let a card that was already open clear
// their trouble. Only the times tell which came first.
fn uncounted_report(db: State, number: Int) -> Stamp? {
  (card, entry) = (try db.open_card, try db.log.get(number))
  report = try entry.late_trouble
  was_open = report.last_card == card.number - 1 and report.reported.at >= card.issued.at
  if was_open and entry.stands() { report.reported } else { none }
}

// A report can't be rewritten, so it's made again with the same name and time.
fn repeat_report(edit db: State, number: Int) {
  if db.has_applied_aircraft_rules or db.has_finished_upgrade { return }
  reported = uncounted_report(db, number) else return
  logbook.report_late_trouble(edit db, number, reported)
}

fn finish(edit db: State, edit tx: Tx) {
  claim if (old db).is_valid() { db.is_valid() }

  if db.has_finished_upgrade { return }
  db.has_finished_upgrade = true
  prove if (old db).is_valid() { db.is_valid() }
  apply_aircraft_rules(edit db, logbook.stamp(tx))
  enroll_pilots(edit db, edit tx)
  if db.is_open_beyond_experience() {
    logbook.close_card(edit db, :rules_changed, logbook.stamp(tx))
  }
}

// The last release's data is under these already, and may rightly have a card open above a cap.
fn apply_aircraft_rules(edit db: State, upgraded: Stamp) {
  claim if (old db).is_valid() { db.is_valid() }

  if db.has_applied_aircraft_rules { return }
  db.has_applied_aircraft_rules = true
  withdrawing.apply_new_parts(edit db.log, db.ladders, db.changes)

  // A flight that this withdraws is still experience.
  prove every pilot_id: Text {
    every number: Int {
      harms.experience_from(db, pilot_id, number) == harms.experience_from(old db, pilot_id, number)
    }
  }

  prove if (old db).is_valid() { db.has_a_fit_pilot() }
  prove if (old db).is_valid() { db.is_fresh() }
  prove if (old db).is_valid() { db.is_clear_of_trouble() }
  if db.open_card is some(card) and not may_stay_open(db, card) {
    prove if (old db).is_valid() {
      db.ladders.start() is some(start) and card.point.covers(start)
    }

    logbook.close_card(edit db, :rules_changed, upgraded)
  }

  prove if (old db).is_valid() { db.is_filed() }
  prove if (old db).is_valid() { db.is_numbered() }
  prove if (old db).is_valid() { db.is_fresh() }
}

// What a card says can't be altered, so one that shows too high a wind limit has to go.
fn may_stay_open(db: State, card: Card) -> Bool {
  has_basis = card.builds_on is not some(number) or db.log.get(number)?.counts() == true
  has_basis
    and db.ladders.max_wind(card.point) == card.max_wind
    and db.evidence().cap_below(db.ladders, card.point) is none
}

// The names on old cards become the roster. This reads them for nobody, and saves them as
// privately as they were.
fn enroll_pilots(edit db: State, edit tx: Tx) {
  claim if (old db).is_valid() { db.is_valid() }

  var ids = Map<Text, Text>()
  for (number, stored) in db.name_on_card.all().to_list() {
    typed = stored.read(private_rows.read_as(stored.owner)) else panic("it's read as its owner")
    name_key = unicode.name_key(typed)
    if not ids.has(name_key) {
      name = PilotName.of(Text(unicode.trim(typed))) else panic("it isn't blank")
      ids[name_key] = tx.new_id()
      db.roster.insert(ids[name_key], Pilot { name: access.for_crew(name) })
    }

    db.issued_to.insert(number, ids[name_key])
  }
}
