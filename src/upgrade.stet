// Brings what an earlier release saved under today's rules, once, before any request is served.
import server/rules { no_caller }
import ./logbook
import ./records { Card, Stamp }
import ./state { database, State }
import ./withdrawing

// If this is cut short, the next start takes up what's left.
pub fn run() {
  if database.state().is_upgraded { return }
  for number in database.state().log.all().keys() {
    if uncounted_report(database.state(), number) is none { continue }
    database.change(no_caller(), (draft, _) => repeat_report(edit draft, number))
  }

  database.change(no_caller(), (draft, tx) => finish(edit draft, logbook.stamp(tx)))
}

// Reports used to count only the closed cards, which would let a card that was already open clear
// their trouble. Only the times tell which came first.
fn uncounted_report(db: State, number: Int) -> Stamp? {
  (card, entry) = (try db.open_card, try db.log.get(number))
  report = try entry.late_trouble
  was_open = report.last_card == card.number - 1 and report.reported.at >= card.issued.at
  if was_open and entry.stands() { report.reported } else { none }
}

// A report can't be rewritten, so it's made again with the same name and time.
fn repeat_report(edit db: State, number: Int) {
  if db.is_upgraded { return }
  reported = uncounted_report(db, number) else return
  logbook.report_late_trouble(edit db, number, reported)
}

fn finish(edit db: State, upgraded: Stamp) {
  if db.is_upgraded { return }
  db.is_upgraded = true
  withdrawing.apply_new_parts(edit db.log, db.ladders, db.changes)
  if db.open_card is some(card) and not may_stay_open(db, card) {
    logbook.close_card(edit db, :rules_changed, upgraded)
  }
}

// What a card says can't be altered, so one that shows too high a wind limit has to go.
fn may_stay_open(db: State, card: Card) -> Bool {
  has_basis = card.builds_on is not some(number) or db.log.get(number)?.counts() == true
  has_basis
    and db.ladders.max_wind(card.point) == card.max_wind
    and db.evidence().cap_below(db.ladders, card.point) is none
}
