// The club's records, as they're saved.
import unicode
import server/private_rows { Private }
import server/store
import ../share/ladders { Amount, Axis, Point, Wind }

pub type PartName = Text
  where not it.is_blank() and it.char_count() <= 40, "Enter a name of up to 40 characters."

pub data Part { name: PartName }

pub data PartIndexes { name: store.Index<Text> }

pub PartIndexes is store.Indexes<Text, Part> {
  fn add_keys(edit self, _id: Text, part: Part) { @name.add_unique(unicode.name_key(part.name)) }
}

// Who did something, by their account's id, and when.
pub data Stamp { user_id: Text, at: Moment }

pub type ChangeText = Text
  where not it.is_blank() and it.char_count() <= 500, "Say what was done, in up to 500 characters."

pub data Change { part: Text, what: ChangeText, logged: Stamp }

pub type PilotName = Text
  where not it.is_blank() and it.char_count() <= 60, "Enter a name of up to 60 characters."

pub data Pilot { name: Private<PilotName>, is_retired: Bool = false }

// Finds a pilot's cards, in a table that has each card's pilot.
pub data CardIndexes { pilot_id: store.Index<Text> }

pub CardIndexes is store.Indexes<Int, Text> {
  fn add_keys(edit self, _card: Int, pilot_id: Text) { @pilot_id.add(pilot_id) }
}

pub type NoteText = Text where it.char_count() <= 1_000, "Keep this to 1,000 characters."

pub data Note { text: NoteText, written: Stamp }

// The one thing that's new about a flight.
pub data StepUp { axis: Axis, from: Amount }

pub fn StepUp.between(from: Point, to: Point) -> StepUp? {
  axis = try Axis.all.first_where(it => to.along(it) > from.along(it))
  StepUp { axis, from: from.along(axis) }
}

// The card that a flight was handed over from, and that card's `wind_read_at`.
pub data HandOver { from: Int, wind_read_at: Moment }
pub HandOver is store.Row { wind_read_at as "first_issued_at" }

// A test card, as it was issued. Cards and changes are each numbered from 1.
pub data Card {
  number: Int,
  point: Point,
  wind: Wind,
  max_wind: Wind,
  builds_on: Int?,             // a clean flight's number, or none for the starting level
  step_up: StepUp?,            // what's new for the aircraft
  pilot_step: StepUp? = none,  // what's new only for the pilot
  parts: List<Text>,
  changes_before: Int,  // how many changes had been logged
  issued: Stamp,
  hand_over: HandOver? = none,
}

// When the flight's first card was issued. A hand-over doesn't make the reading any fresher.
pub fn Card.wind_read_at(self) -> Moment { @hand_over?.wind_read_at else @issued.at }

// How a card stopped being open. The crew choose among the first three, and the rest are the
// reasons for withdrawing it.
pub type Ending =
  | clean
  | troubled
  | scrubbed
  | part_changed(change: Int)
  | ladder_changed
  | trouble_reported(card: Int)
  | rules_changed
  | pilot_retired
  | experience_lost(card: Int)

// Trouble that was reported after a card had been closed, when `last_card` was the newest that had
// been issued, and `last_change` the newest change.
pub data LateTrouble { reported: Stamp, last_card: Int, last_change: Int = 0 }

// How an entry stood just before a report of trouble gave it a new result.
pub data Superseded { late_trouble: LateTrouble?, withdrawn_by: Int? }

// A card that's no longer open.
pub data Entry {
  card: Card,
  ending: Ending,
  ended: Stamp,
  last_change: Int = 0,               // the newest change when it was closed
  late_trouble: LateTrouble? = none,  // the latest report
  added_parts: List<Text> = [],       // those named on its steps since it was issued
  withdrawn_by: Int? = none,          // the change that withdrew its latest result
  superseded: List<Superseded> = [],  // one for each report, oldest first
}

// Who reported trouble, and when. A report that upgrade.stet made again is listed once.
pub fn Entry.reports(self) -> Set<Stamp> {
  var found = Set.of(@superseded.filter_map(earlier => earlier.late_trouble?.reported))
  if @late_trouble is some(latest) { found.add(latest.reported) }
  found
}

// The changes that have withdrawn any of its results.
pub fn Entry.withdrawals(self) -> List<Int> {
  var found = @superseded.filter_map(earlier => earlier.withdrawn_by)
  if @withdrawn_by is some(latest) { found.push(latest) }
  found
}

pub fn Entry.is_troubled(self) -> Bool { @ending is :troubled or @late_trouble is not none }
pub fn Entry.is_clean(self) -> Bool { @ending is :clean and not @is_troubled() }

// Whether it has a result, good or bad, that hasn't been withdrawn.
pub fn Entry.stands(self) -> Bool {
  claim result
    == (@withdrawn_by is none and (@ending is :clean | :troubled or @late_trouble is not none))

  (@is_clean() or @is_troubled()) and @withdrawn_by is none
}

pub fn Entry.counts(self) -> Bool {
  claim result == (@ending is :clean and @late_trouble is none and @withdrawn_by is none)

  @is_clean() and @stands()
}

pub fn Entry.depends_on(self, part: Str) -> Bool {
  // The rules and the code both call this, so only this claim would notice a slip in it.
  claim result == (@card.parts + @added_parts).has(part)

  @card.parts.has(part) or @added_parts.has(part)
}
