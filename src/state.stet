// What the server saves, and the rules that it follows. Rows are held in memory, and each change is
// synced to a log on disk before the reply is sent.
import server/members
import server/private_rows { Private }
import server/saved_state
import server/store
import ../share/ladders { Amount, Axis, Ladders, Point, Wind }
import ./evidence { Evidence, Flight, flight_of, trouble_of }
import ./experience { Experience }
import ./harms
import ./records { Card, CardIndexes, Change, Entry, Note, Part, PartIndexes, Pilot, PilotName }
import ./roles { Role }
import ./rules

// A form shows the message that follows each `where`.
pub type UserName = Text
  where not it.is_blank() and it.char_count() <= 100, "Enter a name of up to 100 characters."

pub type State {
  // By user id. Show these to others, and not email addresses.
  pub names: store.Table<Text, UserName> = store.Table(),
  pub parts: store.Table<Text, Part, store.InMemory, PartIndexes> = store.Table(),  // by id
  pub changes: store.Table<Int, Change> = store.Table(),                            // by number
  pub ladders: Ladders = Ladders {},
  pub open_card: Card? = none,
  pub roster: store.Table<Text, Pilot> = store.Table(),  // by id

  // These go by card number. `log` has the closed cards, and the rest cover the open one too.
  pub log: store.Table<Int, Entry> = store.Table(),
  // a pilot's id
  pub issued_to: store.Table<Int, Text, store.InMemory, CardIndexes> = store.Table(),
  pub name_on_card: store.Table<Int, Private<PilotName>> = store.Table(),
  pub notes: store.Table<(Int, Text), Private<Note>> = store.Table(),

  // upgrade.stet sets both at the first start. The release before the roster set only the first.
  pub has_applied_aircraft_rules: Bool = false,
  pub has_finished_upgrade: Bool = false,
}

// These are still saved under the names that earlier releases gave them.
pub State is store.Tables {
  name_on_card as "pilots"
  issued_to as "flown_by"
  has_applied_aircraft_rules as "is_upgraded"
  has_finished_upgrade as "has_roster"
}

pub fn State.evidence(self) -> Evidence {
  claim if @is_filed() {
    every flight in result.clean {
      @log.row(flight.number) is some(entry) and entry.counts() and entry.card.point == flight.point
    }
  }

  claim every number: Int {
    if @log.row(number) is some(entry) {
      (if entry.counts() { result.clean.has(flight_of(entry)) })
        and if harms.is_uncleared(@log, entry) { result.troubles.has(trouble_of(entry)) }
    }
  }

  claim if @is_filed() {
    every trouble in result.troubles {
      @log.row(trouble.number) is some(entry)
        and harms.is_uncleared(@log, entry)
        and trouble_of(entry) == trouble
    }
  }

  claim if @is_filed() {
    every point: Point {
      result.is_within_caps(@ladders, point) == harms.is_within_caps(self, point)
    }
  }

  claim if @is_filed() {
    every point: Point {
      every wind: Wind { result.allows(@ladders, point, wind) == @allows(point, wind) }
    }
  }

  known = Evidence(@log.all().values())
  prove every axis: Axis {
    every amount: Amount {
      known.has_reached(axis, amount) == harms.has_been_reached(@log, axis, amount)
    }
  }

  prove every entry: Entry {
    every point: Point {
      known.is_above_cap(@ladders, trouble_of(entry), point)
        == harms.is_above_cap(@ladders, @log, entry.card, point)
    }
  }

  known
}

// Whether the rules let a pilot have a card for a flight, said of the saved rows.
pub spec fn State.allows_pilot(self, pilot_id: Str, point: Point, wind: Wind) -> Bool {
  @allows(point, wind)
    and harms.is_flying(self, pilot_id)
    and harms.is_within_experience(self, pilot_id, point)
}

// Whether the rules for the aircraft allow a flight.
pub spec fn State.allows(self, point: Point, wind: Wind) -> Bool {
  is_near_start = @ladders.start() is some(level) and @ladders.is_within_a_step(level, point)
  is_near_a_flight = any number: Int {
    @log.row(number) is some(flight)
      and flight.counts()
      and @ladders.is_within_a_step(flight.card.point, point)
  }

  @ladders.max_wind(point) is some(limit)
    and wind <= limit
    and harms.is_clear_of_trouble(self, point)
    and harms.is_within_caps(self, point)
    and (is_near_start or is_near_a_flight)
}

// The cards of a pilot's clean flights, oldest first, even if a change has withdrawn them.
pub fn State.clean_cards(self, pilot_id: Str) -> List<Card> {
  claim every card in result {
    any number: Int { harms.experience_from(self, pilot_id, number) == card.point }
  }

  claim every number: Int {
    if harms.experience_from(self, pilot_id, number) is some(flown) {
      any card in result { card.point == flown }
    }
  }

  @issued_to.all_with_key(it => it.pilot_id, pilot_id).keys().filter_map(number => {
    entry = try @log.get(number)
    if entry.is_clean() { some(entry.card) } else { none }
  })
}

pub fn State.experience(self, pilot_id: Str) -> Experience {
  claim every point: Point {
    result.allows(@ladders, point) == harms.is_within_experience(self, pilot_id, point)
  }

  Experience {
    flights: @clean_cards(pilot_id).map(card => Flight { number: card.number, point: card.point }),
  }
}

// Whether the open card, if it has a pilot, is more than a step beyond their experience.
pub fn State.is_open_beyond_experience(self) -> Bool {
  @open_card is some(card)
    and @open_card_pilot_id() is some(pilot_id)
    and @experience(pilot_id).basis(@ladders, card.point) is none
}

// Whether a pilot is on the roster, and isn't retired.
pub fn State.is_flying(self, pilot_id: Str) -> Bool {
  claim result == harms.is_flying(self, pilot_id)

  @roster.get(pilot_id)?.is_retired == false
}

pub fn State.open_card_pilot_id(self) -> Text? { @issued_to.get(try @open_card?.number) }

pub fn State.part_name(self, id: Str) -> Text {
  @parts.get(id)?.name else panic("a part that anything names can't be removed")
}

pub fn State.names_part(self, id: Str) -> Bool {
  spec is_on_a_step = any axis: Axis {
    any step in @ladders.along(axis).steps { step.parts.has(id) }
  }

  spec is_on_a_card = any number: Int { @log.row(number) is some(entry) and entry.depends_on(id) }
  spec was_changed = any number: Int { @changes.row(number) is some(change) and change.part == id }

  // The rule and `parts.remove` both call this, so only this claim would notice a slip in it.
  claim result == (is_on_a_step or is_on_a_card or was_changed)

  Axis.all.any(axis => @ladders.along(axis).steps.any(step => step.parts.has(id)))
    or @log.all().values().any(entry => entry.depends_on(id))
    or @changes.all().values().any(change => change.part == id)
}

pub const database = saved_state.Database<State>.new()

// Users sign in with an email address that they've shown is theirs. Their session is in a cookie.
pub const store_options: saved_state.Options = saved_state.Options {
  members: members.Options {
    token_transport: :cookie,
    names: :confirmed_emails,
    // An engineer who leaves can then be removed by another.
    top_role: Role.engineer.rank(),
  },
}

pub State is saved_state.Stored {
  keeps_members = true
  keeps_jobs = true
  staff_role = Role.engineer.rank()  // The lowest rank for an export that takes `Staff`.

  // This runs after every change, whichever mutation, job or sign-up made it. If a rule is broken,
  // nothing is saved. The functions below name the rules, and rules.stet has the test for each.
  //
  // `keeps_rule` and `guard_rule` both check their rule at every change. Use `keeps_rule`, with its
  // `proved require`, if the rule can also be proved whatever the saved rows are. If it can't, use
  // `guard_rule`, and say why.
  fn rules(before: State, after: State, edit tx: saved_state.Tx) {
    // A new field won't compile until it's listed here, as a reminder to give it rules.
    State {
      names: _,
      parts: _,
      changes: _,
      ladders: _,
      open_card: _,
      roster: _,
      log: _,
      issued_to: _,
      name_on_card: _,
      notes: _,
      has_applied_aircraft_rules: _,
      has_finished_upgrade: _,
    } = after

    guard_upgrade(before, after, edit tx)
    keep_to_roles(before, after, edit tx)
    keep_history(before, after, edit tx)
    keep_withdrawals_and_retries(before, after, edit tx)
    guard_open_card(before, after, edit tx)

    // No mutation is ever stopped by the invariants, since none tries to break them.
    if not tx.skips_proof {
      proved require if before.is_valid() { after.is_valid() }
    }
  }

  // These are also tested on all the saved rows when a new release starts. Rows from before the
  // upgrade are tested by its last change instead.
  fn invariants(before: State, after: State, edit checks: saved_state.Checks) {
    if not after.has_finished_upgrade { return }

    // With a guard for each, the prover lost track of which had passed.
    broken = rules.broken_invariant(after)
    checks.guard_rule(broken else "the records are valid", broken is none)
    proved require if before.is_valid() and checks.have_passed() { after.is_valid() }
  }
}

// This can't be proved of a single change. It holds because main upgrades before it serves anyone.
fn guard_upgrade(before: State, after: State, edit tx: saved_state.Tx) {
  is_in_turn = rules.upgrade_comes_first(before, after, tx)
  tx.guard_rule("the data is upgraded before anyone changes it", is_in_turn)
}

// Who may change what.
fn keep_to_roles(before: State, after: State, edit tx: saved_state.Tx) {
  kept_names = tx.keeps_rule(
    "only an engineer can set someone else's name",
    rules.may_set_names(before, after, tx),
  )
  proved require kept_names

  kept_aircraft = tx.keeps_rule(
    "only an engineer maintains the aircraft",
    rules.may_change_aircraft(before, after, tx),
  )
  proved require kept_aircraft

  kept_roster =
    tx.keeps_rule("only an engineer keeps the roster", rules.may_change_roster(before, after, tx))
  proved require kept_roster

  kept_cards =
    tx.keeps_rule("only the crew handle cards", rules.may_change_cards(before, after, tx))
  proved require kept_cards
}

// What has happened stays on record, in its order.
fn keep_history(before: State, after: State, edit tx: saved_state.Tx) {
  kept_pilots =
    tx.keeps_rule("nobody is deleted from the roster", rules.pilots_are_kept(before, after))
  proved require kept_pilots

  kept_history = tx.keeps_rule("history is only added to", rules.history_is_kept(before, after))
  proved require kept_history

  kept_flights = tx.keeps_rule(
    "a card gets its pilot as it's issued",
    rules.pilot_comes_with_card(before, after, tx),
  )
  proved require kept_flights

  kept_parts =
    tx.keeps_rule("a part that anything names isn't removed", rules.named_parts_stay(before, after))
  proved require kept_parts

  kept_order =
    tx.keeps_rule("the order of events is recorded truly", rules.order_is_recorded(before, after))
  proved require kept_order
}

// What a change or a ladder's edit does to results.
fn keep_withdrawals_and_retries(before: State, after: State, edit tx: saved_state.Tx) {
  kept_exact = tx.keeps_rule(
    "a change withdraws exactly what depended on the part",
    rules.withdrawals_are_exact(before, after),
  )
  proved require kept_exact

  kept_retries = tx.keeps_rule(
    "an edit doesn't move a retry beyond its trouble",
    rules.retries_stay_put(before, after),
  )
  proved require kept_retries
}

// These are proved too, but only if the saved rows were valid before the change.
fn guard_open_card(before: State, after: State, edit tx: saved_state.Tx) {
  is_capped = rules.caps_are_kept(before, after)
  tx.guard_rule("no card is issued above trouble's cap, or left there by a report", is_capped)

  is_same_flight = rules.hand_over_is_true(before, after)
  tx.guard_rule("a hand-over scrubs a card, and gives its flight to another pilot", is_same_flight)

  // Only a test skips the proofs, to break a rule on purpose.
  if not tx.skips_proof {
    proved require if before.is_valid() { is_capped }
    proved require if before.is_valid() { is_same_flight }
  }
}

// Every mutation is proved to keep this, and harms.stet says what follows from it.
pub spec fn State.is_valid(self) -> Bool {
  @is_filed()
    and rules.open_card_is_one_step(self)
    and rules.open_card_fits_its_steps(self)
    and @is_numbered()
    and @is_fresh()
    and @is_clear_of_trouble()
    and @has_a_fit_pilot()
}

pub spec fn State.has_a_fit_pilot(self) -> Bool {
  if @open_card is some(card) {
    @issued_to.row(card.number) is some(pilot_id)
      and harms.is_flying(self, pilot_id)
      and harms.is_within_experience(self, pilot_id, card.point)
  }
}

pub spec fn State.is_clear_of_trouble(self) -> Bool {
  if @open_card is some(card) { harms.is_clear_of_trouble(self, card.point) }
}

pub spec fn State.is_numbered(self) -> Bool {
  runs_from_one(@changes)
    and runs_from_one(@log)
    and if @open_card is some(card) { card.number == @log.count_in(:all) + 1 }
}

pub spec fn runs_from_one<T: Copy + Owned>(rows: store.Table<Int, T>) -> Bool {
  every number: Int {
    if rows.row(number) is not none { 1 <= number <= rows.count_in(:all) }
  }
}

pub spec fn State.is_fresh(self) -> Bool {
  (if @open_card is some(card) { none_changed_since(@changes, card, card.parts) })
    and flights_are_fresh(@ladders, @log, @changes)
}

// This takes just what it reads, so that a proof needn't look inside when another table changes.
pub spec fn flights_are_fresh(
  ladders: Ladders,
  log: store.Table<Int, Entry>,
  changes: store.Table<Int, Change>,
) -> Bool {
  opaque
  every number: Int {
    if log.row(number) is some(entry) and entry.counts() {
      is_watched(ladders, entry)
        and none_changed_since(changes, entry.card, entry.card.parts)
        and none_changed_since(changes, entry.card, entry.added_parts)
    }
  }
}

// Whether a flight lists all the parts that its steps name, so that a change to one will find it.
pub spec fn is_watched(ladders: Ladders, flight: Entry) -> Bool {
  every part: Text {
    if harms.is_named(ladders, flight.card.point, part) { flight.depends_on(part) }
  }
}

pub spec fn none_changed_since(
  changes: store.Table<Int, Change>,
  card: Card,
  parts: [Text],
) -> Bool {
  every number: Int {
    if card.changes_before < number <= changes.count_in(:all)
        and changes.row(number) is some(change) {
      not parts.has(change.part)
    }
  }
}

pub spec fn State.is_filed(self) -> Bool {
  opaque
  every number: Int {
    if @log.row(number) is some(entry) { entry.card.number == number }
  }
}

pub proof fn new_state_is_valid() { claim State {}.is_valid() }
