// The two edits that go through the whole log. Their claims are what the rules' proofs rest on.
import server/store
import ../share/ladders { Ladders }
import ./records { Change, Entry }
import ./rules
import ./state { is_watched, none_changed_since }

pub type Entries = store.Table<Int, Entry>
pub type Changes = store.Table<Int, Change>

pub fn withdraw_results(edit log: Entries, part: Str, change: Int) {
  claim log.has_same_origin(old log) and log.size() == (old log).size()
  claim every number: Int {
    log.row(number) == after_change((old log).row(number), part, change)
  }

  keys = log.all().keys()
  for done, key in keys {
    invariant every number: Int {
      was = (old log).row(number)
      log.row(number)
        == if keys[..done].has(number) { after_change(was, part, change) } else { was }
    }

    var entry = log.get(key) else continue
    if not (entry.stands() and entry.depends_on(part)) { continue }
    entry.withdrawn_by = change
    log.put(key, entry)
  }
}

spec fn after_change(row: Entry?, part: Str, change: Int) -> Entry? {
  entry = try row
  if entry.stands() and entry.depends_on(part) {
    Entry { ..entry, withdrawn_by: change }
  } else {
    entry
  }
}

// A part that's newly named was always needed, so it applies to the flights already in the log.
pub fn apply_new_parts(edit log: Entries, ladders: Ladders, changes: Changes) {
  claim log.has_same_origin(old log) and log.size() == (old log).size()
  claim every number: Int { follows((old log).row(number), log.row(number), changes) }
  claim every number: Int {
    if log.row(number) is some(entry) { is_watched(ladders, entry) }
  }

  claim every number: Int { stays_fresh((old log).row(number), log.row(number), changes) }

  // This comes of `follows`, but the proof that history is only added to can miss that.
  claim every number: Int {
    if log.row(number) is some(entry) {
      (old log).row(number) is some(earlier) and rules.only_adds_to(earlier, entry)
    }
  }

  keys = log.all().keys()
  for done, key in keys {
    invariant every number: Int { follows((old log).row(number), log.row(number), changes) }
    invariant every number: Int { stays_fresh((old log).row(number), log.row(number), changes) }
    invariant every number in keys[..done] {
      if log.row(number) is some(row) { is_watched(ladders, row) }
    }

    entry = log.get(key) else continue
    new_parts = ladders.parts_for(entry.card.point).filter(part => not entry.depends_on(part))
    if not new_parts.is_empty() { log.put(key, with_parts(entry, new_parts, changes)) }
  }
}

// Whether a row has only gained parts, and perhaps been withdrawn by a change to one of them.
spec fn follows(old_row: Entry?, new_row: Entry?, changes: Changes) -> Bool {
  earlier = old_row else return new_row is none
  entry = new_row else return false
  entry == (Entry { ..earlier, added_parts: entry.added_parts, withdrawn_by: entry.withdrawn_by })
    and earlier.added_parts.all(part => entry.added_parts.has(part))
    and (entry.withdrawn_by == earlier.withdrawn_by
      or (earlier.withdrawn_by is none
        and entry.withdrawn_by is some(number)
        and number > changes_before_result(entry)
        and changes.row(number) is some(change)
        and entry.depends_on(change.part)))
}

// A flight that goes on counting hasn't gained a part that was changed after it.
spec fn stays_fresh(old_row: Entry?, new_row: Entry?, changes: Changes) -> Bool {
  (some(earlier), some(entry)) = (old_row, new_row) else return true
  if entry.counts() and none_changed_since(changes, earlier.card, earlier.added_parts) {
    none_changed_since(changes, entry.card, entry.added_parts)
  }
}

fn with_parts(entry: Entry, parts: [Text], changes: Changes) -> Entry {
  claim follows(entry, result, changes) and stays_fresh(entry, result, changes)

  var updated = copy entry
  updated.added_parts.extend(parts)
  if entry.stands() {
    updated.withdrawn_by = first_change_since(entry, parts, changes)
  }

  updated
}

// How many changes had been logged when its card was issued or, if it had trouble, when that was
// recorded or last reported.
fn changes_before_result(entry: Entry) -> Int {
  var count = entry.card.changes_before
  if entry.ending is :troubled { count = max(count, entry.last_change) }
  if entry.late_trouble is some(report) { count = max(count, report.last_change) }
  count
}

// Trouble that an earlier release saved has 0 as its `last_change`, so only the times tell which
// came first.
fn is_before_trouble(change: Change, entry: Entry) -> Bool {
  latest = entry.late_trouble?.reported else entry.ended
  entry.is_troubled() and change.logged.at < latest.at
}

fn first_change_since(entry: Entry, parts: [Text], changes: Changes) -> Int? {
  claim if result is some(found) {
    found > changes_before_result(entry)
      and changes.row(found) is some(logged)
      and parts.has(logged.part)
  }

  claim every later in changes_before_result(entry) + 1..=changes.size() {
    if changes.row(later) is some(logged) and parts.has(logged.part) {
      result is not none or is_before_trouble(logged, entry)
    }
  }

  for number in changes_before_result(entry) + 1..=changes.size() {
    change = changes.get(number) else continue
    if parts.has(change.part) and not is_before_trouble(change, entry) { return number }
  }

  none
}
