// The log of changes to the aircraft's parts.
import calls
import server/backend { Tx, User }
import ./access
import ./account
import ./logbook
import ./records { Change }
import ./state { State }

pub type ChangeText = records.ChangeText

// What a change withdrew, or would withdraw, by card number.
pub data Withdrawal { results: List<Int> = [], open_card: Int? = none }

pub data ListedChange {
  key number: Int,
  part: Text,
  what: Text,
  engineer: Text,
  at: Moment,
  withdrew: Withdrawal,
}

// Gives the newest first.
export query list(user: User, db: State) -> List<ListedChange> {
  access.permit(user.role, :read_records)
  by_change = withdrawals(db)
  db.changes.all().reversed().to_list().map(((number, change)) => ListedChange {
    number,
    part: db.part_name(change.part),
    what: change.what,
    engineer: account.name_of(db, change.logged.user_id),
    at: change.logged.at,
    withdrew: by_change.get(number) else Withdrawal {},
  })
}

// This takes no `Seen`. The part has been changed, whatever the screen said that would withdraw.
export mutation add(edit db: State, edit tx: Tx, part: Text, what: ChangeText) -> Withdrawal {
  access.permit(tx.role, :maintain)
  if not db.parts.has(part) { fail calls.not_found("That part has been removed.") }
  number = logbook.change_part(edit db, Change { part, what, logged: logbook.stamp(tx) })
  withdrawals(db).get(number) else Withdrawal {}
}

fn withdrawals(db: State) -> Map<Int, Withdrawal> {
  var by_change = Map<Int, Withdrawal>()
  for entry in db.log.all().values() {
    for change in entry.withdrawals() {
      by_change.get_or_insert(change, Withdrawal {}).results.push(entry.card.number)
    }

    if entry.ending is :part_changed(change) {
      by_change.get_or_insert(change, Withdrawal {}).open_card = entry.card.number
    }
  }

  by_change
}
