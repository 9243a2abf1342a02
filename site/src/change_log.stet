// The table of changes to parts.
import fields
import locale
import extra/data_table { DataTable }
import ../../src/changes { ListedChange, Withdrawal }

data Row { number: Int, at: Moment, part: Text, what: Text, withdrew: Text, engineer: Text }

Row is fields.Fields

pub view ChangeLog(history: [ListedChange]) {
  live rows = history.map(change => {
    ListedChange { number, at, part, what, withdrew, engineer } = change
    Row { number, at, part, what, withdrew: withdrawal_text(withdrew), engineer }
  })

  live columns = [
    data_table.column("part", "Part", filter: true),
    data_table.column("what", "What was done", sortable: false, cell_class: "wrap"),
    data_table.column("withdrew", "Withdrew", sortable: false, cell_class: "wrap"),
    data_table.column("engineer", "Logged by"),
    data_table.column("at", "When"),
  ]
  live table = data_table.table(@rows, row => "{row.number}", @columns, default_sort: "-at")

  if history.is_empty() {
    <p class="empty">"No part has been changed."</p>
  } else {
    <DataTable table={@table} label="Changes"/>
  }
}

pub fn withdrawal_text(withdrawal: Withdrawal) -> Text {
  var pieces = List<Text>()
  if withdrawal.open_card is some(number) { pieces.push("open card {number}") }
  numbers = locale.list(withdrawal.results.map(number => Text("{number}")))
  match withdrawal.results.size {
    0 => {}
    1 => pieces.push("the result of card {numbers}")
    else => pieces.push("the results of cards {numbers}")
  }

  if pieces.is_empty() { "nothing" } else { pieces.join(", and ") }
}
