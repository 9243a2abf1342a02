// Every card that has been issued.
import fields
import extra/data_table { DataTable }
import ../../share/ladders { Amount, Axis, Wind, wind_text }
import ../../share/status { Status }
import ../../src/flight_log { Line }
import ./keep_fresh { KeepFresh }
import ./layout { Shell }

data Row {
  number: Int,
  status: Status,
  speed: Amount,
  height: Amount,
  distance: Amount,
  wind: Wind,
  pilot: Text,
  at: Moment,
}

Row is fields.Fields

fn row_for(line: Line) -> Row {
  Line { number, at, point, wind, pilot_name, status } = line
  Row {
    number,
    status,
    speed: point.speed,
    height: point.height,
    distance: point.distance,
    wind,
    pilot: pilot_name,
    at,
  }
}

view LogScreen() at "/log" in Shell {
  live lines = await Server.flight_log.list()
  live statuses = Status.all.map(it => data_table.FilterOption { value: it.name, label: it.label })
  live columns = [
    data_table.column("number", "Card"),
    data_table.column("status", "Status", options: @statuses, cell_class: "card-top"),
    data_table.column("speed", "Speed"),
    data_table.column("height", "Height"),
    data_table.column("distance", "Distance"),
    data_table.column("wind", "Wind", cell_class: "wide-only"),
    data_table.column("pilot", "Pilot", filter: true),
    data_table.column("at", "Issued"),
  ]
  live table =
    data_table.table(@lines.map(row_for), row => "{row.number}", @columns, default_sort: "-number")

  <title>"Flight log"</title>
  if @lines.any(line => line.status is :open) { <KeepFresh/> }
  <h1>"Flight log"</h1>
  if @lines.is_empty() {
    <p class="empty">"No cards yet. The first one is issued at the field."</p>
  } else {
    <DataTable table={@table} label="Cards">
      view cell(row, field) {
        match field {
          "number" => <a class="row-link" href="/log/{row.number}">"Card {row.number}"</a>
          "status" => <span class="badge {row.status.tone}">{row.status.label}</span>
          "speed" => "{Axis.speed.text(row.speed)}"
          "height" => "{Axis.height.text(row.height)}"
          "distance" => "{Axis.distance.text(row.distance)}"
          "wind" => "{wind_text(row.wind)}"
          else => "{@table.cell_text(row, field)}"
        }
      }
    </DataTable>
  }
}
