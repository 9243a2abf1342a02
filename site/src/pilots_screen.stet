// The roster, which the crew read and the chief engineer keeps.
import editing { Draft }
import fields
import locale
import extra/data_table { DataTable }
import widgets/dialog
import ../../share/ladders { Amount, Axis }
import ../../src/account
import ../../src/pilots { Flown, PilotName }
import ./layout { Field, Shell }

data Row {
  id: Text,
  name: PilotName,
  is_retired: Bool,
  flights: Int,
  last_at: Moment?,
  speed: Amount?,
  height: Amount?,
  distance: Amount?,
}

Row is fields.Fields

fn row_for(flown: Flown) -> Row {
  Flown { pilot, flights, last_at, best } = flown
  Row {
    id: pilot.id,
    name: pilot.name,
    is_retired: pilot.is_retired,
    flights,
    last_at,
    speed: best?.speed,
    height: best?.height,
    distance: best?.distance,
  }
}

fn best_text(axis: Axis, best: Amount?) -> Text { best.map(amount => axis.text(amount)) else "—" }

view PilotsScreen() at "/pilots" in Shell {
  live me = await Server.account.me()
  live roster = await Server.pilots.list()
  var renaming: Text? = none
  live facts: List<data_table.Column> = [
    data_table.column("name", "Pilot", cell_class: "wrap"),
    data_table.column("flights", "Clean flights"),
    data_table.column("last_at", "Latest"),
    data_table.column("speed", "Best speed"),
    data_table.column("height", "Best height"),
    data_table.column("distance", "Best distance"),
  ]
  live columns = if @me.may_maintain {
    @facts + [data_table.actions_column("Changes", width: 190)]
  } else {
    @facts
  }

  live table = data_table.table(@roster.map(row_for), row => row.id, @columns)

  <title>"Pilots"</title>
  <header>
    <hgroup>
      <h1>"Pilots"</h1>
      <p>"Each pilot's own clean flights, including those that a change has withdrawn."</p>
    </hgroup>
    if @me.may_maintain { <NewPilotForm/> }
  </header>
  if @roster.is_empty() {
    <p class="empty">"No pilots yet. The chief engineer adds them here."</p>
  } else {
    <DataTable table={@table} label="Pilots">
      view cell(row, field) {
        match field {
          "name" => {
            <span class="pilot-name">{row.name}</span>
            if row.is_retired { " " <span class="badge">"Retired"</span> }
          }
          "last_at" => "{row.last_at.map(at => locale.moment_date(at)) else "—"}"
          "speed" => "{best_text(:speed, row.speed)}"
          "height" => "{best_text(:height, row.height)}"
          "distance" => "{best_text(:distance, row.distance)}"
          "actions" => <PilotButtons pilot={row} on.rename={@renaming = row.id}/>
          else => "{@table.cell_text(row, field)}"
        }
      }
    </DataTable>
  }
  if @roster.first_where(flown => flown.pilot.id == @renaming)?.pilot is some(pilot) {
    <RenameDialog id={pilot.id} name={pilot.name} on.close={@renaming = none}/>
  }
}

view NewPilotForm() {
  <form
    class="row"
    on.submit={
      _ = await Server.pilots.add(form)
      form.reset()
    }
  >
    <div><input name="name" aria-label="New pilot" placeholder="New pilot" required/></div>
    <button>"Add pilot"</button>
  </form>
}

view PilotButtons(pilot: Row, on.rename) {
  verb = if pilot.is_retired { "Bring back" } else { "Retire" }

  <span class="row">
    <button class="small" aria-label="Rename {pilot.name}" on.click={on.rename()}>"Rename"</button>
    <button
      class="small"
      aria-label="{verb} {pilot.name}"
      on.click={await Server.pilots.set_retired(pilot.id, not pilot.is_retired)}
    >
      {verb}
    </button>
  </span>
}

view RenameDialog(id: Str, name: PilotName, on.close) {
  var draft = Draft.of(name)

  <dialog.Dialog aria-label="Rename a pilot" on.close={on.close()}>
    <form
      edits={edit @draft}
      key={id}
      on.submit={
        await Server.pilots.rename(id, form)
        await on.close()
      }
    >
      <h2>"Rename a pilot"</h2>
      <Field label="Name" value={edit @draft} required autofocus/>
      <p class="muted">
        "They keep their flights, and a card keeps the name that it was issued with."
      </p>
      <footer>
        <button type="button" on.click={on.close()}>"Cancel"</button>
        <button class="primary">"Save name"</button>
      </footer>
    </form>
  </dialog.Dialog>
}
