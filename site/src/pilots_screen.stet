// The roster, which the crew read and the chief engineer keeps.
import editing { Draft }
import fields
import extra/data_table { DataTable }
import widgets/dialog
import ../../src/account
import ../../src/pilots { ListedPilot, PilotName }
import ./layout { Field, Shell }

data Row { id: Text, name: PilotName, is_retired: Bool }

Row is fields.Fields

fn row_for(pilot: ListedPilot) -> Row {
  Row { id: pilot.id, name: pilot.name, is_retired: pilot.is_retired }
}

view PilotsScreen() at "/pilots" in Shell {
  live me = await Server.account.me()
  live roster = await Server.pilots.list()
  var renaming: Text? = none
  live facts: List<data_table.Column> = [data_table.column("name", "Pilot", cell_class: "wrap")]
  live columns = if @me.may_maintain {
    @facts + [data_table.actions_column("Changes", width: 200)]
  } else {
    @facts
  }

  live table = data_table.table(@roster.map(row_for), row => row.id, @columns)

  <title>"Pilots"</title>
  <header>
    <h1>"Pilots"</h1>
    if @me.may_maintain { <NewPilotForm/> }
  </header>
  if @roster.is_empty() {
    <p class="empty">"No pilots yet. The chief engineer adds them here."</p>
  } else {
    <DataTable table={@table} label="Pilots">
      view cell(row, field) {
        match field {
          "name" => {
            <span class="pilot-name">{row.name}</span>
            if row.is_retired { " " <span class="badge">"Retired"</span> }
          }
          "actions" => <PilotButtons pilot={row} on.rename={@renaming = row.id}/>
          else => "{@table.cell_text(row, field)}"
        }
      }
    </DataTable>
  }
  if @roster.first_where(pilot => pilot.id == @renaming) is some(pilot) {
    <RenameDialog id={pilot.id} name={pilot.name} on.close={@renaming = none}/>
  }
}

view NewPilotForm() {
  <form
    class="row"
    on.submit={
      _ = await Server.pilots.add(form)
      form.reset()
    }
  >
    <div><input name="name" aria-label="New pilot" placeholder="New pilot" required/></div>
    <button>"Add pilot"</button>
  </form>
}

view PilotButtons(pilot: Row, on.rename) {
  verb = if pilot.is_retired { "Bring back" } else { "Retire" }

  <span class="row">
    <button class="small" aria-label="Rename {pilot.name}" on.click={on.rename()}>"Rename"</button>
    <button
      class="small"
      aria-label="{verb} {pilot.name}"
      on.click={await Server.pilots.set_retired(pilot.id, not pilot.is_retired)}
    >
      {verb}
    </button>
  </span>
}

view RenameDialog(id: Str, name: PilotName, on.close) {
  var draft = Draft.of(name)

  <dialog.Dialog aria-label="Rename a pilot" on.close={on.close()}>
    <form
      edits={edit @draft}
      key={id}
      on.submit={
        await Server.pilots.rename(id, form)
        await on.close()
      }
    >
      <h2>"Rename a pilot"</h2>
      <Field label="Name" value={edit @draft} required autofocus/>
      <p class="muted">
        "They keep their flights, and a card keeps the name that it was issued with."
      </p>
      <footer>
        <button type="button" on.click={on.close()}>"Cancel"</button>
        <button class="primary">"Save name"</button>
      </footer>
    </form>
  </dialog.Dialog>
}
