// The chief engineer's forms for parts.
import calls
import editing { Draft }
import widgets/dialog
import widgets/toasts
import ../../src/changes
import ../../src/parts { NamedPart, PartUse }
import ./change_log { withdrawal_text }
import ./layout { Field }

pub view NewPartForm() {
  <form
    class="row"
    on.submit={
      _ = await Server.parts.add(form)
      form.reset()
    }
  >
    <div><input name="name" aria-label="New part" placeholder="New part" required/></div>
    <button>"Add part"</button>
  </form>
}

pub view ChangeDialog(listed: PartUse, on.close) {
  <dialog.Dialog aria-label="Log a change" on.close={on.close()}>
    <form
      on.submit={
        withdrew = await Server.changes.add(listed.part.id, form)
        toasts.show("Change logged. It withdrew {withdrawal_text(withdrew)}.")
        await on.close()
      }
    >
      <h2>"Log a change: {listed.part.name}"</h2>
      <div>
        <label>"What was done" <textarea name="what" rows="3" required autofocus></textarea></label>
      </div>
      <p class="alert warning">
        "This withdraws {withdrawal_text(listed.at_stake)}. It can't be undone."
      </p>
      <footer>
        <button type="button" on.click={on.close()}>"Cancel"</button>
        <button class="primary">"Log the change"</button>
      </footer>
    </form>
  </dialog.Dialog>
}

pub view EditPartDialog(part: NamedPart, on.close) {
  var draft = Draft.of(part.name)
  live decision = calls.deciding_on(part)

  <dialog.Dialog aria-label="Edit a part" on.close={on.close()}>
    <form
      edits={edit @draft}
      key={part.id}
      on.submit={
        await Server.parts.rename(part.id, form)
        await on.close()
      }
    >
      <h2>"Edit a part"</h2>
      <Field label="Name" value={edit @draft} required autofocus/>
      <p class="muted">
        "A new name withdraws nothing. If the part itself is different, log a change."
      </p>
      <footer>
        <button
          type="button"
          class="ghost danger"
          on.click={await Server.parts.remove(@decision.seen)}
        >
          "Remove"
        </button>
        <button type="button" on.click={on.close()}>"Cancel"</button>
        <button class="primary">"Rename"</button>
      </footer>
    </form>
  </dialog.Dialog>
}
