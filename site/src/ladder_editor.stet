// Where the chief engineer sets one ladder's steps.
import calls { Edit }
import editing { Draft }
import icons { Icon }
import router
import text_search
import unicode
import widgets/combobox
import ../../share/ladders { Axis, distinct, max_steps, Step }
import ../../src/account
import ../../src/parts { NamedPart }
import ../../src/test_plan { LadderForm }
import ./layout { Shell }
import ./pieces { part_name, step_name }

view LadderEditorScreen(axis: Axis) at "/ladders/{axis}" in Shell {
  live me = await Server.account.me()
  live plan = await Server.test_plan.get()
  live all_parts = await Server.parts.list()

  <title>"{axis.title} ladder"</title>
  <hgroup>
    <h1>"{axis.title} ladder"</h1>
    <p>"The start needs no proof. Name each part on the lowest step that depends on it."</p>
  </hgroup>
  if @me.may_maintain {
    <LadderEditor
      axis={axis}
      saved={LadderForm { steps: @plan.along(axis).steps }}
      all_parts={@all_parts}
    />
  } else {
    <p class="empty">"Only the chief engineer can change a ladder."</p>
  }
}

view LadderEditor(axis: Axis, saved: LadderForm, all_parts: [NamedPart]) {
  var draft =
    Draft.of(saved).preset((edit new) => if saved.steps.is_empty() { new.steps.add().id.set(0) })

  fn add_step_after(position: Int) {
    var added = Draft<Step>.blank()
    added.id.set(Random.below(1 << 50))
    if @draft.steps[position].max_wind.value() is some(wind) { added.max_wind.set(wind) }
    @draft.steps.insert(position + 1, added)
  }

  // The flights above a step still need its parts.
  fn remove_step(position: Int) {
    parts = @draft.steps.remove(position).parts.value() else []
    if position == @draft.steps.size { return }
    own_parts = @draft.steps[position].parts.value() else []
    @draft.steps[position].parts.set(distinct(own_parts + parts))
  }

  fn save(typed: Edit<LadderForm>, searches: List<Search>) {
    check_all_picked(searches)
    await Server.test_plan.save(axis, typed)
    router.push("/ladders")
  }

  <form class="card" edits={edit @draft} key={axis} on.submit={await save(form)}>
    for i, _step in @draft.steps {
      name = step_name(i).lower_ascii()
      <div class="step">
        <strong>{step_name(i)}</strong>
        <StepFields axis={axis} name={name} step={edit @draft.steps[i]} all_parts={all_parts}/>
        <div class="buttons">
          <button
            type="button"
            class="ghost small"
            aria-label="Add a step after {name}"
            disabled={@draft.steps.size >= max_steps}
            on.click={add_step_after(i)}
          >
            <Icon name={icons.plus}/>"Add a step"
          </button>
          <button
            type="button"
            class="ghost icon small"
            aria-label="Remove {name}"
            disabled={@draft.steps.size == 1}
            on.click={remove_step(i)}
          >
            <Icon name={icons.trash}/>
          </button>
        </div>
      </div>
    }
    <p class="muted">
      "Saving a change withdraws the open card. A part that you add applies to earlier flights too. "
      "A removed step's parts join the next step up, if there is one."
    </p>
    <footer>
      <button type="button" on.click={router.push("/ladders")}>"Cancel"</button>
      <button class="primary">"Save ladder"</button>
    </footer>
  </form>
}

// What's typed in a step's Parts, which isn't in the draft until it's picked.
data Search { text: Text }

fn check_all_picked(searches: [Search]) {
  for position, search in searches {
    text = unicode.trim(search.text)
    if text.is_empty() { continue }
    fail calls.invalid(
      "{step_name(position)} has “{text}” typed in its Parts, but not picked. "
        + "Pick it from the list, or delete it.",
      field: "steps[{position}].parts",
    )
  }
}

view StepFields(axis: Axis, name: Str, edit step: Draft<Step>, all_parts: [NamedPart]) {
  var search = ""
  live id = @step.id.value() else panic("a step is given its id as it's added")
  live chosen = (@step.parts.value() else []).map(id => combobox.Option {
    value: id,
    label: part_name(all_parts, id),
  })

  live matches = all_parts
    .filter(part => text_search.contains(part.name, @search))
    .map(part => combobox.Option { value: part.id, label: part.name })

  <div>
    <label>
      <span class="caption">"{axis.title}, {axis.unit}"</span>
      <input
        aria-label="{axis.title} of {name}"
        inputmode="decimal"
        value={edit @step.amount}
        required
      />
    </label>
  </div>
  <div>
    <label>
      <span class="caption">"Wind limit, m/s"</span>
      <input
        aria-label="Wind limit of {name}"
        inputmode="decimal"
        value={edit @step.max_wind}
        required
      />
    </label>
  </div>
  <div class="parts">
    <span class="caption">"Parts"</span>
    <combobox.MultiSelect
      aria-label="Parts of {name}"
      form-part={edit @step.parts}
      chosen={@chosen}
      options={@matches}
      no_options="No such part. Add it under Parts."
      on.search={@search = value}
      on.change={@step.parts.set(value.map(option => option.value))}
    />
    <input type="hidden" name="searches[{@id}].text" value={@search}/>
  </div>
}
