// The aircraft's parts, what rests on each, and the log of changes to them.
import icons { Icon }
import ../../src/account
import ../../src/changes
import ../../src/parts { PartUse }
import ./change_log { ChangeLog }
import ./layout { Shell }
import ./part_forms { ChangeDialog, EditPartDialog, NewPartForm }

view PartsScreen() at "/parts" in Shell {
  live me = await Server.account.me()
  live uses = await Server.parts.overview()
  live history = await Server.changes.list()

  <title>"Parts"</title>
  <header>
    <hgroup>
      <h1>"Parts"</h1>
      <p>"Changing a part withdraws the results and the open card that depended on it."</p>
    </hgroup>
    if @me.may_maintain { <NewPartForm/> }
  </header>
  if @uses.is_empty() {
    <p class="empty">"No parts yet. List those that a flight depends on, such as the main spar."</p>
  }
  <div class="thirds">
    for listed in @uses key listed.part.id {
      <PartTile listed={listed} may_maintain={@me.may_maintain}/>
    }
  </div>
  <section>
    <h2>"Changes"</h2>
    <ChangeLog history={@history}/>
  </section>
}

view PartTile(listed: PartUse, may_maintain: Bool) {
  live part = listed.part
  var is_changing = false
  var is_editing = false

  <div class="card stack part">
    <div>
      <div class="row">
        <h3 class="part-name">{@part.name}</h3>
        if may_maintain {
          <button
            class="ghost icon small end"
            aria-label="Edit {@part.name}"
            on.click={@is_editing = true}
          >
            <Icon name={icons.pencil}/>
          </button>
        }
      </div>
      <p class="muted">
        if listed.needed_from.is_empty() {
          "No step names it"
        } else {
          {listed.needed_from.join(" · ")}
        }
      </p>
    </div>
    <div class="row">
      <small class="at-stake">
        "At stake: {listed.at_stake.results.size.with_noun("result", "results")}"
        if listed.at_stake.open_card is not none { " + open card" }
      </small>
      if may_maintain {
        <button
          class="small end"
          aria-label="Log a change to {@part.name}"
          on.click={@is_changing = true}
        >
          "Log a change"
        </button>
      }
    </div>
    if @is_editing {
      <EditPartDialog part={@part} on.close={@is_editing = false}/>
    }
    if @is_changing {
      <ChangeDialog listed={listed} on.close={@is_changing = false}/>
    }
  </div>
}
