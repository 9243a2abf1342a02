// What the screens share.
import avatar { Avatar }
import icons { Icon }
import router
import widgets/dialog
import widgets/toasts
import ../../src/account
import ./sign_in { SignInAgain }
import ./unsaved_trouble { UnsavedTroubles }

// Goes around every screen.
pub view Layout(children: view()) {
  <title>"One Careful Flight Further"</title>
  if Server.session_ended { <SignInAgain/> }

  // An invisible screen keeps its typing and its scroll position.
  <div class.signed-out={Server.session_ended}>
    children()
    <dialog.ConfirmDialog/>
    <toasts.ToastList/>
  </div>

  // The last title wins, and the screen's may be private.
  if Server.session_ended { <title>"Sign in again"</title> }
}

// Goes around the screens that need no account.
pub view Entrance(children: view()) in Layout { <main class="flow narrow">children()</main> }

// Goes around the screens that need an account.
pub view Shell(children: view()) in Layout {
  live me = await Server.account.me()

  // This is what takes a withdrawn card off the screens that are showing it.
  task live { await Server.follow_changes() }

  <div class="shell">
    <header>
      <a class="brand" href="/" aria-label="One Careful Flight Further">
        <Icon name={icons.plane_takeoff}/><span>"One Careful Flight Further"</span>
      </a>
      <nav>
        <a href="/" aria-current={current("")}><Icon name={icons.chart_area}/>"Chart"</a>
        if @me.may_fly {
          <a href="/field" aria-current={current("field")}><Icon name={icons.wind}/>"Field"</a>
        }
        if @me.may_read_records {
          <a href="/log" aria-current={current("log")}><Icon name={icons.notebook_text}/>"Log"</a>
          <a href="/pilots" aria-current={current("pilots")}><Icon name={icons.bike}/>"Pilots"</a>
          <a href="/parts" aria-current={current("parts")}><Icon name={icons.wrench}/>"Parts"</a>
          <a href="/ladders" aria-current={current("ladders")}>
            <Icon name={icons.chart_no_axes_column_increasing}/>"Ladders"
          </a>
        }
        if @me.may_maintain {
          <a href="/people" aria-current={current("people")}><Icon name={icons.users}/>"People"</a>
        }
      </nav>
      <div class="row">
        <a class="row account" href="/account" aria-label="Your account">
          <Avatar name={@me.name}/>
          <span class="account-name">{@me.name}</span>
        </a>
      </div>
    </header>
    <main class="flow"><UnsavedTroubles/> children()</main>
  </div>
}

fn current(section: Str) -> Literal? {
  if (router.segments().first() else "") == section { "page" } else { none }
}

// An input and its label. If what's typed is refused, Stet puts the reason after the label, inside
// the div.
pub view Field(label: Str, ...input) {<div><label>{label} <input .../></label></div>}
