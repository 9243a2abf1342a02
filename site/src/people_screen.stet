// The chief engineer's list of accounts. Anyone else gets the error page.
import ../../src/people { Person }
import ../../src/roles { Role }
import ./layout { Field, Shell }

view PeopleScreen() at "/people" in Shell {
  live everyone = await Server.people.list()

  <title>"People"</title>
  <hgroup>
    <h1>"People"</h1>
    <p>
      "Supporters see the chart. The crew fly the cards. Engineers set the ladders and log changes."
    </p>
  </hgroup>
  <ul class="list">
    for person in @everyone { <PersonRow person={person}/> }
  </ul>
  <h2>"Invite someone"</h2>
  <form
    class="card"
    on.submit={
      await Server.people.invite(form)
      form.reset()
    }
  >
    <Field label="Their name" name="name" required autocomplete="off"/>
    <Field label="Their email" name="email" type="email" required autocomplete="off"/>
    <label>
      "Their role"
      <select name="role">
        for role in Role.all key role {
          <option value={role}>{role.name}</option>
        }
      </select>
    </label>
    <p class="muted">"An engineer can demote or disable any other engineer, including you."</p>
    <button class="primary">"Invite"</button>
  </form>
}

view PersonRow(person: Person) {
  <li class="person" tabindex="-1">
    <div>
      <strong>{person.name}</strong>
      <small>
        "{person.email} · {person.role.name}"
        if person.is_invited { ", invited" }
        if person.is_disabled { ", disabled" }
      </small>
    </div>
    if person.may_change { <PersonButtons person={person}/> }
  </li>
}

view PersonButtons(person: Person) {
  <span class="row">
    for role in Role.all.filter(it => it != person.role) key role {
      <button
        class="small"
        aria-label="Make {person.email} {role.name}"
        on.click={await Server.people.set_role(person.id, role)}
      >
        "Make {role.name}"
      </button>
    }
    verb = if person.is_disabled { "Enable" } else { "Disable" }
    <button
      class="small"
      aria-label="{verb} {person.email}"
      on.click={await Server.people.set_disabled(person.id, not person.is_disabled)}
    >
      {verb}
    </button>
    if person.is_invited {
      <button
        class="small"
        aria-label="Delete {person.email}"
        on.click={await Server.people.withdraw(person.id)}
      >
        "Delete"
      </button>
    }
  </span>
}
