// The aircraft's parts.
import ../../src/account
import ../../src/parts
import ./layout { Shell }

view PartsScreen() at "/parts" in Shell {
  live me = await Server.account.me()
  live all_parts = await Server.parts.list()

  <title>"Parts"</title>
  <h1>"Parts"</h1>
  if @all_parts.is_empty() {
    <p class="empty">"No parts yet. List those that a flight depends on, such as the main spar."</p>
  }
  <ul class="list">
    for part in @all_parts { <li class="part-name">{part.name}</li> }
  </ul>
  if @me.may_maintain { <NewPartForm/> }
}

view NewPartForm() {
  <form
    class="row"
    on.submit={
      _ = await Server.parts.add(form)
      form.reset()
    }
  >
    <div><input name="name" aria-label="New part" placeholder="New part" required/></div>
    <button>"Add part"</button>
  </form>
}
