// A weak signal can stall the live connection unnoticed, and leave a withdrawn card on show for
// half a minute. So a screen that shows the open card draws this, and asks for itself too.
pub view KeepFresh() {
  task refresh {
    loop {
      await sleep(5s)
      Server.refresh()
    }
  }
}
