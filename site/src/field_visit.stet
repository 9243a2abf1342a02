// A visit to the field screen, which lasts until the crew leave it. What the screen remembers for
// that long can't be in a view's own vars: after the browser's Back, a screen shows its old
// results, and starts over if its queries then bring news. So it's in presses.stet and
// next_pilot.stet, and this clears it.
import router
import ./next_pilot
import ./presses

var ended_count = 0

// Use this as a form's key. Without one, the page puts back what was typed on an earlier visit.
pub live number = @ended_count

fn end_visit() {
  @ended_count += 1
  next_pilot.forget_choice()
  presses.forget_cards()
}

task follow_address {
  loop {
    address = router.url
    await until router.url != address
    end_visit()
  }
}

// The browser may keep a page that it leaves, and bring it back just as it was.
task follow_document {
  loop {
    await Window.wait_for(["pagehide"])
    end_visit()
  }
}
