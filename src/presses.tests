// A press of Clean, Troubled or Scrub only counts for the card that it was meant for.
import test_tabs { BrowserTab }
import server/scenarios { becomes_true, wait }
import ../share/ladders { at }
import ./club { ann_and_bo, ann_bo_and_cy }
import ./main { play }

with scenarios, test_tabs

// Unlike `click`, this doesn't wait for a button that's unavailable.
fn press_now(tab: BrowserTab, button: Str) {
  tab.hover(button)
  tab.pointer_down()
  tab.pointer_up()
}

test "a second tap where the form's button was doesn't record the new card" {
  set_time_limit(120s)
  play(() => {
    (ann, _, _) = ann_bo_and_cy()
    ann.fly_cleanly([at(6.5, 0.3, 20), at(7, 0.3, 20), at(7.5, 0.3, 20), at(8, 0.3, 20)])
    (tab, second) = (ann.crew.open_tab("/field"), ann.engineer.open_tab("/field"))
    for phone in [tab, second] { phone.resize(390, 800) }
    tab.type("Wind now, m/s", "1")
    delay = each(0s, 5s)
    if delay > 0s { tab.set_network(:offline) }
    tab.tap("Get the test card")
    wait(delay)
    tab.set_network(:ok)
    phone = if each(false, true) { second } else { tab }
    expect becomes_true(6s, () => phone.is_visible("Test card 5"))
    wait(600ms)
    phone.finger_down("Clean", 20.0, 20.0)
    phone.finger_up()
    expect ann.statuses()[4] is :open
    phone.type("Notes", "Not flown yet.")
    wait(1400ms)
    phone.finger_down("Troubled", 20.0, 20.0)
    phone.finger_up()
    wait(10s)
    expect ann.statuses()[4] is :open
    phone.tap("Clean")
    expect ann.statuses()[4] is :clean
  })
}

test "a press just after a hand-over does nothing, and the next is still stopped" {
  play(() => {
    (ann, _) = ann_and_bo()
    _ = ann.issue(at(6, 0.5, 20), wind: 0)
    (tab, second) = (ann.crew.open_tab("/field"), ann.engineer.open_tab("/field"))
    tab.type("Another pilot", "Bo")
    tab.click("Hand over")
    expect becomes_true(1s, () => second.is_visible("Test card 2"))
    wait(1s)
    press_now(second, "Clean")
    expect not second.is_visible(stopped)
    wait(3s)
    second.click("Clean")
    expect second.is_visible(stopped) and ann.statuses() == [:scrubbed, :open]
    second.click("Clean")
    expect ann.statuses() == [:scrubbed, :clean]
  })
}

const stopped =
  "That wasn't saved, because this has changed since you opened it. Please check it and try again."
