// Helpers for the scenes here: the ways that a phone at the field can come to hear of what others
// have done, and that it can leave the screen and return.
import fake_net
import test_tabs { BrowserTab, css }
import server/scenarios { wait }
import ../account { sign_in_by_form }
import ../club { Club }

pub type Hearing =
  | at_once
  | by_asking  // Its live connection has stalled.
  | with_signal_back
  | out_of_a_pocket
  | after_back         // Back shows the screen as it was left, and then the news.
  | after_a_slow_back  // The old screen can be used for a while.
  | after_signing_in

// Has the engineer's tab stop listening, so that only `catch_up` is sure to bring it any news.
pub fn lose_touch(club: Club, tab: BrowserTab, how: Hearing) {
  match how {
    :at_once => {}
    :by_asking => {
      wait(1s)
      expect fake_net.silence_connections(scenarios.port.number()) > 0
    }
    :with_signal_back => tab.set_network(:offline)
    :out_of_a_pocket => tab.hide()
    :after_back => tab.click("Chart")
    :after_a_slow_back => {
      tab.click("Chart")
      tab.set_network(:offline)
      tab.back()
    }
    :after_signing_in => {
      // A page that nobody has touched may just reload, which opens the screen afresh.
      tab.click(css("h1"))
      expect club.engineer.post("/_calls/sign_out", "").status() == 204
    }
  }
}

// Returns once the news is on its way to the screen, where it shows within 6 seconds.
pub fn catch_up(tab: BrowserTab, how: Hearing) {
  if how is :at_once | :by_asking { return }
  wait(12s)
  match how {
    :out_of_a_pocket => tab.show()
    :after_back => tab.back()
    :after_signing_in => sign_in_by_form(tab, "admin", "a-password")
    else => tab.set_network(:ok)
  }
}

pub type Trip =
  | by_links
  | link_and_back
  | back_and_link
  | back_and_forward
  | reload
  | another_document

// The tab came to the field from the chart. `meanwhile` runs while it's away.
pub fn take_trip(tab: BrowserTab, trip: Trip, meanwhile: fn()) {
  match trip {
    :by_links | :link_and_back => tab.click("Log")
    :back_and_link | :back_and_forward => tab.back()
    :reload => {}
    :another_document => {
      // Only Chromium keeps a document that it has left, and asking for a box has the test use it.
      _ = tab.bounding_box("Wind now, m/s")
      tab.visit("/log")
    }
  }

  meanwhile()
  match trip {
    :by_links | :back_and_link => tab.click("Field")
    :link_and_back | :another_document => tab.back()
    :back_and_forward => tab.forward()
    :reload => tab.reload()
  }

  wait(1s)
}
