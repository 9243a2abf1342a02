// The ways that a phone at the field can come to hear of what others have done.
import fake_net
import test_tabs { BrowserTab, css }
import server/scenarios { wait }
import ./account { sign_in_by_form }
import ./club { Club }

pub type Hearing =
  | at_once
  | by_asking  // Its live connection has stalled.
  | with_signal_back
  | out_of_a_pocket
  | after_back         // Back shows the screen as it was left, and then the news.
  | after_a_slow_back  // The old screen can be used for a while.
  | after_signing_in

// Has the engineer's tab stop listening, so that only `catch_up` is sure to bring it any news.
pub fn lose_touch(club: Club, tab: BrowserTab, how: Hearing) {
  match how {
    :at_once => {}
    :by_asking => {
      wait(1s)
      expect fake_net.silence_connections(scenarios.port.number()) > 0
    }
    :with_signal_back => tab.set_network(:offline)
    :out_of_a_pocket => tab.hide()
    :after_back => tab.click("Chart")
    :after_a_slow_back => {
      tab.click("Chart")
      tab.set_network(:offline)
      tab.back()
    }
    :after_signing_in => {
      // A page that nobody has touched may just reload, which opens the screen afresh.
      tab.click(css("h1"))
      expect club.engineer.post("/_calls/sign_out", "").status() == 204
    }
  }
}

// Returns once the news is on its way to the screen, where it shows within 6 seconds.
pub fn catch_up(tab: BrowserTab, how: Hearing) {
  if how is :at_once | :by_asking { return }
  wait(12s)
  match how {
    :out_of_a_pocket => tab.show()
    :after_back => tab.back()
    :after_signing_in => sign_in_by_form(tab, "admin", "a-password")
    else => tab.set_network(:ok)
  }
}
