// What the form for the next flight holds after the crew have been away.
import test_tabs { BrowserTab, css }
import server/scenarios { becomes_true, move_clock, wait }
import ../share/ladders { at }
import ./club { ann_bo_and_cy, Club }
import ./main { play }

with scenarios, test_tabs

const wind = "Wind now, m/s"

fn expect_no_wind(club: Club, tab: BrowserTab) {
  before = club.statuses()
  expect tab.value(wind) == "" and tab.count(css(".offer")) == 0
  tab.click("Get the test card")
  expect club.statuses() == before
}

test "the wind is blank after a visit to the chart, or to a card's page and Back" {
  set_time_limit(120s)
  play(() => {
    (ann, _, _) = ann_bo_and_cy()
    ann.fly_cleanly([at(6, 0.3, 20)])
    tab = ann.crew.open_tab("/field")
    tab.type(wind, "1")
    tab.click("Chart")
    wait(11m)
    tab.click("Field")
    expect_no_wind(ann, tab)

    tab.type(wind, "1")
    tab.click("Read its notes, or report trouble.")
    wait(5s)
    tab.back()
    expect_no_wind(ann, tab)

    tab.type(wind, "1")
    tab.click("Get the test card")
    expect tab.is_visible("Test card 2")
  })
}
