// What the form for the next flight holds after the crew have been away.
import test_tabs { BrowserTab, css }
import server/scenarios { becomes_true, move_clock, wait }
import ../share/ladders { at }
import ./account { signed_in }
import ./club { Club, example_club }
import ./main { play }
import ./phones { catch_up, Hearing, lose_touch }

with scenarios, test_tabs

const wind = "Wind now, m/s"

fn expect_no_wind(club: Club, tab: BrowserTab) {
  before = club.statuses()
  expect tab.value(wind) == "" and tab.count(css(".offer")) == 0
  tab.click("Get the test card")
  expect club.statuses() == before
}

test "the wind is blank after a visit to the chart, or to a card's page and Back" {
  set_time_limit(120s)
  play(() => {
    club = example_club(pilots: ["Ann", "Bo", "Cy"])
    club.fly_cleanly([at(6, 0.3, 20)])
    tab = club.crew.open_tab("/field")
    tab.type(wind, "1")
    tab.click("Chart")
    wait(11m)
    tab.click("Field")
    expect_no_wind(club, tab)

    tab.type(wind, "1")
    tab.click("Read its notes, or report trouble.")
    wait(5s)
    tab.back()
    expect_no_wind(club, tab)

    tab.type(wind, "1")
    tab.click("Get the test card")
    expect tab.is_visible("Test card 2")
  })
}

type Trip = by_links | link_and_back | back_and_link | back_and_forward | reload | another_document

// The tab came to the field from the chart. `meanwhile` runs while it's away.
fn take_trip(tab: BrowserTab, trip: Trip, meanwhile: fn()) {
  match trip {
    :by_links | :link_and_back => tab.click("Log")
    :back_and_link | :back_and_forward => tab.back()
    :reload => {}
    :another_document => {
      // Only Chromium keeps a document that it has left, and asking for a box has the test use it.
      _ = tab.bounding_box(wind)
      tab.visit("/log")
    }
  }

  meanwhile()
  match trip {
    :by_links | :back_and_link => tab.click("Field")
    :link_and_back | :another_document => tab.back()
    :back_and_forward => tab.forward()
    :reload => tab.reload()
  }

  wait(1s)
}

test "however the crew leave and return, the wind is blank, and nothing offers it back" {
  set_time_limit(5m)
  play(() => {
    club = example_club(pilots: ["Ann", "Bo", "Cy"])
    club.fly_cleanly([at(6, 0.3, 20)])
    tab = club.crew.open_tab("/")
    tab.click("Field")
    tab.type(wind, "1")
    is_news = each(false, true)
    take_trip(tab, Trip.all[each(0..Trip.all.size)], () => {
      if is_news { club.fly_cleanly([at(6, 0.3, 20)], by: "Bo") }
    })

    expect not tab.has_text(css("body"), "had typed")
    expect_no_wind(club, tab)
  })
}

test "a request that's waiting for a signal gets no card once its wind is ten minutes old" {
  set_time_limit(120s)
  play(() => {
    club = example_club(pilots: ["Ann", "Bo", "Cy"])
    tab = club.crew.open_tab("/field")
    tab.type("Pilot", "Ann")
    tab.type(wind, "1")
    (age, outage, gets_card) =
      each((590s, 2s, true), (590s, 15s, false), (0s, 15s, true), (0s, 11m, false))

    move_clock(age)
    tab.set_network(:offline)
    tab.click("Get the test card")

    // A sleeping phone's clock moves on, but its timers don't.
    if each(false, true) { move_clock(outage) } else { wait(outage) }
    tab.set_network(:ok)
    wait(1m)
    expect club.statuses().is_empty() != gets_card
  })
}

test "a phone that was put away during Bo's flight begins the next card with Bo" {
  play(() => {
    club = example_club(pilots: ["Ann", "Bo", "Cy"])
    club.fly_cleanly([at(6, 0.3, 20)])
    _ = club.issue(at(6, 0.5, 20), wind: 0, to: "Bo")
    tab = club.crew.open_tab("/field")
    tab.hide()
    club.record(2, :clean)
    wait(1s)
    tab.show()
    wait(1s)
    expect tab.value("Pilot") == club.pilot_id("Bo")
    tab.type(wind, "1")
    tab.click("Get the test card")
    expect tab.is_visible("Test card 3") and tab.texts(css(".facts dd"))[0] == "Bo"
  })
}

// Bo's card 2 is the last, and the phone hears of its end within 6 seconds.
fn expect_next_pilot(tab: BrowserTab, pilot: Str) {
  expect becomes_true(6s, () => tab.is_visible("Test card 2") and tab.is_visible("Next flight"))
  wait(1s)
  tab.type(wind, "1")
  if pilot == "" {
    expect tab.value("Pilot") == "" and tab.is_disabled("Get the test card")
    return
  }

  tab.click("Get the test card")
  expect tab.is_visible("Test card 3") and tab.texts(css(".facts dd"))[0] == pilot
}

test "however late a phone hears of the last card, the form has its pilot, unless they're retired" {
  set_time_limit(5m)
  play(() => {
    club = example_club(pilots: ["Ann", "Bo", "Cy"])
    club.fly_cleanly([at(6, 0.3, 20)])
    (saw_the_card, is_retired) = each((false, false), (true, false), (true, true))
    if saw_the_card { _ = club.issue(at(6, 0.5, 20), to: "Bo") }
    tab = club.engineer.open_tab("/field")
    how = Hearing.all[each(0..Hearing.all.size)]
    lose_touch(club, tab, how)
    if not saw_the_card { _ = club.issue(at(6, 0.5, 20), to: "Bo") }
    club.record(2, :clean)

    // The phone's own session may have ended.
    if is_retired {
      Club { ..club, engineer: signed_in("admin") }.set_retired("Bo", true)
    }

    catch_up(tab, how)
    expect_next_pilot(tab, if is_retired { "" } else { "Bo" })
  })
}

test "a pilot who's chosen by hand stays, however the news of another's flight comes" {
  set_time_limit(5m)
  play(() => {
    club = example_club(pilots: ["Ann", "Bo", "Cy"])
    club.fly_cleanly([at(6, 0.3, 20)])
    tab = club.engineer.open_tab("/field")
    how = each(Hearing.by_asking, :with_signal_back, :after_a_slow_back)
    lose_touch(club, tab, how)
    club.fly_cleanly([at(6, 0.5, 20)], by: "Bo")
    tab.type("Pilot", "Cy")
    catch_up(tab, how)
    expect_next_pilot(tab, "Cy")
  })
}

test "a choice by hand ends with its form, when a card takes its place or the crew leave" {
  set_time_limit(5m)
  play(() => {
    club = example_club(pilots: ["Ann", "Bo", "Cy"])
    club.fly_cleanly([at(6, 0.3, 20)])
    tab = club.crew.open_tab("/")
    tab.click("Field")
    tab.type("Pilot", "Cy")
    if Trip.all.get(each(0..=Trip.all.size)) is some(trip) {
      take_trip(tab, trip, () => club.fly_cleanly([at(6, 0.5, 20)], by: "Bo"))
    } else {
      _ = club.issue(at(6, 0.5, 20), to: "Bo")
      expect becomes_true(1s, () => tab.is_visible("How did card 2 go?"))
      club.record(2, :clean)
    }

    expect_next_pilot(tab, "Bo")
  })
}
