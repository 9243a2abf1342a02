// Which pilot the form shows for the next flight.
import test_tabs { BrowserTab, css }
import server/scenarios { becomes_true, wait }
import ../../share/ladders { at }
import ../account { signed_in }
import ../club { Club, example_club }
import ../main { play }
import ./phones { catch_up, Hearing, lose_touch, take_trip, Trip }

with scenarios, test_tabs

test "the last card's pilot is chosen to begin with, and nobody takes a retired pilot's place" {
  play(() => {
    club = example_club(pilots: ["Ann", "Bo", "Cy"])
    tab = club.crew.open_tab("/field")
    expect tab.texts(css("option")) == ["Choose a pilot", "Ann", "Bo", "Cy"]
    tab.type("Wind now, m/s", "0")
    expect tab.is_visible("Choose a pilot, to see what they can fly.")
    expect tab.count(css(".offer")) == 0 and tab.is_disabled("Get the test card")
    tab.type("Pilot", "Bo")
    tab.click("Get the test card")
    tab.click("Clean")
    expect tab.value("Pilot") == club.pilot_id("Bo") and tab.texts(css(".facts dd"))[0] == "Bo"

    club.set_retired("Bo", true)
    if each(false, true) { tab.reload() } else { wait(1s) }
    expect tab.value("Pilot") == "" and tab.texts(css("option")) == ["Choose a pilot", "Ann", "Cy"]

    for name in ["Ann", "Cy"] { club.set_retired(name, true) }
    expect becomes_true(1s, () => tab.has_text(css("main"), "Ask the chief engineer"))
    expect not tab.is_visible("Get the test card")
  })
}

test "a phone that was put away during Bo's flight begins the next card with Bo" {
  play(() => {
    club = example_club(pilots: ["Ann", "Bo", "Cy"])
    club.fly_cleanly([at(6, 0.3, 20)])
    _ = club.issue(at(6, 0.5, 20), wind: 0, to: "Bo")
    tab = club.crew.open_tab("/field")
    tab.hide()
    club.record(2, :clean)
    wait(1s)
    tab.show()
    wait(1s)
    expect tab.value("Pilot") == club.pilot_id("Bo")
    tab.type("Wind now, m/s", "1")
    tab.click("Get the test card")
    expect tab.is_visible("Test card 3") and tab.texts(css(".facts dd"))[0] == "Bo"
  })
}

// Bo's card 2 is the last, and the phone hears of its end within 6 seconds.
fn expect_next_pilot(tab: BrowserTab, pilot_name: Str) {
  expect becomes_true(6s, () => tab.is_visible("Test card 2") and tab.is_visible("Next flight"))
  wait(1s)
  tab.type("Wind now, m/s", "1")
  if pilot_name == "" {
    expect tab.value("Pilot") == "" and tab.is_disabled("Get the test card")
    return
  }

  tab.click("Get the test card")
  expect tab.is_visible("Test card 3") and tab.texts(css(".facts dd"))[0] == pilot_name
}

test "however late a phone hears of the last card, the form has its pilot, unless they're retired" {
  set_time_limit(5m)
  play(() => {
    club = example_club(pilots: ["Ann", "Bo", "Cy"])
    club.fly_cleanly([at(6, 0.3, 20)])
    (saw_the_card, is_retired) = each((false, false), (true, false), (true, true))
    if saw_the_card { _ = club.issue(at(6, 0.5, 20), to: "Bo") }
    tab = club.engineer.open_tab("/field")
    how = Hearing.all[each(0..Hearing.all.size)]
    lose_touch(club, tab, how)
    if not saw_the_card { _ = club.issue(at(6, 0.5, 20), to: "Bo") }
    club.record(2, :clean)

    // The phone's own session may have ended.
    if is_retired {
      Club { ..club, engineer: signed_in("admin") }.set_retired("Bo", true)
    }

    catch_up(tab, how)
    expect_next_pilot(tab, if is_retired { "" } else { "Bo" })
  })
}

test "a pilot who's chosen by hand stays, however the news of another's flight comes" {
  set_time_limit(5m)
  play(() => {
    club = example_club(pilots: ["Ann", "Bo", "Cy"])
    club.fly_cleanly([at(6, 0.3, 20)])
    tab = club.engineer.open_tab("/field")
    how = each(Hearing.by_asking, :with_signal_back, :after_a_slow_back)
    lose_touch(club, tab, how)
    club.fly_cleanly([at(6, 0.5, 20)], by: "Bo")
    tab.type("Pilot", "Cy")
    catch_up(tab, how)
    expect_next_pilot(tab, "Cy")
  })
}

test "a choice by hand ends with its form, when a card takes its place or the crew leave" {
  set_time_limit(5m)
  play(() => {
    club = example_club(pilots: ["Ann", "Bo", "Cy"])
    club.fly_cleanly([at(6, 0.3, 20)])
    tab = club.crew.open_tab("/")
    tab.click("Field")
    tab.type("Pilot", "Cy")
    if Trip.all.get(each(0..=Trip.all.size)) is some(trip) {
      take_trip(tab, trip, () => club.fly_cleanly([at(6, 0.5, 20)], by: "Bo"))
    } else {
      _ = club.issue(at(6, 0.5, 20), to: "Bo")
      expect becomes_true(1s, () => tab.is_visible("How did card 2 go?"))
      club.record(2, :clean)
    }

    expect_next_pilot(tab, "Bo")
  })
}
