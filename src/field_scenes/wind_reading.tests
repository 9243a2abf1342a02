// The wind that's typed in the form lasts ten minutes, and only until the crew leave the screen.
import test_tabs { BrowserTab, css }
import server/scenarios { move_clock, wait }
import ../../share/ladders { at }
import ../cards
import ../club { Club, example_club, new_club }
import ../main { play }
import ./phones { take_trip, Trip }

with scenarios, test_tabs

const stale_wind = "That reading is too old. Read the wind again."

test "the crew are told what's wrong with a wind that can't be read" {
  play(() => {
    tab = new_club().crew.open_tab("/field")
    tab.type("Pilot", "Pia")
    tab.type("Wind now, m/s", each("2.55", "2,5", "45", "calm"))
    tab.click("Get the test card")
    expect tab.attribute("Wind now, m/s", "aria-invalid") == "true"
    expect tab.has_text(css("form"), "from 0 to 40 with one decimal place at most")
    tab.type("Wind now, m/s", "2.5")
    tab.click("Get the test card")
    expect tab.is_visible("Test card 1")
  })
}

test "a wind that was typed ten minutes ago is blanked with its offers, and the pilot stays" {
  play(() => {
    club = example_club()
    tab = club.crew.open_tab("/field")
    tab.type("Pilot", "Pia")
    tab.type("Wind now, m/s", "1")
    wait(9m)
    expect tab.value("Wind now, m/s") == "1" and tab.count(css(".offer")) == 4
    expect not tab.is_visible(stale_wind)
    wait(1m)
    expect tab.value("Wind now, m/s") == "" and tab.count(css(".offer")) == 0
    expect tab.is_visible(stale_wind) and tab.value("Pilot") == club.pilot_id("Pia")

    tab.type("Wind now, m/s", "1")
    expect not tab.is_visible(stale_wind)
    tab.click("Get the test card")
    expect tab.texts(css(".facts dd"))[..2] == ["Pia", "1 m/s, limit 3 m/s"]
  })
}

type Pause = watching | hidden | asleep | offline | clock_set_back

// A sleeping phone's clock moves on, but its timers don't.
fn pause(tab: BrowserTab, how: Pause, time: Duration) {
  if how is :hidden | :asleep { tab.hide() }
  if how is :offline { tab.set_network(:offline) }
  if how is :clock_set_back { move_clock(-1h) }
  if how is :asleep { move_clock(time) } else { wait(time) }
  tab.show()
}

test "however the time passes, a reading lasts ten minutes from when it was last typed" {
  set_time_limit(5m)
  play(() => {
    club = new_club(pilots: ["Pia", "Noor"])
    tab = club.crew.open_tab("/field")
    tab.type("Pilot", "Pia")
    tab.type("Wind now, m/s", "1")
    wait(1m)
    tab.type("Wind now, m/s", "1")
    (how, age) = (Pause.all[each(0..Pause.all.size)], each(595s, 10m))
    pause(tab, how, age - 1m)

    // Another pilot's offers can't be fetched with no signal.
    tab.type("Pilot", if how is :offline { "Pia" } else { "Noor" })
    pause(tab, how, 1m)

    is_fresh = age < 10m
    expect (tab.value("Wind now, m/s") == "1") == is_fresh
    expect (tab.count(css(".offer")) > 0) == is_fresh and tab.is_visible(stale_wind) != is_fresh
    tab.set_network(:ok)
    tab.click("Get the test card")
    expect (club.crew.send(Server.cards.latest()).open is not none) == is_fresh
  })
}

test "a press just as the phone wakes doesn't use an old reading" {
  play(() => {
    club = new_club()
    tab = club.crew.open_tab("/field")
    tab.type("Pilot", "Pia")
    tab.type("Wind now, m/s", "1")
    move_clock(2h)
    tab.click("Get the test card")
    expect club.crew.send(Server.cards.latest()).open is none
    expect tab.is_visible(stale_wind) and tab.value("Pilot") == club.pilot_id("Pia")
  })
}

test "a flight that's picked by hand needs a fresh wind too" {
  play(() => {
    club = example_club()
    tab = club.crew.open_tab("/field")
    tab.type("Pilot", "Pia")
    tab.type("Wind now, m/s", "0")
    tab.click("Pick a flight by hand")
    expect tab.texts(css(".offer .point")) == ["6 m/s, 0.3 m up, 20 m"]

    move_clock(10m)
    tab.click("Get the test card")
    expect tab.is_visible(stale_wind) and tab.count(css(".offer")) == 0
    expect club.crew.send(Server.cards.latest()).open is none
  })
}

test "a reading that doesn't fit is blanked too" {
  play(() => {
    tab = new_club().crew.open_tab("/field")
    tab.type("Wind now, m/s", "2.55")
    wait(10m)
    expect tab.value("Wind now, m/s") == "" and tab.is_visible(stale_wind)
  })
}

test "a request that's waiting for a signal gets no card once its wind is ten minutes old" {
  set_time_limit(120s)
  play(() => {
    club = example_club(pilots: ["Ann", "Bo", "Cy"])
    tab = club.crew.open_tab("/field")
    tab.type("Pilot", "Ann")
    tab.type("Wind now, m/s", "1")
    (age, outage, gets_card) =
      each((590s, 2s, true), (590s, 15s, false), (0s, 15s, true), (0s, 11m, false))

    move_clock(age)
    tab.set_network(:offline)
    tab.click("Get the test card")

    // A sleeping phone's clock moves on, but its timers don't.
    if each(false, true) { move_clock(outage) } else { wait(outage) }
    tab.set_network(:ok)
    wait(1m)
    expect club.statuses().is_empty() != gets_card
  })
}

fn expect_no_wind(club: Club, tab: BrowserTab) {
  before = club.statuses()
  expect tab.value("Wind now, m/s") == "" and tab.count(css(".offer")) == 0
  tab.click("Get the test card")
  expect club.statuses() == before
}

test "the wind is blank after a visit to the chart, or to a card's page and Back" {
  set_time_limit(120s)
  play(() => {
    club = example_club(pilots: ["Ann", "Bo", "Cy"])
    club.fly_cleanly([at(6, 0.3, 20)])
    tab = club.crew.open_tab("/field")
    tab.type("Wind now, m/s", "1")
    tab.click("Chart")
    wait(11m)
    tab.click("Field")
    expect_no_wind(club, tab)

    tab.type("Wind now, m/s", "1")
    tab.click("Read its notes, or report trouble.")
    wait(5s)
    tab.back()
    expect_no_wind(club, tab)

    tab.type("Wind now, m/s", "1")
    tab.click("Get the test card")
    expect tab.is_visible("Test card 2")
  })
}

test "however the crew leave and return, the wind is blank, and nothing offers it back" {
  set_time_limit(5m)
  play(() => {
    club = example_club(pilots: ["Ann", "Bo", "Cy"])
    club.fly_cleanly([at(6, 0.3, 20)])
    tab = club.crew.open_tab("/")
    tab.click("Field")
    tab.type("Wind now, m/s", "1")
    is_news = each(false, true)
    take_trip(tab, Trip.all[each(0..Trip.all.size)], () => {
      if is_news { club.fly_cleanly([at(6, 0.3, 20)], by: "Bo") }
    })

    expect not tab.has_text(css("body"), "had typed")
    expect_no_wind(club, tab)
  })
}

test "pressing Field at the field isn't a visit, and doesn't make the wind any fresher" {
  play(() => {
    club = example_club(pilots: ["Ann", "Bo", "Cy"])
    club.record(club.issue(at(6, 0.3, 20), wind: 0), :clean)
    tab = club.crew.open_tab("/field")
    tab.type("Wind now, m/s", "1")
    tab.type("Pilot", "Cy")
    wait(6m)
    tab.click("Field")
    expect tab.value("Wind now, m/s") == "1" and tab.count(css(".offer")) == 4
    expect tab.value("Pilot") == club.pilot_id("Cy")
    wait(4m + 1s)
    expect tab.value("Wind now, m/s") == "" and tab.count(css(".offer")) == 0
    expect tab.is_visible(stale_wind) and tab.value("Pilot") == club.pilot_id("Cy")
  })
}
