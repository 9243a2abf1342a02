// Choosing the next flight, from the offers or by hand. planner.tests has which flights are
// offered.
import test_tabs { BrowserTab, css }
import server/scenarios { becomes_true }
import ../../share/ladders { at }
import ../club { example_club, new_club }
import ../main { play }

with scenarios, test_tabs

test "an offer of one step higher gives a card whose new figure is the height" {
  play(() => {
    club = new_club()
    club.fly_cleanly([at(6, 1, 50), at(6, 0.5, 100), at(6, 1, 50)])
    tab = club.crew.open_tab("/field")
    tab.type("Wind now, m/s", "1")
    expect tab.texts(css(".offer strong"))[2] == "One step higher"
    tab.click(css(".offer:nth-of-type(3)"))
    tab.click("Get the test card")
    expect tab.texts(css(".is-new dt")) == ["Height"]
  })
}

test "the offers follow the chosen pilot" {
  play(() => {
    club = example_club(pilots: ["Ann", "Bo"])
    club.fly_cleanly([at(6.5, 0.3, 20), at(6.5, 0.5, 20), at(6.5, 0.5, 50)])
    tab = club.crew.open_tab("/field")
    tab.type("Wind now, m/s", "0")
    anns = [at(6.5, 0.5, 100), at(7, 0.5, 50), at(6.5, 1, 50), at(6.5, 0.5, 50)]
    expect tab.texts(css(".offer .point")) == anns.map(point => point.text())
    expect tab.count(css(".for-pilot")) == 0

    tab.type("Pilot", "Bo")
    bos = [at(6.5, 0.3, 20), at(6, 0.5, 20), at(6, 0.3, 50), at(6, 0.3, 20)]
    expect tab.texts(css(".offer .point")) == bos.map(point => point.text())
    expect tab.texts(css(".offer strong"))
      == ["One step faster", "One step higher", "One step further", "Nothing new"]
    expect tab.texts(css(".for-pilot")) == [
      "The speed is new for the pilot",
      "The height is new for the pilot",
      "The distance is new for the pilot",
    ]

    tab.click("Get the test card")
    expect tab.texts(css(".is-new > *")) == ["Speed", "6.5 m/s", "New for the pilot"]
    expect tab.texts(css(".facts dd"))[0] == "Bo"
  })
}

fn pick(tab: BrowserTab, speed: Str, height: Str, distance: Str) {
  tab.type("Speed", "{speed} m/s")
  tab.type("Height", "{height} m")
  tab.type("Distance", "{distance} m")
}

test "the crew can pick a flight by hand, and are told first if it can't be flown" {
  play(() => {
    club = example_club(pilots: ["Ann", "Bo"])
    for _ in 0..13 { club.fly_cleanly([club.offered()[0]]) }
    expect club.offered() == [at(8, 3, 800)]

    tab = club.crew.open_tab("/field")
    tab.type("Wind now, m/s", "0")
    tab.type("Pilot", "Bo")
    tab.click("Pick a flight by hand")
    pick(tab, "6", "1", "20")
    expect tab.texts(css(".alert")) == ["That's more than one step beyond Bo's experience."]
    expect tab.is_disabled("Get the test card") and tab.count(css(".offer")) == 0
    pick(tab, "6", "0.5", "20")
    expect tab.texts(css(".for-pilot")) == ["The height is new for the pilot"]

    tab.type("Pilot", "Ann")
    tab.type("Wind now, m/s", "1.6")
    pick(tab, "6", "3", "20")
    expect tab.texts(css(".alert")) == ["That flight may have 1.5 m/s of wind at most."]
    expect tab.is_disabled("Get the test card")

    pick(tab, "6", "0.3", "50")
    expect tab.texts(css(".offer strong")) == ["Nothing new"] and tab.count(css(".alert")) == 0
    tab.click("Get the test card")
    expect tab.is_visible("Test card 14") and tab.count(css(".is-new")) == 0
    expect tab.texts(css(".figure")) == ["6 m/s", "0.3 m", "50 m"]
  })
}

test "a pick follows an edit or trouble that comes while it's on screen" {
  play(() => {
    club = example_club()
    club.fly_cleanly([at(6, 0.5, 20)])
    tab = club.crew.open_tab("/field")
    tab.type("Wind now, m/s", "0")
    tab.click("Pick a flight by hand")
    pick(tab, "6", "1", "20")
    expect tab.texts(css(".offer strong")) == ["One step higher"]

    club.report(1)
    expect becomes_true(1s, () => tab.has_text(css(".verdict"), "trouble on card 1"))
    club.edit_ladder(:height, steps => { steps[2].amount = 1.2 })
    expect becomes_true(1s, () => tab.texts(css(".offer .point")) == ["6 m/s, 0.3 m up, 20 m"])
  })
}
