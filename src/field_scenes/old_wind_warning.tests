// The open card has a warning once its wind reading is 30 minutes old.
import test_tabs { css }
import server/scenarios { becomes_true, wait }
import ../../share/ladders { at }
import ../club { example_club, new_club }
import ../main { play }
import ./hand_over { hand_to }

with scenarios, test_tabs

test "a card that's left open warns of its old wind reading, and can be scrubbed" {
  play(() => {
    club = new_club()
    _ = club.issue(at(6, 1, 50))
    wait(29m)
    tab = club.crew.open_tab("/field")
    expect tab.count(css(".alert")) == 0
    wait(2m)
    expect tab.has_text(css(".alert"), "Scrub it if the wind is now over 3 m/s.")
    tab.click("Scrub it, not flown")
    expect tab.texts(css(".stamp")) == ["Scrubbed"]
  })
}

test "the wind reading is old 30 minutes after the first card, however often it's handed over" {
  set_time_limit(120s)
  play(() => {
    club = example_club(pilots: ["Ann", "Bo", "Cy"])
    _ = club.issue(at(6, 0.3, 20), wind: 0)
    wait(20m)
    _ = club.hand_over(1, to: "Bo")
    wait(5m)
    _ = club.hand_over(2, to: "Cy")
    wait(4m)
    tab = club.crew.open_tab("/field")
    expect tab.is_visible("Test card 3") and tab.count(css(".alert")) == 0
    wait(2m)
    for screen in [tab, club.engineer.open_tab("/field")] {
      expect screen.has_text(css(".alert"), "This card's wind reading is old.")
    }

    hand_to(tab, "Ann")
    expect tab.is_visible("Test card 4") and tab.has_text(css(".alert"), "reading is old")
    club.record(4, :scrubbed)
    _ = club.issue(at(6, 0.3, 20))
    expect becomes_true(1s, () => tab.is_visible("Test card 5")) and tab.count(css(".alert")) == 0
  })
}
