// A card that's withdrawn is taken off every screen that shows it.
import fake_net
import test_tabs { css }
import server/scenarios { becomes_true, wait }
import ../../share/ladders { at, step }
import ../club { new_club }
import ../main { play }

with scenarios, test_tabs

test "a card that's on screen is withdrawn when its part is changed, and not before" {
  play(() => {
    club = new_club()
    _ = club.issue(at(7, 0.5, 50))
    tab = club.crew.open_tab("/field")
    _ = club.change("Spar")
    wait(1s)
    expect tab.texts(css(".stamp")) == ["Open"]
    _ = club.change("Chain", what: "New links.")
    expect becomes_true(1s, () => tab.texts(css(".stamp")) == ["Withdrawn"])
    expect tab.is_visible("Card 1 is withdrawn. Don't fly it. Chain changed: New links.")
    expect not tab.is_visible("Clean")
    _ = club.issue(at(6, 1, 50))
    expect becomes_true(1s, () => tab.is_visible("Test card 2"))
    expect tab.has_text(css(".alert"), "Card 1 is withdrawn.")
  })
}

// Each screen that shows the open card, with where it says so, and what it says before and after
// that's withdrawn.
const screens: List<(Text, Text, Text, Text)> = [
  ("/field", ".stamp", "Open", "Withdrawn"),
  ("/log/1", ".stamp", "Open", "Withdrawn"),
  ("/log", "tbody .badge", "Open", "Withdrawn"),
  ("/", ".outlook > :first-child p", "Card 1: 7 m/s, 0.5 m up, 50 m", "No card is open."),
]

test "every screen drops a withdrawn card, even if its live connection has stalled" {
  set_time_limit(120s)
  play(() => {
    club = new_club()
    _ = club.issue(at(7, 0.5, 50))
    (path, place, open, withdrawn) = screens[each(0..screens.size)]
    is_stalled = each(false, true)
    tab = club.crew.open_tab(path)

    // A screen that only refreshed once would have done so by now.
    wait(7s)
    expect tab.texts(css(place)) == [open]
    if is_stalled {
      expect fake_net.silence_connections(scenarios.port.number()) > 0
    }

    _ = club.change("Chain")
    limit = if is_stalled { 6s } else { 1s }
    expect becomes_true(limit, () => tab.texts(css(place)) == [withdrawn])
  })
}

test "a card's own page says why it was withdrawn, and stops offering to record it" {
  play(() => {
    club = new_club()
    club.fly_cleanly([at(7, 0.5, 50)])
    _ = club.issue(at(8, 0.5, 50))
    tab = club.crew.open_tab("/log/2")
    expect tab.is_visible("Record it at the field")
    why = match each(0..3) {
      0 => {
        _ = club.change("Chain", what: "New links.")
        "Chain changed: New links."
      }
      1 => {
        club.set_ladder(:height, [step(0.5, 5)])
        "A ladder was changed."
      }
      else => {
        club.report(1)
        "Trouble was reported on card 1."
      }
    }

    expect becomes_true(1s, () => tab.is_visible(why))
    expect tab.texts(css(".stamp")) == ["Withdrawn"]
      and not tab.is_visible("Record it at the field")
  })
}

test "a screen with no signal says so, and catches up with a withdrawal" {
  play(() => {
    club = new_club()
    _ = club.issue(at(7, 0.5, 50))
    tab = club.crew.open_tab("/field")
    tab.set_network(:offline)
    _ = club.change("Chain")
    expect becomes_true(15s, () => tab.has_text(css("body"), "couldn't be brought up to date"))
    tab.set_network(:ok)
    expect becomes_true(5s, () => tab.texts(css(".stamp")) == ["Withdrawn"])
  })
}

test "a clean result that arrives after the change is refused, and the crew are told" {
  play(() => {
    club = new_club()
    _ = club.issue(at(7, 0.5, 50))
    tab = club.crew.open_tab("/field")
    tab.set_network(:late_request(1s))
    tab.click("Clean")
    _ = club.change("Chain")
    expect becomes_true(5s, () => tab.has_text(css("body"), "Card 1 has been withdrawn"))
  })
}
