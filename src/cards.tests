import fake_net
import test_tabs { BrowserTab, css }
import server/scenarios { becomes_true, move_clock, wait }
import ../share/ladders { at, step }
import ./account { signed_in }
import ./club { example_club, new_club }
import ./field { Outcome }
import ./main { play }
import ./records { PartName }
import ./parts

with scenarios, test_tabs

test "the crew enter the wind, get a card, and record it" {
  play(() => {
    club = new_club()
    club.fly_cleanly([at(7, 0.5, 50)])
    tab = club.crew.open_tab("/field")
    tab.type("Wind now, m/s", "4.5")
    expect tab.is_visible("Nothing can be flown in this wind. Wait for it to drop.")
    tab.type("Wind now, m/s", "2.5")
    expect tab.texts(css(".offer strong"))
      == ["One step higher", "One step further", "One step faster", "Nothing new"]
    expect tab.texts(css(".offer .point"))[1] == "7 m/s, 0.5 m up, 100 m"
    expect tab.texts(css(".offer small"))[0] == "Builds on card 1 · wind to 3 m/s"

    tab.click(css(".offer:nth-of-type(2)"))
    tab.click("Get the test card")
    expect tab.texts(css(".figure")) == ["7 m/s", "0.5 m", "100 m"]
    expect tab.texts(css(".is-new dd")) == ["100 m", "Up from 50 m"]
    expect tab.texts(css(".facts dd"))[..3] == ["Pia", "2.5 m/s, limit 4 m/s", "Card 1"]
    expect tab.texts(css(".facts .badge")) == ["Chain", "Frame", "Rudder"]

    tab.click("Troubled")
    expect tab.is_visible("Say what went wrong.")
    tab.type("Notes", "It yawed left.")
    tab.click("Troubled")
    expect tab.texts(css(".stamp")) == ["Troubled"]
    expect tab.value("Wind now, m/s") == "" and tab.value("Pilot") == club.pilot_id("Pia")
    tab.type("Wind now, m/s", "1")
    expect tab.texts(css(".offer strong"))[0] == "Fly card 2 again"
    tab.click("Get the test card")
    expect tab.texts(css(".alert")) == ["Card 2 had trouble here. It yawed left."]
  })
}

test "a card that's on screen is withdrawn when its part is changed, and not before" {
  play(() => {
    club = new_club()
    _ = club.issue(at(7, 0.5, 50))
    tab = club.crew.open_tab("/field")
    _ = club.change("Spar")
    wait(1s)
    expect tab.texts(css(".stamp")) == ["Open"]
    _ = club.change("Chain", what: "New links.")
    expect becomes_true(1s, () => tab.texts(css(".stamp")) == ["Withdrawn"])
    expect tab.is_visible("Card 1 is withdrawn. Don't fly it. Chain changed: New links.")
    expect not tab.is_visible("Clean")
    _ = club.issue(at(6, 1, 50))
    expect becomes_true(1s, () => tab.is_visible("Test card 2"))
    expect tab.has_text(css(".alert"), "Card 1 is withdrawn.")
  })
}

// Each screen that shows the open card, with where it says so, and what it says before and after
// that's withdrawn.
const screens: List<(Text, Text, Text, Text)> = [
  ("/field", ".stamp", "Open", "Withdrawn"),
  ("/log/1", ".stamp", "Open", "Withdrawn"),
  ("/log", "tbody .badge", "Open", "Withdrawn"),
  ("/", ".outlook > :first-child p", "Card 1: 7 m/s, 0.5 m up, 50 m", "No card is open."),
]

test "every screen drops a withdrawn card, even if its live connection has stalled" {
  set_time_limit(120s)
  play(() => {
    club = new_club()
    _ = club.issue(at(7, 0.5, 50))
    (path, place, open, withdrawn) = screens[each(0..screens.size)]
    is_stalled = each(false, true)
    tab = club.crew.open_tab(path)

    // A screen that only refreshed once would have done so by now.
    wait(7s)
    expect tab.texts(css(place)) == [open]
    if is_stalled {
      expect fake_net.silence_connections(scenarios.port.number()) > 0
    }

    _ = club.change("Chain")
    limit = if is_stalled { 6s } else { 1s }
    expect becomes_true(limit, () => tab.texts(css(place)) == [withdrawn])
  })
}

test "a card's own page says why it was withdrawn, and stops offering to record it" {
  play(() => {
    club = new_club()
    club.fly_cleanly([at(7, 0.5, 50)])
    _ = club.issue(at(8, 0.5, 50))
    tab = club.crew.open_tab("/log/2")
    expect tab.is_visible("Record it at the field")
    why = match each(0..3) {
      0 => {
        _ = club.change("Chain", what: "New links.")
        "Chain changed: New links."
      }
      1 => {
        club.set_ladder(:height, [step(0.5, 5)])
        "A ladder was changed."
      }
      else => {
        club.report(1)
        "Trouble was reported on card 1."
      }
    }

    expect becomes_true(1s, () => tab.is_visible(why))
    expect tab.texts(css(".stamp")) == ["Withdrawn"]
      and not tab.is_visible("Record it at the field")
  })
}

test "a screen with no signal says so, and catches up with a withdrawal" {
  play(() => {
    club = new_club()
    _ = club.issue(at(7, 0.5, 50))
    tab = club.crew.open_tab("/field")
    tab.set_network(:offline)
    _ = club.change("Chain")
    expect becomes_true(15s, () => tab.has_text(css("body"), "couldn't be brought up to date"))
    tab.set_network(:ok)
    expect becomes_true(5s, () => tab.texts(css(".stamp")) == ["Withdrawn"])
  })
}

test "a clean result that arrives after the change is refused, and the crew are told" {
  play(() => {
    club = new_club()
    _ = club.issue(at(7, 0.5, 50))
    tab = club.crew.open_tab("/field")
    tab.set_network(:late_request(1s))
    tab.click("Clean")
    _ = club.change("Chain")
    expect becomes_true(5s, () => tab.has_text(css("body"), "Card 1 has been withdrawn"))
  })
}

test "a result doesn't go on a card that has replaced the one in someone's pocket" {
  play(() => {
    club = new_club()
    _ = club.issue(at(7, 0.5, 50))
    tab = club.crew.open_tab("/field")
    tab.hide()
    club.record(1, :clean)
    _ = club.issue(at(8, 0.5, 50))
    wait(each(0s, 1m))
    tab.show()
    wait(1s)
    tab.click("Clean")
    expect club.crew.send(Server.cards.latest()).open?.number == 2
  })
}

test "a card is recorded once, whatever the network does" {
  play(() => {
    club = new_club()
    _ = club.issue(at(7, 0.5, 50))
    tab = club.crew.open_tab("/field")
    tab.set_network(each(:lost_request(1), :lost_reply(1), :repeat(5s)))
    tab.click("Clean")
    wait(45s)
    expect tab.texts(css(".stamp")) == ["Clean"] and not tab.has_text(css("body"), "already")
  })
}

test "a card that's left open warns of its old wind reading, and can be scrubbed" {
  play(() => {
    club = new_club()
    _ = club.issue(at(6, 1, 50))
    wait(29m)
    tab = club.crew.open_tab("/field")
    expect tab.count(css(".alert")) == 0
    wait(2m)
    expect tab.has_text(css(".alert"), "Scrub it if the wind is now over 3 m/s.")
    tab.click("Scrub it, not flown")
    expect tab.texts(css(".stamp")) == ["Scrubbed"]
  })
}

test "there's no card to get before the ladders are set" {
  play(() => {
    expect signed_in("admin").open_tab("/field").has_text(css(".empty"), "set all three ladders")
  })
}

test "a repeat shows nothing as new, and no warning of trouble elsewhere" {
  play(() => {
    club = new_club()
    club.fly_cleanly([at(7, 0.5, 50)])
    club.record(club.issue(at(6, 1, 50)), :troubled)
    _ = club.issue(at(7, 0.5, 50))
    tab = club.crew.open_tab("/field")
    expect tab.is_visible("Test card 3") and tab.count(css(".is-new, .alert")) == 0
  })
}

test "a warning of trouble doesn't quote the note from when the flight seemed clean" {
  play(() => {
    club = new_club()
    club.record(club.issue(at(7, 0.5, 50)), :clean, note: "Smooth, no problems.")
    club.report(1, note: "The spar has a crack.")
    _ = club.issue(at(7, 0.5, 50))
    expect club.crew.open_tab("/field").texts(css(".alert"))
      == ["Card 1 had trouble here. The spar has a crack."]
  })
}

test "a warning quotes every report of trouble and no other note, however its card ended" {
  set_time_limit(120s)
  play(() => {
    club = new_club()
    number = club.issue(at(7, 0.5, 50))
    outcome: Outcome? = each(none, :clean, :troubled, :scrubbed)
    if outcome is some(recorded) {
      club.record(number, recorded, note: "At the field.")
    } else {
      _ = club.change("Chain")
    }

    later: List<Text> = ["A crack.", "Another."]
    for note in later { club.report(number, note: note) }
    _ = club.issue(at(7, 0.5, 50))
    first: List<Text> = if outcome == Outcome.troubled { ["At the field."] } else { [] }
    expect club.crew.send(Server.cards.latest()).cautions
      == [Caution { card: number, notes: first + later }]
  })
}

test "on a phone, Clean and Troubled are wholly above the bottom bar, however long the card" {
  set_time_limit(120s)
  play(() => {
    var club = example_club(pilots: ["Wilhelmina ".repeat(5)])
    spares = List.filled_by(
      each(0, 30),
      i => club.engineer.send(Server.parts.add(PartName("Spare part {i}"))),
    )
    club.edit_ladder(:speed, steps => steps[0].parts.extend(spares))
    _ = club.issue(at(6, 0.5, 20))
    if each(false, true) {
      relief = "Maximilian ".repeat(5)
      club.add_pilot(relief)
      _ = club.hand_over(1, to: relief)
    }

    tab = club.engineer.open_tab("/field")
    tab.resize(390, 800)
    bar = tab.bounding_box(css("nav"))
    for label in ["Clean", "Troubled"] {
      button = tab.bounding_box(label)
      expect button.y > 0 and button.y + button.height <= bar.y
    }

    expect not tab.overflows_horizontally(css("html"))
  })
}
