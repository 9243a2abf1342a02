import test_tabs { css }
import server/scenarios { wait }
import ../share/ladders { at }
import ./changes
import ./club { new_club }
import ./main { play }

with scenarios, test_tabs

test "the log shows where each card stands, newest first" {
  play(() => {
    club = new_club()
    expect club.crew.open_tab("/log").has_text(css(".empty"), "No cards yet")
    club.record(club.issue(at(7, 0.5, 50)), :troubled)
    club.fly_cleanly([at(7, 0.5, 50), at(7, 1, 50)])
    club.record(club.issue(at(7, 2, 50)), :troubled)
    club.record(club.issue(at(8, 0.5, 50)), :troubled)
    club.record(club.issue(at(7, 1, 100)), :scrubbed)
    _ = club.issue(at(7, 1, 100))
    _ = club.change("Spar")
    _ = club.issue(at(7, 0.5, 100), wind: 2.5)

    tab = club.crew.open_tab("/log")
    expect tab.texts(css("tbody .badge")) == [
      "Open", "Withdrawn", "Scrubbed", "Troubled", "Trouble withdrawn", "Proof withdrawn", "Clean",
      "Trouble cleared",
    ]
    expect tab.texts(css("tbody tr > *"))[..7]
      == ["Card 8", "Open", "7 m/s", "0.5 m", "100 m", "2.5 m/s", "Pia"]
    tab.click("Card 3")
    expect tab.is_visible("Spar changed: Replaced.")
    expect tab.texts(css(".event p")).last() == "Result withdrawn"
    tab.visit("/log/9")
    expect tab.is_visible("There's no card 9.")
  })
}

test "a crack that's found the next day goes on the card, and its story keeps both reports" {
  play(() => {
    club = new_club()
    club.record(club.issue(at(7, 0.5, 50)), :clean, note: "Smooth.")
    wait(24h)
    tab = club.engineer.open_tab("/log/1")
    tab.type("What went wrong", "Found a crack.")
    tab.click("Report trouble")
    tab.click("Report it")
    expect tab.texts(css(".stamp")) == ["Troubled"]
    expect tab.texts(css(".event p"))
      == ["Issued", "Recorded as clean", "Smooth.", "Trouble reported", "Found a crack."]
    bylines = tab.texts(css(".event small"))
    expect bylines[1].starts_with("kim · Mar 1")
      and bylines[3].starts_with("Chief engineer · Mar 2")
  })
}

test "a report after a change leaves that change in the card's story, and in the log of changes" {
  play(() => {
    club = new_club()
    club.record(club.issue(at(7, 0.5, 50)), :clean, note: "")
    for found in ["A crack.", "Another."] {
      wait(1m)
      _ = club.change("Chain")
      wait(1m)
      club.report(1, note: found)
    }

    tab = club.crew.open_tab("/log/1")
    expect tab.texts(css(".stamp")) == ["Troubled"]
    expect tab.texts(css(".event p")) == [
      "Issued", "Recorded as clean", "Result withdrawn", "Trouble reported", "A crack.",
      "Result withdrawn", "Trouble reported", "Another.",
    ]
    expect club.crew.send(Server.changes.list()).map(it => it.withdrew.results) == [[1], [1]]
  })
}

test "a note has up to 1,000 characters, and a longer one leaves its card open" {
  play(() => {
    club = new_club()
    _ = club.issue(at(7, 0.5, 50))
    tab = club.crew.open_tab("/field")
    tab.type("Notes", "é".repeat(1_001))
    tab.click("Clean")
    expect tab.is_visible("Keep this to 1,000 characters.") and club.statuses() == [:open]
    tab.type("Notes", "é".repeat(1_000))
    tab.click("Clean")
    tab.visit("/log/1")
    expect tab.texts(css(".event p")) == ["Issued", "Recorded as clean", "é".repeat(1_000)]
  })
}
