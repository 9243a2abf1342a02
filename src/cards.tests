// What a card says about its flight, and which trouble it warns of.
import test_tabs { css }
import server/scenarios
import ../share/ladders { at }
import ./club { example_club, new_club }
import ./field { Outcome }
import ./main { play }

with scenarios, test_tabs

test "a repeat shows nothing as new, and no warning of trouble elsewhere" {
  play(() => {
    club = new_club()
    club.fly_cleanly([at(7, 0.5, 50)])
    club.record(club.issue(at(6, 1, 50)), :troubled)
    _ = club.issue(at(7, 0.5, 50))
    tab = club.crew.open_tab("/field")
    expect tab.is_visible("Test card 3") and tab.count(css(".is-new, .alert")) == 0
  })
}

test "a warning of trouble doesn't quote the note from when the flight seemed clean" {
  play(() => {
    club = new_club()
    club.record(club.issue(at(7, 0.5, 50)), :clean, note: "Smooth, no problems.")
    club.report(1, note: "The spar has a crack.")
    _ = club.issue(at(7, 0.5, 50))
    expect club.crew.open_tab("/field").texts(css(".alert"))
      == ["Card 1 had trouble here. The spar has a crack."]
  })
}

test "a warning quotes every report of trouble and no other note, however its card ended" {
  set_time_limit(120s)
  play(() => {
    club = new_club()
    number = club.issue(at(7, 0.5, 50))
    outcome: Outcome? = each(none, :clean, :troubled, :scrubbed)
    if outcome is some(recorded) {
      club.record(number, recorded, note: "At the field.")
    } else {
      _ = club.change("Chain")
    }

    later: List<Text> = ["A crack.", "Another."]
    for note in later { club.report(number, note: note) }
    _ = club.issue(at(7, 0.5, 50))
    first: List<Text> = if outcome == Outcome.troubled { ["At the field."] } else { [] }
    expect club.crew.send(Server.cards.latest()).cautions
      == [Caution { card: number, notes: first + later }]
  })
}

test "trouble on the flight that cleared another brings that back, and a retry warns of both" {
  play(() => {
    (club, hop) = (example_club(pilots: ["Ann", "Bo", "Cy"]), at(6, 0.5, 20))
    club.record(club.issue(hop, wind: 0), :troubled, note: "Tail flutter.")
    club.record(club.issue(hop, wind: 0, to: "Bo"), :clean, note: "Smooth.")
    tab = club.crew.open_tab("/log/1")
    expect tab.is_visible("A later clean flight has gone at least as far.")
    tab.visit("/log/2")
    expect tab.is_visible("This flight counts.")

    tab.type("What went wrong", "A crack.")
    tab.click("Report trouble")
    tab.click("Report it")
    expect club.statuses() == [:troubled, :troubled]
    _ = club.issue(hop, wind: 0)
    tab.visit("/field")
    expect tab.texts(css(".alert"))
      == ["Card 1 had trouble here. Tail flutter.", "Card 2 had trouble here. A crack."]
    tab.click("Clean")
    expect club.statuses() == [:cleared, :cleared, :clean]
  })
}
