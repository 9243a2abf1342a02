import calls { Seen }
import tasks
import test_tabs { css }
import server/scenarios
import ../share/ladders { at, step }
import ./club { example_club, new_club }
import ./field
import ./main { play }
import ./parts

with scenarios

test "a change withdraws the results and the card that depended on the part, and no others" {
  play(() => {
    club = new_club()
    club.fly_cleanly([at(7, 0.5, 50), at(7, 1, 50), at(7, 2, 50), at(6, 0.5, 100)])
    _ = club.issue(at(7, 0.5, 100))
    expect club.change("Saddle") == Withdrawal {}
    expect club.change("Spar") == Withdrawal { results: [2, 3] }
    expect club.change("Chain") == Withdrawal { results: [1], open_card: 5 }
    expect club.change("Chain") == Withdrawal {}
    expect club.record(5, :clean) fails e and e.message.contains("withdrawn")
    expect club.issue(at(8, 0.5, 50)) fails e and e.message.contains("more than one step")
    club.fly_cleanly([at(6, 0.5, 200), at(7, 0.5, 200), at(8, 0.5, 200)])
    expect club.change("Sail") fails e and e.message == "That part has been removed."
  })
}

test "a card goes with the flight that it builds on, but a result stands by itself" {
  play(() => {
    club = new_club()
    club.fly_cleanly([at(6, 1, 50), at(6, 1, 100), at(6, 0.5, 200), at(7, 1, 50)])
    _ = club.issue(at(8, 0.5, 50))
    expect club.change("Spar") == Withdrawal { results: [1, 2, 4], open_card: 5 }
  })
}

test "a part that's named later applies to earlier flights, and stays with them" {
  play(() => {
    club = new_club()
    club.fly_cleanly([at(7, 0.5, 50), at(6, 1, 50)])
    _ = club.change("Saddle")
    club.fly_cleanly([at(7, 1, 50)])
    club.set_ladder(:speed, [step(6, 4), step(7, 4, ["Saddle"])])
    club.set_ladder(:speed, [step(6, 4), step(7, 4)])
    expect club.crew.send(Server.changes.list())[0].withdrew.results == [1]
    expect club.change("Saddle").results == [3]
  })
}

test "a starting level's part applies to flights from below that level" {
  play(() => {
    club = example_club()
    club.fly_cleanly([at(6, 0.5, 20), at(6, 1, 20)])
    saddle = club.engineer.send(Server.parts.add("Saddle"))
    is_changed_first = each(false, true)
    if is_changed_first { _ = club.change("Saddle") }
    club.edit_ladder(:speed, steps => {
      steps[0].amount = 6.2
      steps[0].parts.push(saddle)
    })

    if not is_changed_first { _ = club.change("Saddle") }
    expect club.crew.send(Server.changes.list())[0].withdrew.results == [1, 2]
    expect club.issue(at(6.2, 1, 20)) fails e and e.message.contains("more than one step")
    expect club.issue(at(6.2, 0.5, 20)) == 3
  })
}

test "withdrawing the flight that cleared some trouble doesn't bring the trouble back" {
  play(() => {
    club = new_club()
    club.record(club.issue(at(7, 0.5, 50)), :scrubbed)
    club.set_ladder(:speed, [step(6, 4), step(7.5, 4, ["Saddle"])])
    club.report(1)
    club.fly_cleanly([at(7.5, 0.5, 50), at(6, 0.5, 100)])
    club.set_ladder(:speed, [step(6, 4), step(7, 4)])
    _ = club.issue(at(7, 0.5, 100))
    expect club.change("Saddle") == Withdrawal { results: [2] }
  })
}

test "a flight never counts if its part is changed just as it's recorded" {
  play(() => {
    club = new_club()
    recording = Server.field.record(Seen.of(club.issue(at(7, 0.5, 50))), :clean, "", :field)
    changing = Server.changes.add(club.part_id("Chain"), "New links.")
    first = each(0, 1)
    simulate(only: [], () => {
      _ = tasks.map_index(2, i => if i == first {
        club.crew.post_call(recording)
      } else {
        club.engineer.post_call(changing)
      })

      expect club.issue(at(8, 0.5, 50)) fails e and e.message.contains("more than one step")
    })
  })
}

test "the engineer sees what a change will withdraw, and the crew see what it did" with test_tabs {
  play(() => {
    club = new_club()
    club.fly_cleanly([at(7, 0.5, 50), at(7, 1, 50)])
    club.record(club.issue(at(7, 2, 50)), :troubled)
    club.record(club.issue(at(8, 1, 50)), :scrubbed)
    _ = club.issue(at(7, 1, 100))
    tab = club.engineer.open_tab("/parts")
    expect tab.texts(css(".part-name"))[..4] == ["Chain", "Elevator", "Frame", "Propeller"]
    expect tab.texts(css(".at-stake"))[..4] == [
      "At stake: 3 results + open card",
      "At stake: 1 result",
      "At stake: 3 results + open card",
      "At stake: 0 results",
    ]
    expect tab.texts(css(".part p"))[4..]
      == ["Distance from 100 m", "No step names it", "Height from 1 m"]

    withdrawn = "open card 5, and the results of cards 2 and 3"
    tab.click("Log a change to Spar")
    expect tab.is_visible("This withdraws {withdrawn}. It can't be undone.")
    tab.type("What was done", "Spliced a crack.")
    tab.click("Log the change")
    expect tab.is_visible("Change logged. It withdrew {withdrawn}.")

    crew = club.crew.open_tab("/parts")
    expect crew.texts(css("tbody tr > *"))[..4]
      == ["Spar", "Spliced a crack.", withdrawn, "Chief engineer"]
    expect crew.texts(css(".at-stake"))[0] == "At stake: 1 result"
    expect not crew.is_visible("Log a change to Spar")
    expect club.crew.send(Server.changes.add(club.part_id("Spar"), "Taped.")) fails e
      and e.kind is :forbidden
  })
}

test "a change's text has up to 500 characters" with test_tabs {
  play(() => {
    club = example_club()
    tab = club.engineer.open_tab("/parts")
    tab.click("Log a change to Rudder")
    tab.type("What was done", "é".repeat(501))
    tab.click("Log the change")
    expect tab.is_visible("Say what was done, in up to 500 characters.")
    tab.type("What was done", "é".repeat(500))
    tab.click("Log the change")
    expect club.crew.send(Server.changes.list()).map(change => change.what) == ["é".repeat(500)]
  })
}
