import test_tabs { css }
import server/scenarios { becomes_true, wait }
import ../share/ladders { at, Axis }
import ./cards
import ./changes
import ./club { Club, example_club }
import ./main { play }
import ./pilots

with scenarios

const beyond_bo = "That's more than one step beyond Bo's experience."
const beyond_aircraft = "That's more than one step beyond any flight that still counts."

fn could_issue(club: Club, point: Point, to: Str) {
  club.record(club.issue(point, to: to), :scrubbed)
}

fn on_roster(club: Club, name: Str) -> pilots.Flown {
  listed =
    club.crew.send(Server.pilots.list()).first_where(it => it.pilot.id == club.pilot_id(name))
  listed else panic("nobody is deleted")
}

test "a card goes at most one step beyond a single flight of its pilot's" {
  play(() => {
    club = example_club(pilots: ["Ann", "Bo"])
    club.fly_cleanly([at(6.5, 0.3, 20), at(6.5, 0.5, 20), at(6.5, 0.5, 50)])
    expect club.issue(at(6.5, 0.5, 20), to: "Bo") fails e and e.message == beyond_bo
    club.fly_cleanly([at(6.5, 0.3, 20), at(6, 0.5, 20)], by: "Bo")
    could_issue(club, at(6.5, 0.5, 20), to: "Bo")
    expect club.issue(at(6.5, 0.5, 50), to: "Bo") fails e and e.message == beyond_bo
  })
}

test "a withdrawn flight is still experience, but gets no card past the aircraft's rules" {
  play(() => {
    club = example_club(pilots: ["Ann", "Bo"])
    club.fly_cleanly([at(6, 0.5, 20), at(6, 1, 20), at(6, 2, 20)])
    expect club.change("Elevator").results == [1, 2, 3]
    expect on_roster(club, "Ann").flights == 3 and on_roster(club, "Ann").best?.height == 2
    for name in ["Ann", "Bo"] {
      expect club.issue(at(6, 1, 20), to: name) fails e and e.message == beyond_aircraft
    }

    club.fly_cleanly([at(6, 0.5, 20), at(6, 1, 20)], by: "Bo")
    could_issue(club, at(6, 2, 20), to: "Ann")
    expect club.issue(at(6, 3, 20)) fails e and e.message == beyond_aircraft
  })
}

test "the flight that gives a pilot their experience adds no parts to the card" {
  play(() => {
    club = example_club(pilots: ["Ann", "Bo"])
    club.fly_cleanly([at(6, 0.3, 50), at(6, 0.3, 100), at(6, 0.5, 100), at(6, 1, 100)])
    club.fly_cleanly([at(6, 0.5, 20), at(6, 1, 20)], by: "Bo")
    expect club.issue(at(6, 2, 20)) == 7
    card = club.crew.send(Server.cards.latest()).open else panic("it was just issued")
    expect card.builds_on == 6 and not card.parts.has("Rudder")
    expect club.change("Rudder") == changes.Withdrawal { results: [2, 3, 4] }
    expect club.statuses()[6] is :open
  })
}

test "a report takes a flight out of its pilot's experience for good" with test_tabs {
  play(() => {
    club = example_club(pilots: ["Ann", "Bo"])
    club.fly_cleanly([at(6.5, 0.3, 20), at(6.5, 0.5, 20), at(6, 1, 20)])
    club.fly_cleanly([at(6.5, 0.3, 20), at(6.5, 0.5, 20)], by: "Bo")
    expect club.issue(at(6, 1, 20), to: "Bo") == 6
    expect club.crew.send(Server.cards.latest()).open?.builds_on == 3

    tab = club.crew.open_tab("/field")
    club.report(5)
    expect becomes_true(1s, () => tab.texts(css(".stamp")) == ["Withdrawn"])
    expect tab.is_visible(
      "Card 6 is withdrawn. Don't fly it. "
        + "Trouble was reported on card 5, which leaves this beyond its pilot's experience."
    )
    expect on_roster(club, "Bo").flights == 1

    expect club.issue(at(6.5, 1, 20)) fails e and e.message.contains("trouble on card 5")
    could_issue(club, at(6, 2, 20), to: "Ann")
    club.fly_cleanly([at(6.5, 0.5, 20)])
    expect club.statuses()[4] is :cleared
    expect club.issue(at(6, 1, 20), to: "Bo") fails e and e.message == beyond_bo
  })
}

test "a report leaves the open card alone if its pilot has another flight that's near enough" {
  play(() => {
    club = example_club(pilots: ["Ann", "Bo"])
    club.fly_cleanly([at(6.5, 0.3, 20), at(6.5, 0.5, 20), at(6, 1, 20)])
    club.fly_cleanly([at(6, 0.5, 20), at(6.5, 0.5, 20)], by: "Bo")
    _ = club.issue(at(6, 1, 20), to: "Bo")
    club.report(5)
    expect club.statuses()[5] is :open
  })
}

test "the roster gives each pilot's clean flights, the last one's date, and their bests"
    with test_tabs {
  play(() => {
    club = example_club(pilots: ["Ann", "Bo"])
    club.fly_cleanly([at(6.5, 0.3, 20), at(6, 0.5, 20)])
    wait(24h)
    club.fly_cleanly([at(6, 0.3, 50)])
    wait(24h)
    club.record(club.issue(at(6, 1, 20)), :troubled)
    could_issue(club, at(7, 0.3, 20), to: "Ann")
    _ = club.issue(at(6, 0.3, 50), to: "Bo")
    expect club.crew.open_tab("/pilots").texts(css("tbody tr > *")) == [
      "Ann", "3", "Mar 2, 2027", "6.5 m/s", "0.5 m", "50 m",
      "Bo", "0", "—", "—", "—", "—",
    ]
  })
}

test "a card says which ladder is new, if that's new only for its pilot" with test_tabs {
  play(() => {
    club = example_club(pilots: ["Ann", "Bo"])
    club.fly_cleanly([at(6.5, 0.3, 20), at(6.5, 0.5, 20)])
    tab = club.crew.open_tab("/field")
    flights: List<(Point, List<Text>)> = [
      (at(6, 0.3, 20), []),
      (at(6.5, 0.3, 20), ["Speed", "6.5 m/s", "New for the pilot"]),
      (at(6.5, 0.3, 20), []),
      (at(6.5, 0.3, 50), ["Distance", "50 m", "Up from 20 m"]),
      (at(6, 0.5, 20), ["Height", "0.5 m", "New for the pilot"]),
      // He has reached each figure, but not on one flight.
      (at(6.5, 0.5, 20), ["Speed", "6.5 m/s", "New for the pilot"]),
    ]

    for (point, marked) in flights {
      number = club.issue(point, to: "Bo")
      expect becomes_true(1s, () => tab.is_visible("How did card {number} go?"))
      expect tab.texts(css(".is-new > *")) == marked
      club.record(number, :clean)
    }
  })
}

test "trouble on a step that's new only for the pilot sets no cap" {
  play(() => {
    club = example_club(pilots: ["Ann", "Bo"])
    club.fly_cleanly([at(6.5, 0.3, 20), at(6.5, 0.5, 20)])
    club.fly_cleanly([at(6.5, 0.3, 20)], by: "Bo")
    club.record(club.issue(at(6.5, 0.5, 20), to: "Bo"), :troubled)
    expect club.issue(at(6.5, 1, 20)) fails e and e.message.contains("trouble on card 4")
    expect club.issue(at(6, 1, 20)) succeeds
  })
}

test "a step for the aircraft on one ladder and its pilot on another marks and caps just the first" {
  play(() => {
    club = example_club(pilots: ["Ann", "Bo"])
    club.fly_cleanly([at(6.5, 0.3, 20), at(6.5, 0.5, 20), at(6.5, 0.5, 50)])
    club.fly_cleanly([at(6, 0.3, 50), at(6, 0.3, 100), at(6, 0.5, 100)], by: "Bo")
    expect club.change("Rudder").results == [5, 6]

    // That's further than the aircraft has been, and faster than he has.
    number = club.issue(at(6.5, 0.5, 100), to: "Bo")
    card = club.crew.send(Server.cards.latest()).open else panic("it was just issued")
    expect card.step_up?.axis == Axis.distance and card.pilot_step is none

    club.record(number, :troubled)
    could_issue(club, at(7, 0.3, 20), to: "Ann")
    club.fly_cleanly([at(6, 0.3, 100)], by: "Bo")
    expect club.issue(at(6, 0.3, 200), to: "Bo") fails e and e.message.contains("trouble on card 7")
  })
}
