// Handing the open card to another pilot. presses.tests has what that does to a press.
import calls { Edit, Seen }
import tasks
import test_tabs { BrowserTab, css }
import server/scenarios { becomes_true, kill, start, wait }
import ../../share/ladders { at, Axis }
import ../account { joined }
import ../cards { Sheet }
import ../changes
import ../club { Club, example_club }
import ../field { Outcome }
import ../flight_log
import ../main { play }
import ../pilots

with scenarios, test_tabs

fn sheet(club: Club, number: Int) -> Sheet { club.crew.send(Server.flight_log.story(number)).card }

pub fn clean_flights(club: Club) -> List<Int> {
  club.crew.send(Server.pilots.list()).map(flown => flown.flights)
}

test "the new card has the same wind, and is retired or withdrawn as any other is" {
  play(() => {
    club = example_club(pilots: ["Ann", "Bo"])
    for name in ["Ann", "Bo"] { club.fly_cleanly([at(6, 0.5, 20)], by: name) }
    expect club.hand_over(club.issue(at(6, 1, 20), wind: 2.5), to: "Bo") == 4
    card = sheet(club, 4)
    expect card.pilot_name == "Bo" and card.point == at(6, 1, 20) and card.builds_on == 2
    expect card.wind == 2.5 and card.max_wind == 2.5

    club.set_retired("Ann", true)
    expect club.statuses() == [:clean, :clean, :scrubbed, :open]
    expect club.change("Elevator") == changes.Withdrawal { results: [1, 2], open_card: 4 }
    expect club.statuses() == [:in_doubt, :in_doubt, :scrubbed, :withdrawn]
    expect sheet(club, 3).pilot_name == "Ann" and sheet(club, 3).reason == "Handed over as card 4."
  })
}

test "only the open card is handed over, to another pilot, and by the crew or the engineer" {
  play(() => {
    club = example_club(pilots: ["Ann", "Bo", "Cy"])
    expect club.hand_over(club.issue(at(6, 0.3, 50), wind: 0), to: "Bo") == 2
    for number in [1, 3] {
      expect club.hand_over(number, to: "Cy") fails e
        and e.message == "Card {number} isn't open, so it can't be handed over."
    }

    expect club.record(1, :clean) fails e and e.message == "Card 1 has been scrubbed."
    expect club.hand_over(2, to: "Bo") fails e
      and e.message == "Card 2 is already that pilot's. Choose another."
    expect Club { ..club, crew: joined("sam") }.hand_over(2, to: "Cy") fails e
      and e.kind is :forbidden
    expect club.hand_over(2, to: "Nobody") fails e and e.kind is :not_found
    club.set_retired("Ann", true)
    expect club.hand_over(2, to: "Ann") fails e
      and e.message == "Ann is retired. Choose another pilot."
    expect club.statuses() == [:scrubbed, :open] and sheet(club, 2).pilot_name == "Bo"

    expect Club { ..club, crew: club.engineer }.hand_over(2, to: "Cy") == 3
  })
}

test "a card that's scrubbed and issued again wasn't handed over" {
  play(() => {
    club = example_club(pilots: ["Ann", "Bo"])
    club.record(club.hand_over(club.issue(at(6, 0.3, 50)), to: "Bo"), :scrubbed)
    _ = club.issue(at(6, 0.3, 50))
    expect [1, 2].map(number => sheet(club, number).reason)
      == ["Handed over as card 2.", "It wasn't flown."]
  })
}

test "a card isn't handed to a pilot whose experience it's beyond, and stays open" {
  play(() => {
    club = example_club(pilots: ["Ann", "Bo"])
    club.fly_cleanly([at(6, 0.5, 20)])
    before = sheet(club, club.issue(at(6, 1, 20)))
    expect club.hand_over(2, to: "Bo") fails e
      and e.message == "That's more than one step beyond Bo's experience."
    expect club.statuses() == [:clean, :open] and sheet(club, 2) == before
    club.record(2, :clean)
    expect clean_flights(club) == [2, 0]
  })
}

test "a card that a change has left above a cap can be flown, but not handed over" {
  play(() => {
    club = example_club(pilots: ["Ann", "Bo"])
    club.fly_cleanly([at(6.5, 0.3, 20), at(6, 0.5, 20), at(6, 1, 20), at(6, 1, 50)])
    club.fly_cleanly([at(6, 1, 100), at(6, 2, 100)])
    club.fly_cleanly([at(6, 0.5, 20), at(6, 1, 20), at(6.5, 0.3, 20)], by: "Bo")
    club.record(club.issue(at(6.5, 0.5, 20)), :troubled)
    open = club.hand_over(club.issue(at(6, 2, 20)), to: "Bo")

    // Only a flight that needed the rudder had reached 2 m.
    expect club.change("Rudder") == changes.Withdrawal { results: [5, 6] }
    expect club.hand_over(open, to: "Ann") fails e and e.message.contains("trouble on card 10")
    expect club.record(open, :clean) succeeds
  })
}

test "the new card marks what's new by then, and each card keeps the name it was issued with" {
  play(() => {
    club = example_club(pilots: ["Ann", "Bo"])
    club.fly_cleanly([at(6, 0.3, 50), at(6, 0.3, 100)])
    club.report(1)
    _ = club.issue(at(6, 0.3, 50))
    expect club.change("Rudder") == changes.Withdrawal { results: [2] }
    _ = club.engineer.send(Server.pilots.rename(club.pilot_id("Ann"), Edit.of("Ann", "Annie")))
    _ = club.hand_over(club.hand_over(3, to: "Bo"), to: "Ann")
    expect [3, 4, 5].map(
      number => (sheet(club, number).pilot_name, sheet(club, number).step_up?.axis)
    ) == [("Ann", none), ("Bo", Axis.distance), ("Annie", Axis.distance)]
  })
}

test "trouble is cleared by a card that was handed over after its report, and not before" {
  play(() => {
    club = example_club(pilots: ["Ann", "Bo"])
    open = club.hand_over(club.issue(at(6, 0.5, 20)), to: "Bo")
    club.report(1)
    if each(false, true) {
      club.record(club.hand_over(open, to: "Ann"), :clean)
      expect club.statuses() == [:cleared, :scrubbed, :clean] and clean_flights(club) == [1, 0]
    } else {
      club.record(open, :clean)
      expect club.statuses() == [:troubled, :clean] and clean_flights(club) == [0, 1]
    }
  })
}

test "if a card is handed to two pilots and recorded at once, just one of those happens" {
  play(() => {
    club = example_club(pilots: ["Ann", "Bo", "Cy"])
    card = Seen.of(club.issue(at(6, 0.5, 20)))
    first = each(0..3)
    simulate(only: [], () => {
      replies = tasks.map_index(3, i => match (i + first) % 3 {
        0 => club.crew.post_call(Server.field.record(card, :clean, "", :field))
        1 => club.crew.post_call(Server.field.hand_over(card, club.pilot_id("Bo")))
        else => club.engineer.post_call(Server.field.hand_over(card, club.pilot_id("Cy")))
      })

      accepted = [0, 1, 2].filter(i => replies[i].status() == 200).map(i => (i + first) % 3)
      expect accepted.size == 1
      if accepted[0] == 0 {
        expect club.statuses() == [:clean] and clean_flights(club) == [1, 0, 0]
      } else {
        expect club.statuses() == [:scrubbed, :open] and clean_flights(club) == [0, 0, 0]
        expect sheet(club, 2).pilot_name == if accepted[0] == 1 { "Bo" } else { "Cy" }
      }
    })
  })
}

test "if a pilot is retired just as a card is handed to them, it isn't left open for them" {
  play(() => {
    club = example_club(pilots: ["Ann", "Bo"])
    card = Seen.of(club.issue(at(6, 0.5, 20)))
    handing = each(0, 1)
    simulate(only: [], () => {
      replies = tasks.map_index(2, i => if i == handing {
        club.crew.post_call(Server.field.hand_over(card, club.pilot_id("Bo")))
      } else {
        club.engineer.post_call(Server.pilots.set_retired(club.pilot_id("Bo"), true))
      })

      if replies[handing].status() == 200 {
        expect club.statuses() == [:scrubbed, :withdrawn]
      } else {
        expect replies[handing].contains("Bo is retired") and club.statuses() == [:open]
      }
    })
  })
}

test "a hand-over is all or nothing, and is made once, even if the server or its disk fails" {
  set_time_limit(120s)
  play(() => {
    club = example_club(pilots: ["Ann", "Bo"])
    same_call = club.crew.with_header("idempotency-key", "to-bo")
    handing = Server.field.hand_over(Seen.of(club.issue(at(6, 0.5, 20))), club.pilot_id("Bo"))
    _ = simulate(() => same_call.post_call(handing))
    expect club.statuses() == [:open] or club.statuses() == [:scrubbed, :open]
    expect same_call.send(handing) == 2
    kill()
    start([])
    expect club.statuses() == [:scrubbed, :open] and sheet(club, 2).pilot_name == "Bo"
    expect sheet(club, 1).reason == "Handed over as card 2."
  })
}

pub fn hand_to(tab: BrowserTab, pilot_name: Str) {
  tab.type("Another pilot", pilot_name)
  tab.click("Hand over")
}

test "the crew hand a card over at the field, and the flight counts for the pilot who flew it" {
  play(() => {
    club = example_club(pilots: ["Ann", "Bo", "Cy"])
    _ = club.issue(at(6.5, 0.3, 20), wind: 1)
    (tab, second) = (club.crew.open_tab("/field"), club.engineer.open_tab("/field"))
    expect tab.texts(css("option")) == ["Choose a pilot", "Bo", "Cy"]
    expect not tab.has_text(css("main"), "Handed over")
    hand_to(tab, "Bo")

    for screen in [tab, second] {
      expect becomes_true(1s, () => screen.is_visible("Test card 2"))
      expect screen.is_visible("Handed over from card 1.")
      expect screen.texts(css(".figure")) == ["6.5 m/s", "0.3 m", "20 m"]
      expect screen.texts(css(".is-new > *")) == ["Speed", "6.5 m/s", "Up from 6 m/s"]
      expect screen.texts(css(".facts dd"))[..2] == ["Bo", "1 m/s, limit 3 m/s"]
      expect screen.texts(css(".facts .badge")) == ["Landing gear", "Main spar"]
      expect screen.texts(css("option")) == ["Choose a pilot", "Ann", "Cy"]
    }

    tab.click("Clean")
    expect club.statuses() == [:scrubbed, :clean] and clean_flights(club) == [0, 1, 0]

    tab.visit("/log/1")
    expect tab.texts(css(".stamp")) == ["Scrubbed"] and tab.texts(css(".facts dd"))[0] == "Ann"
    expect tab.is_visible("Handed over as card 2.")
  })
}

test "the other screens that show the open card follow a hand-over" {
  play(() => {
    club = example_club(pilots: ["Ann", "Bo"])
    _ = club.issue(at(6, 0.5, 20))
    screens: List<(Text, Text, List<Text>)> = [
      ("/log/1", "hgroup p, .stamp", ["Handed over as card 2.", "Scrubbed"]),
      ("/log", "tbody .badge", ["Open", "Scrubbed"]),
      ("/", ".outlook > :first-child p", ["Card 2: 6 m/s, 0.5 m up, 20 m"]),
    ]

    (path, place, shown) = screens[each(0..screens.size)]
    tab = club.crew.open_tab(path)
    _ = club.hand_over(1, to: "Bo")
    expect becomes_true(1s, () => tab.texts(css(place)) == shown)
  })
}

test "a card can be handed back, and each marks what's new for its own pilot" {
  play(() => {
    club = example_club(pilots: ["Ann", "Bo", "Cy"])
    club.fly_cleanly([at(6, 0.5, 20)])
    _ = club.issue(at(6, 0.5, 20), wind: 0)
    tab = club.crew.open_tab("/field")
    expect tab.count(css(".is-new")) == 0
    hand_to(tab, "Bo")
    expect tab.is_visible("Test card 3")
    expect tab.texts(css(".is-new > *")) == ["Height", "0.5 m", "New for the pilot"]
    hand_to(tab, "Ann")
    expect tab.is_visible("Test card 4") and tab.is_visible("Handed over from card 3.")
    expect tab.count(css(".is-new")) == 0
    expect club.statuses() == [:clean, :scrubbed, :scrubbed, :open]
  })
}

test "a retry that's handed over still quotes the trouble, and clears it" {
  play(() => {
    club = example_club(pilots: ["Ann", "Bo", "Cy"])
    club.record(club.issue(at(6, 0.5, 20), wind: 0), :troubled, note: "Tail flutter.")
    _ = club.issue(at(6, 0.5, 20), wind: 0)
    tab = club.crew.open_tab("/field")
    hand_to(tab, "Cy")
    expect tab.is_visible("Test card 3")
    expect tab.texts(css(".alert")) == ["Card 1 had trouble here. Tail flutter."]
    tab.click("Clean")
    expect club.statuses() == [:cleared, :scrubbed, :clean]
  })
}

test "the crew are told why a hand-over is refused, and can choose again" {
  play(() => {
    club = example_club(pilots: ["Ann", "Bo", "Cy"])
    club.fly_cleanly([at(6, 0.5, 20)], by: "Cy")
    club.fly_cleanly([at(6, 0.5, 20)])
    _ = club.issue(at(6, 1, 20))
    tab = club.crew.open_tab("/field")
    hand_to(tab, "Bo")
    expect tab.is_visible("That's more than one step beyond Bo's experience.")
    expect tab.is_visible("Test card 3")
    hand_to(tab, "Cy")
    expect tab.is_visible("Test card 4") and not tab.has_text(css("body"), "experience")
  })
}

test "a choice is dropped if its pilot is retired, or if the card changes" {
  play(() => {
    club = example_club(pilots: ["Ann", "Bo", "Cy"])
    _ = club.issue(at(6, 0.5, 20))
    tab = club.crew.open_tab("/field")
    tab.type("Another pilot", "Bo")
    if each(false, true) { club.set_retired("Bo", true) } else { _ = club.hand_over(1, to: "Cy") }
    before = club.statuses()
    expect becomes_true(1s, () => tab.value("Another pilot") == "")
    tab.click("Hand over")
    expect club.statuses() == before
  })
}

test "a hand-over that arrives after someone else's is refused, and the crew are told" {
  play(() => {
    club = example_club(pilots: ["Ann", "Bo", "Cy"])
    _ = club.issue(at(6, 0.5, 20))
    tab = club.crew.open_tab("/field")
    tab.set_network(:late_request(1s))
    hand_to(tab, "Bo")
    _ = club.hand_over(1, to: "Cy")
    expect becomes_true(5s, () => tab.has_text(css("body"), "Card 1 isn't open"))
    expect club.statuses() == [:scrubbed, :open] and sheet(club, 2).pilot_name == "Cy"
  })
}

test "a card is handed over once, whatever the network does" {
  play(() => {
    club = example_club(pilots: ["Ann", "Bo"])
    _ = club.issue(at(6, 0.5, 20))
    tab = club.crew.open_tab("/field")
    tab.set_network(each(:lost_request(1), :lost_reply(1), :repeat(5s)))
    hand_to(tab, "Bo")
    wait(45s)
    expect club.statuses() == [:scrubbed, :open] and not tab.has_text(css("body"), "isn't open")
  })
}

test "Hand over is only shown with someone to choose, and never moves Clean and Troubled" {
  set_time_limit(120s)
  play(() => {
    club = example_club(pilots: ["Ann", "Bo", "Cy"])
    for name in ["Bo", "Cy"] { club.set_retired(name, true) }
    _ = club.issue(at(6, 0.3, 20), wind: 0)
    tab = club.crew.open_tab("/field")
    tab.resize(390, 800)
    expect not tab.is_visible("Hand over")
    (bar, buttons) = (tab.bounding_box(css("nav")), tab.bounding_box(css(".outcomes")))
    expect buttons.y > 0 and buttons.y + buttons.height <= bar.y

    club.set_retired("Cy", false)
    expect becomes_true(1s, () => tab.is_visible("Hand over"))
    expect tab.texts(css("option")) == ["Choose a pilot", "Cy"]
    expect tab.bounding_box(css(".outcomes")) == buttons
    card = tab.bounding_box(css(".test-card"))

    // The form is below the fold, so the page goes back up to the new card.
    hand_to(tab, "Cy")
    expect tab.is_visible("Handed over from card 1.")
    handed = tab.bounding_box(css(".test-card"))
    expect 0 < handed.y <= card.y and handed.height == card.height
    expect not tab.overflows_horizontally(css("html"))
  })
}
