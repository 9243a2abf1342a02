// The field screen as a whole, and how it fits a phone. Each of its rules has a file of its own
// here.
import test_tabs { css }
import server/scenarios { becomes_true, wait }
import ../../share/ladders { at }
import ../account { signed_in }
import ../club { example_club, new_club }
import ../main { play }
import ../parts
import ../records { PartName }

with scenarios, test_tabs

test "the crew enter the wind, get a card, and record it" {
  play(() => {
    club = new_club()
    club.fly_cleanly([at(7, 0.5, 50)])
    tab = club.crew.open_tab("/field")
    tab.type("Wind now, m/s", "4.5")
    expect tab.is_visible("Nothing can be flown in this wind. Wait for it to drop.")
    tab.type("Wind now, m/s", "2.5")
    expect tab.texts(css(".offer strong"))
      == ["One step higher", "One step further", "One step faster", "Nothing new"]
    expect tab.texts(css(".offer .point"))[1] == "7 m/s, 0.5 m up, 100 m"
    expect tab.texts(css(".offer small"))[0] == "Builds on card 1 · wind to 3 m/s"

    tab.click(css(".offer:nth-of-type(2)"))
    tab.click("Get the test card")
    expect tab.texts(css(".figure")) == ["7 m/s", "0.5 m", "100 m"]
    expect tab.texts(css(".is-new dd")) == ["100 m", "Up from 50 m"]
    expect tab.texts(css(".facts dd"))[..3] == ["Pia", "2.5 m/s, limit 4 m/s", "Card 1"]
    expect tab.texts(css(".facts .badge")) == ["Chain", "Frame", "Rudder"]

    tab.click("Troubled")
    expect tab.is_visible("Say what went wrong.")
    tab.type("Notes", "It yawed left.")
    tab.click("Troubled")
    expect tab.texts(css(".stamp")) == ["Troubled"]
    expect tab.value("Wind now, m/s") == "" and tab.value("Pilot") == club.pilot_id("Pia")
    tab.type("Wind now, m/s", "1")
    expect tab.texts(css(".offer strong"))[0] == "Fly card 2 again"
    tab.click("Get the test card")
    expect tab.texts(css(".alert")) == ["Card 2 had trouble here. It yawed left."]
  })
}

test "after someone else's flight, the form comes back afresh, with that flight's pilot" {
  play(() => {
    club = example_club(pilots: ["Ann", "Bo", "Cy"])
    club.record(club.issue(at(6, 0.3, 20), wind: 0), :clean)
    tab = club.engineer.open_tab("/field")
    tab.type("Wind now, m/s", "1")
    tab.click("Pick a flight by hand")
    expect tab.is_checked("Pick a flight by hand")
    _ = club.issue(at(6, 0.5, 20), wind: 0, to: "Bo")
    wait(1m)
    club.record(2, :clean)
    expect becomes_true(1s, () => tab.is_visible("Next flight"))
    expect tab.value("Wind now, m/s") == "" and tab.count(css(".offer")) == 0
    expect not tab.is_checked("Pick a flight by hand") and tab.value("Pilot") == club.pilot_id("Bo")
  })
}

test "there's no card to get before the ladders are set" {
  play(() => {
    expect signed_in("admin").open_tab("/field").has_text(css(".empty"), "set all three ladders")
  })
}

test "on a phone, Clean and Troubled are wholly above the bottom bar, however long the card" {
  set_time_limit(120s)
  play(() => {
    var club = example_club(pilots: ["Wilhelmina ".repeat(5)])
    spares = List.filled_by(
      each(0, 30),
      i => club.engineer.send(Server.parts.add(PartName("Spare part {i}"))),
    )
    club.edit_ladder(:speed, steps => steps[0].parts.extend(spares))
    _ = club.issue(at(6, 0.5, 20))
    if each(false, true) {
      relief = "Maximilian ".repeat(5)
      club.add_pilot(relief)
      _ = club.hand_over(1, to: relief)
    }

    tab = club.engineer.open_tab("/field")
    tab.resize(390, 800)
    bar = tab.bounding_box(css("nav"))
    for label in ["Clean", "Troubled"] {
      button = tab.bounding_box(label)
      expect button.y > 0 and button.y + button.height <= bar.y
    }

    expect not tab.overflows_horizontally(css("html"))
  })
}
