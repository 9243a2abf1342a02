import test_tabs { BrowserTab, css }
import server/scenarios { anonymous, becomes_true }
import ../share/ladders { at, step }
import ./account { joined }
import ./club { new_club }
import ./main { play }

with scenarios, test_tabs

// Reads one row of the envelope, counting from 1 at the top.
fn cells(tab: BrowserTab, row: Int) -> List<Text> {
  List.filled_by(4, i => {
    tab.attribute(css(".level:nth-of-type({row}) .cell:nth-of-type({i + 1})"), "aria-label") else ""
  })
}

test "a supporter watches a repair put part of the chart in doubt, and a flight win it back" {
  play(() => {
    club = new_club()
    club.fly_cleanly([at(7, 0.5, 50), at(7, 0.5, 100), at(6, 0.5, 200), at(7, 1, 50), at(8, 1, 50)])
    tab = joined("sam").open_tab("/")
    expect tab.texts(css(".best")) == ["8 m/s", "1 m", "200 m"]
    expect tab.texts(css("nav a")) == ["Chart"] and not tab.is_visible("Get the next card")

    _ = club.change("Spar")
    expect becomes_true(1s, () => tab.texts(css(".best")) == ["7 m/s", "0.5 m", "200 m"])
    expect tab.texts(css(".height li")) == ["0.5 proven", "1 back in doubt", "2 not proven"]
    expect tab.texts(css(".progress small")) == [
      "1 of 2 steps proven, 1 back in doubt, not counting the start",
      "0 of 2 steps proven, 1 back in doubt, not counting the start",
      "2 of 3 steps proven, not counting the start",
    ]
    expect cells(tab, 2)[..2] == ["1 m up, 50 m: in doubt at 8 m/s", "1 m up, 100 m: not proven"]
    expect cells(tab, 3) == [
      "0.5 m up, 50 m: proven at 7 m/s, in doubt at 8 m/s",
      "0.5 m up, 100 m: proven at 7 m/s",
      "0.5 m up, 200 m: proven at 6 m/s",
      "0.5 m up, 400 m: not proven",
    ]
    expect tab.texts(css(".cell.mark-proven b")) == ["7", "7", "6"]
    expect tab.texts(css(".cell.mark-in_doubt")) == ["8"]
    expect tab.is_visible("Spar changed: 2 flights")

    club.fly_cleanly([at(7, 1, 50)])
    expect becomes_true(1s, () => tab.is_visible("Spar changed: 1 flight"))
    club.fly_cleanly([at(8, 1, 50)])
    expect becomes_true(1s, () => tab.is_visible("Nothing is in doubt."))
    expect tab.count(css(".cell s")) == 0
  })
}

test "a repair never puts the starting level in doubt" {
  play(() => {
    club = new_club()
    club.fly_cleanly([at(6, 0.5, 50), at(6, 1, 50)])
    _ = club.change("Frame")
    tab = club.crew.open_tab("/")
    expect tab.texts(css(".cell.mark-start")) == ["Start"]
    expect cells(tab, 2)[0] == "1 m up, 50 m: in doubt at 6 m/s"
    expect tab.is_visible("Frame changed: 1 flight")

    // A faster flight in the same cell did need proof.
    club.fly_cleanly([at(7, 0.5, 50)])
    _ = club.change("Chain")
    expect becomes_true(1s, () => cells(tab, 3)[0] == "0.5 m up, 50 m: in doubt at 7 m/s")
  })
}

test "a troubled flight and an open card are marked, and prove nothing" {
  play(() => {
    club = new_club()
    club.record(club.issue(at(6, 1, 50)), :troubled)
    _ = club.issue(at(6, 0.5, 100))
    tab = club.crew.open_tab("/")
    expect tab.texts(css(".best")) == ["—", "—", "—"]
    expect tab.texts(css(".height li")) == ["0.5 starting level", "1 not proven", "2 not proven"]
    expect tab.texts(css(".level:not(.ground) .tick")) == ["2 m", "1 m", "0.5 m"]
    expect tab.texts(css(".ground span:not(.tick)")) == ["50 m", "100 m", "200 m", "400 m"]
    expect cells(tab, 2)[..2] == ["1 m up, 50 m: not proven, trouble", "1 m up, 100 m: not proven"]
    expect cells(tab, 3)[1] == "0.5 m up, 100 m: not proven, next flight"
    expect tab.texts(css(".cell.mark-start")) == ["Start"]
    expect tab.count(css(".has-trouble .trouble-icon")) == 1
      and tab.count(css(".is-next .next-icon")) == 1
    expect tab.texts(css(".outlook p"))
      == ["Card 2: 6 m/s, 0.5 m up, 100 m", "Nothing is in doubt.", "Card 1: 6 m/s, 1 m up, 50 m"]

    // It was never proven, so withdrawing it doesn't put it in doubt.
    _ = club.change("Spar")
    expect becomes_true(1s, () => cells(tab, 2)[0] == "1 m up, 50 m: not proven")
  })
}

test "the chart follows a late report of trouble" {
  play(() => {
    club = new_club()
    club.fly_cleanly([at(6, 0.5, 100), at(6, 0.5, 200), at(6, 0.5, 400)])
    _ = club.change("Saddle")
    tab = joined("sam").open_tab("/")

    // A flight that had trouble was never proof, so it leaves nothing in doubt.
    club.report(3)
    expect becomes_true(1s, () => tab.texts(css(".best")) == ["6 m/s", "0.5 m", "200 m"])
    expect tab.texts(css(".distance li"))
      == ["50 proven", "100 proven", "200 proven", "400 not proven"]
    expect tab.is_visible("Nothing is in doubt.")
  })
}

test "the chart follows an edit that moves the steps, and trouble that's then found between two" {
  play(() => {
    club = new_club()
    club.fly_cleanly([at(6, 0.5, 100), at(6, 0.5, 200), at(6, 0.5, 400)])
    _ = club.change("Saddle")
    tab = joined("sam").open_tab("/")

    // No flight is on a step now, and the second turns out to have needed the old saddle.
    club.set_ladder(:distance, [step(75, 4), step(150, 4, ["Saddle"]), step(500, 4), step(600, 4)])
    expect becomes_true(1s, () => tab.texts(css(".best")) == ["6 m/s", "0.5 m", "100 m"])
    club.report(3)
    expect becomes_true(1s, () => not tab.is_visible("There's none."))
    expect tab.texts(css(".distance li"))
      == ["75 proven", "150 back in doubt", "500 not proven", "600 not proven"]
    expect tab.texts(css(".outlook p"))
      == ["No card is open.", "Saddle changed: 1 flight", "Card 3: 6 m/s, 0.5 m up, 400 m"]
    expect cells(tab, 3) == [
      "0.5 m up, 75 m: proven at 6 m/s",
      "0.5 m up, 150 m: in doubt at 6 m/s",
      "0.5 m up, 500 m: not proven, trouble",
      "0.5 m up, 600 m: not proven",
    ]
    expect tab.count(css(".has-trouble")) == 1
  })
}

test "the chart needs an account, and waits for the ladders" {
  play(() => {
    expect anonymous().send(Server.chart.get()) fails e and e.kind is :signed_out
    expect joined("sam").open_tab("/").has_text(css(".empty"), "The chart begins when")
  })
}

expect cell(1, 50, at(6, 0.5, 50), [at(7, 1, 50)], [at(7, 2, 50)]).in_doubt is none
