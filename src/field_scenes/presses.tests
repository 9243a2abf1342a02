// A press of Clean, Troubled or Scrub only counts for the card that it was meant for.
import calls { Seen }
import tasks
import test_tabs { BrowserTab, css }
import server/scenarios { becomes_true, wait }
import ../../share/ladders { at }
import ../account { joined, sign_in_by_form }
import ../cards
import ../chart
import ../club { Club, example_club, new_club }
import ../field
import ../flight_log { Story }
import ../main { play }
import ./hand_over { clean_flights, hand_to }
import ./phones { catch_up, Hearing, lose_touch }
import ../pilots

with scenarios, test_tabs

const stopped =
  "That wasn't saved, because this has changed since you opened it. Please check it and try again."

const buttons: List<Text> = ["Clean", "Troubled", "Scrub it, not flown"]

// A step that names a button waits until that's available, so this names the page and a point.
fn put_down(tab: BrowserTab, button: Str, with_finger: Bool) {
  (page, box) = (tab.bounding_box(css("main")), tab.bounding_box(button))
  (x, y) = (box.x + 20.0 - page.x, box.y + 20.0 - page.y)
  if with_finger { return tab.finger_down(css("main"), x, y) }
  tab.point_at(css("main"), x, y)
  tab.pointer_down()
}

fn tap_now(tab: BrowserTab, button: Str) {
  put_down(tab, button, true)
  tab.finger_up()
}

test "a card is recorded once, whatever the network does" {
  play(() => {
    club = new_club()
    _ = club.issue(at(7, 0.5, 50))
    tab = club.crew.open_tab("/field")
    tab.set_network(each(:lost_request(1), :lost_reply(1), :repeat(5s)))
    tab.click("Clean")
    wait(45s)
    expect tab.texts(css(".stamp")) == ["Clean"] and not tab.has_text(css("body"), "already")
  })
}

// The wait for a card that has just appeared.

test "a second tap where the form's button was doesn't record the new card" {
  set_time_limit(120s)
  play(() => {
    club = example_club(pilots: ["Ann", "Bo", "Cy"])
    club.fly_cleanly([at(6.5, 0.3, 20), at(7, 0.3, 20), at(7.5, 0.3, 20), at(8, 0.3, 20)])
    (tab, second) = (club.crew.open_tab("/field"), club.engineer.open_tab("/field"))
    for phone in [tab, second] { phone.resize(390, 800) }
    tab.type("Wind now, m/s", "1")
    delay = each(0s, 5s)
    if delay > 0s { tab.set_network(:offline) }
    tab.tap("Get the test card")
    wait(delay)
    tab.set_network(:ok)
    phone = if each(false, true) { second } else { tab }
    expect becomes_true(6s, () => phone.is_visible("Test card 5"))
    wait(600ms)
    tap_now(phone, "Clean")
    expect club.statuses()[4] is :open
    phone.type("Notes", "Not flown yet.")
    wait(1400ms)
    tap_now(phone, "Troubled")
    wait(10s)
    expect club.statuses()[4] is :open
    phone.tap("Clean")
    expect club.statuses()[4] is :clean
  })
}

// The open card has just shown.
fn expect_a_wait(tab: BrowserTab) {
  for pause in [0ms, 2700ms] {
    wait(pause)
    expect buttons.all(button => tab.is_disabled(button))
  }

  wait(400ms)
  expect buttons.all(button => tab.is_enabled(button))
}

type Replaced = the_form | a_handed_over_card | a_scrubbed_card

test "however a card takes something's place, no press counts until it has had time to be seen" {
  set_time_limit(5m)
  play(() => {
    club = example_club(pilots: ["Ann", "Bo"])
    (replaced, how) = (Replaced.all[each(0..3)], Hearing.all[each(0..Hearing.all.size)])
    if replaced is not :the_form { _ = club.issue(at(6, 0.5, 20)) }
    tab = club.engineer.open_tab("/field")
    lose_touch(club, tab, how)
    if replaced is :a_scrubbed_card { club.record(1, :scrubbed) }
    number = if replaced is :a_handed_over_card {
      club.hand_over(1, to: "Bo")
    } else {
      club.issue(at(6, 0.5, 20), to: "Bo")
    }

    catch_up(tab, how)
    expect becomes_true(6s, () => tab.is_visible("How did card {number} go?"))
    expect_a_wait(tab)

    if replaced is :a_handed_over_card {
      // A double press is one press.
      tab.double_click("Clean")
      expect tab.is_visible(stopped) and club.statuses() == [:scrubbed, :open]
    }

    // Whether a scrubbed card's successor is stopped depends on whether the form showed between.
    if replaced is :a_scrubbed_card { return }
    tab.click("Clean")
    expect club.statuses()[number - 1] is :clean
  })
}

test "whoever asks for a card or hands it over waits too, but isn't stopped" {
  play(() => {
    club = example_club(pilots: ["Ann", "Bo"])
    tab = club.crew.open_tab("/field")
    tab.type("Pilot", "Ann")
    tab.type("Wind now, m/s", "1")
    tab.click("Get the test card")
    expect_a_wait(tab)
    hand_to(tab, "Bo")
    expect_a_wait(tab)
    tab.click("Clean")
    expect club.statuses() == [:scrubbed, :clean]
  })
}

test "a press that begins during the wait does nothing, even if it ends afterward" {
  set_time_limit(120s)
  play(() => {
    club = example_club(pilots: ["Ann", "Bo"])
    tab = club.crew.open_tab("/field")
    _ = club.issue(at(6, 0.5, 20))
    expect becomes_true(1s, () => tab.is_visible("Test card 1"))
    wait(2s)
    is_finger = each(false, true)
    put_down(tab, "Clean", is_finger)
    expect tab.is_disabled("Clean")
    wait(1200ms)
    if is_finger { tab.finger_up() } else { tab.pointer_up() }
    wait(1s)
    expect club.statuses() == [:open]
    if each(false, true) { tab.tap("Clean") } else { tab.press_in("Clean", "enter") }
    expect club.statuses() == [:clean]
  })
}

test "a screen that's opened with the card already there has no wait, and stops no press" {
  play(() => {
    club = example_club(pilots: ["Ann", "Bo"])
    was_open = each(false, true)
    if was_open { _ = club.issue(at(6, 0.5, 20)) }
    tab = club.crew.open_tab("/field")
    tab.click("Chart")
    number = if was_open {
      club.hand_over(1, to: "Bo")
    } else {
      club.issue(at(6, 0.5, 20), to: "Bo")
    }

    wait(1s)
    match each(0..3) {
      0 => tab.visit("/field")
      1 => tab.click("Field")
      else => {
        for link in ["Field", "Chart"] { tab.click(link) }
        tab.back()
      }
    }

    expect buttons.all(button => tab.is_enabled(button))
    tab.click("Clean")
    expect club.statuses()[number - 1] is :clean
  })
}

// The stopped press, on a screen that has heard of the new card.

test "after a hand-over, the other phone's first press is stopped, and either's next one counts" {
  play(() => {
    club = example_club(pilots: ["Ann", "Bo", "Cy"])
    _ = club.issue(at(6.5, 0.3, 20))
    (tab, second) = (club.crew.open_tab("/field"), club.engineer.open_tab("/field"))
    hand_to(tab, "Bo")
    expect becomes_true(1s, () => second.is_visible("Test card 2"))
    second.click("Clean")
    expect second.is_visible(stopped) and club.statuses() == [:scrubbed, :open]
    if each(false, true) { second.click("Clean") } else { tab.click("Clean") }
    expect club.statuses() == [:scrubbed, :clean] and clean_flights(club) == [0, 1, 0]
  })
}

test "a press just after a hand-over does nothing, and the next is still stopped" {
  set_time_limit(120s)
  play(() => {
    club = example_club(pilots: ["Ann", "Bo"])
    _ = club.issue(at(6, 0.5, 20), wind: 0)
    (tab, second) = (club.crew.open_tab("/field"), club.engineer.open_tab("/field"))
    hand_to(tab, "Bo")
    expect becomes_true(1s, () => second.is_visible("Test card 2"))
    wait(1s)
    tap_now(second, "Clean")
    expect not second.is_visible(stopped)
    wait(3s)
    second.click("Clean")
    expect second.is_visible(stopped) and club.statuses() == [:scrubbed, :open]
    second.click("Clean")
    expect club.statuses() == [:scrubbed, :clean]
  })
}

test "a result doesn't go on a card that has replaced the one in someone's pocket" {
  play(() => {
    club = new_club()
    _ = club.issue(at(7, 0.5, 50))
    tab = club.crew.open_tab("/field")
    tab.hide()
    club.record(1, :clean)
    _ = club.issue(at(8, 0.5, 50))
    wait(each(0s, 1m))
    tab.show()
    wait(1s)
    tab.click("Clean")
    expect club.crew.send(Server.cards.latest()).open?.number == 2
  })
}

// The stopped press, on a screen that hasn't heard of a hand-over yet.

// Card 1 is Ann's, and the engineer's phone shows it and then loses its signal.
fn phone_without_signal(club: Club) -> BrowserTab {
  _ = club.issue(at(6, 0.5, 20), wind: 0)
  tab = club.engineer.open_tab("/field")
  tab.set_network(:offline)
  tab
}

fn press_troubled(tab: BrowserTab) {
  tab.type("Notes", "Wing dropped")
  tab.click("Troubled")
  wait(3s)
  tab.set_network(:ok)
  wait(10s)
}

fn report_on_own_page(tab: BrowserTab, number: Int) {
  tab.visit("/log/{number}")
  tab.type("What went wrong", "Wing dropped")
  tab.click("Report trouble")
  tab.click("Report it")
}

fn says_unsaved(tab: BrowserTab, number: Int) -> Bool {
  tab.texts(css(".unsaved-trouble p")) == [
    "Nothing was saved. Card 1 was handed over, and card {number} now has that flight.",
    "You typed: “Wing dropped”",
  ]
}

test "Troubled saves nothing on a card that was handed over, and the phone says where it belongs" {
  set_time_limit(120s)
  play(() => {
    club = example_club(pilots: ["Ann", "Bo", "Cy"])
    tab = phone_without_signal(club)
    club.record(club.hand_over(1, to: "Bo"), :clean)
    press_troubled(tab)
    story = club.crew.send(Server.flight_log.story(1))
    expect story.card.status is :scrubbed and story.card.reason == "Handed over as card 2."
    expect not story.events.any(happened => happened.is_note)

    wait(1m)
    expect says_unsaved(tab, 2)
    report_on_own_page(tab, 2)
    expect club.statuses() == [:scrubbed, :troubled]
    expect club.crew.send(Server.pilots.list()).all(flown => flown.flights == 0)
    expect club.crew.send(Server.chart.get()) is some(proven) and proven.ladders[1].best is none
  })
}

test "each unsaved Troubled has its own notice, and none is left for whoever signs in next" {
  set_time_limit(120s)
  play(() => {
    club = example_club(pilots: ["Ann", "Bo", "Cy"])
    _ = joined("sam")
    _ = club.issue(at(6, 0.5, 20), wind: 0)
    tab = club.engineer.open_tab("/field")
    for i, (pilot_name, note) in [("Bo", "Wing dropped"), ("Cy", "Chain slipped")] {
      tab.set_network(:offline)
      _ = club.hand_over(i + 1, to: pilot_name)
      tab.type("Notes", note)
      tab.click("Troubled")
      tab.set_network(:ok)
      wait(15s)
    }

    expect club.statuses() == [:scrubbed, :scrubbed, :open]
    expect tab.texts(css(".unsaved-trouble a")) == ["Go to card 2", "Go to card 3"]
    tab.click(css("#unsaved-1 button"))
    expect tab.texts(css(".unsaved-trouble p")) == [
      "Nothing was saved. Card 2 was handed over, and card 3 now has that flight.",
      "You typed: “Chain slipped”",
    ]

    tab.click("Your account")
    expect tab.has_text(css("body"), "Chain slipped")
    tab.click("Sign out")
    sign_in_by_form(tab, "sam", "a-password")
    expect tab.has_text(css("main"), "You're a supporter.")
    expect not tab.has_text(css("body"), "Chain slipped")
  })
}

test "a late Scrub of a card that was handed over is refused, and leaves the new card open" {
  play(() => {
    club = example_club(pilots: ["Ann", "Bo", "Cy"])
    tab = phone_without_signal(club)
    _ = club.hand_over(1, to: "Bo")
    tab.type("Notes", "Too gusty")
    tab.click("Scrub it, not flown")
    wait(3s)
    tab.set_network(:ok)
    expect becomes_true(10s, () => tab.has_text(css("body"), "Card 1 has been scrubbed."))
    expect not stories(club)[0].events.any(happened => happened.is_note)
    expect club.statuses() == [:scrubbed, :open]

    club.record(2, :clean)
    for outcome in [field.Outcome.clean, field.Outcome.scrubbed] {
      expect club.record(2, outcome) fails e
        and e.message == "Card 2 has already been recorded as clean."
    }
  })
}

test "a late Troubled is saved if its card wasn't handed over, and any card's own page takes one" {
  play(() => {
    club = example_club(pilots: ["Ann", "Bo"])
    tab = phone_without_signal(club)
    club.record(1, :clean)
    press_troubled(tab)
    expect club.statuses() == [:troubled] and not tab.has_text(css("body"), "Nothing was saved")

    _ = club.hand_over(club.issue(at(6, 0.5, 20), wind: 0), to: "Bo")
    report_on_own_page(tab, 2)
    expect club.statuses() == [:troubled, :troubled, :open]
  })
}

type Since = nothing | flown | scrubbed | withdrawn | trouble_on_the_first | flown_and_next_issued

test "whatever has happened since a hand-over, a late Troubled changes no card, and is their stop" {
  set_time_limit(5m)
  play(() => {
    club = example_club(pilots: ["Ann", "Bo", "Cy"])
    tab = phone_without_signal(club)
    var last = club.hand_over(1, to: "Bo")
    if each(false, true) { last = club.hand_over(2, to: "Cy") }
    since = Since.all[each(0..Since.all.size)]
    match since {
      :nothing => {}
      :flown | :flown_and_next_issued => club.record(last, :clean)
      :scrubbed => club.record(last, :scrubbed)
      :withdrawn => { _ = club.change("Elevator") }
      :trouble_on_the_first => club.report(1)
    }

    if since is :flown_and_next_issued { _ = club.issue(at(6, 0.5, 20)) }
    before = stories(club)
    press_troubled(tab)
    expect stories(club) == before
    expect says_unsaved(tab, last) and tab.texts(css("#notices, .form-error")).join("") == ""

    if club.crew.send(Server.cards.latest()).open is some(card) {
      tab.click("Clean")
      expect club.statuses()[card.number - 1] is :clean
    }

    tab.click("Go to card {last}")
    expect tab.address() == "/log/{last}" and says_unsaved(tab, last)
    tab.click("Dismiss")
    expect not tab.has_text(css("body"), "Wing dropped")
  })
}

fn stories(club: Club) -> List<Story> {
  List.filled_by(club.statuses().size, i => club.crew.send(Server.flight_log.story(i + 1)))
}

test "a Troubled that's overtaken by a hand-over is stopped, with or without a note" {
  play(() => {
    club = example_club(pilots: ["Ann", "Bo"])
    _ = club.issue(at(6, 0.5, 20))
    tab = club.crew.open_tab("/field")
    note: Text = each("Wing dropped", " ")
    tab.type("Notes", note)
    tab.set_network(:late_request(1s))
    tab.click("Troubled")
    _ = club.hand_over(1, to: "Bo")
    wait(10s)
    expect club.statuses() == [:scrubbed, :open]
    expect tab.has_text(css("body"), "card 2 now has that flight.")
    expect tab.has_text(css("body"), "You typed") == not note.is_blank()
    tab.click("Clean")
    expect club.statuses() == [:scrubbed, :clean]
  })
}

test "if Troubled is pressed just as its card is handed over, just one of those happens" {
  play(() => {
    club = example_club(pilots: ["Ann", "Bo"])
    card = Seen.of(club.issue(at(6, 0.5, 20)))
    handing = each(0, 1)
    simulate(only: [], () => {
      replies = tasks.map_index(2, i => if i == handing {
        club.crew.post_call(Server.field.hand_over(card, club.pilot_id("Bo")))
      } else {
        club.engineer.post_call(Server.field.record(card, :troubled, "Wing dropped", :field))
      })

      if replies[handing].status() == 200 {
        expect club.statuses() == [:scrubbed, :open]
      } else {
        expect club.statuses() == [:troubled]
      }
    })
  })
}

test "a page from an earlier release is refused Troubled on a card that was handed over" {
  play(() => {
    club = example_club(pilots: ["Ann", "Bo"])
    _ = club.hand_over(club.issue(at(6, 0.5, 20)), to: "Bo")
    expect club.crew.send(Server.field.record(Seen.of(1), :troubled, "Wing dropped")) fails e
      and e.message.starts_with("Nothing was saved, since card 1 was handed over.")
    expect club.crew.send(Server.field.record(Seen.of(2), :troubled, "Wing dropped")) is :saved
    expect club.statuses() == [:scrubbed, :troubled]
  })
}

test "on a phone, the notice of unsaved trouble comes into view, and a long note fits" {
  set_time_limit(120s)
  play(() => {
    club = example_club(pilots: ["Ann", "Bo"])
    tab = phone_without_signal(club)
    tab.resize(390, 800)
    _ = club.hand_over(1, to: "Bo")
    tab.paste("Notes", "x".repeat(1_000))
    tab.scroll_by(css(".outcomes"), 0.0, 300.0)
    tab.click("Troubled")
    tab.set_network(:ok)
    wait(10s)
    bar = tab.bounding_box(css(".shell > header"))
    expect bar.y + bar.height <= tab.bounding_box(css(".unsaved-trouble")).y < 200.0
    expect not tab.overflows_horizontally(css("html"))
  })
}
