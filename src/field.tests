import tasks
import server/scenarios { kill, start }
import ../share/ladders { at, step }
import ../share/status { Status }
import ./cards
import ./club { Club, example_club, new_club }
import ./main { play }
import ./people { invited }
import ./changes

with scenarios

test "a card that the rules don't allow is refused, with the reason" {
  play(() => {
    club = new_club()
    expect club.issue(at(7, 1, 50)) fails e and e.message.contains("more than one step")
    expect club.issue(at(6, 0.7, 50)) fails e and e.message.contains("isn't on the ladders")
    expect club.issue(at(6, 1, 50), wind: 3.5) fails e
      and e.message.contains("3 m/s of wind at most")
    club.record(club.issue(at(6, 0.5, 50)), :troubled)
    expect club.issue(at(6, 1, 50)) fails e and e.message.contains("trouble on card 1")
  })
}

test "a flight keeps to the wind limits of the steps that it passes through" {
  play(() => {
    club = example_club()
    club.edit_ladder(:height, steps => { steps[1].max_wind = 1 })
    club.fly_cleanly([at(6, 0.5, 20)])
    expect club.issue(at(6, 1, 20), wind: 1.1) fails e
      and e.message == "That flight may have 1 m/s of wind at most."
    expect club.offered(wind: 1.1) == [at(6.5, 0.3, 20), at(6, 0.3, 50), at(6, 0.3, 20)]

    number = club.issue(at(6, 1, 20), wind: 1)
    expect club.crew.send(Server.cards.latest()).open?.max_wind == 1

    // An offer comes down past the strict step, and doesn't stop on a looser one above it.
    club.record(number, :clean)
    club.fly_cleanly([at(6, 1, 50)])
    expect club.offered(wind: 1.1) == [at(6.5, 0.3, 50), at(6, 0.3, 100), at(6, 0.3, 50)]
  })
}

test "a card is recorded once, and trouble needs a note" {
  play(() => {
    club = new_club()
    expect club.record(1, :clean) fails e and e.message == "There's no card 1."
    number = club.issue(at(7, 0.5, 50))
    expect club.record(number, :troubled, note: " ") fails e and e.message == "Say what went wrong."
    club.record(number, :troubled)
    expect club.record(number, :clean) fails e
      and e.message == "Card 1 has already been recorded as troubled."
  })
}

test "trouble that's found later stops a flight counting, and withdraws a card that builds on it" {
  play(() => {
    club = new_club()
    club.fly_cleanly([at(7, 0.5, 50), at(6, 1, 50), at(6, 0.5, 100)])
    number = club.issue(at(8, 0.5, 50))
    club.report(2)
    expect club.issue(at(6, 0.5, 50)) fails e and e.message.contains("Card 4 is already open")
    club.report(1)
    expect club.record(number, :clean) fails e and e.message.contains("withdrawn")
    expect club.issue(at(8, 0.5, 50)) fails e and e.message.contains("trouble on card 1")
  })
}

// With no screen, the call is from an earlier release's page.
test "a result is saved from any screen, and so is late trouble, however its card had ended" {
  set_time_limit(120s)
  play(() => {
    club = new_club()
    screen: Screen? = each(none, :field, :own_page)
    (outcome, status): (Outcome?, Status) =
      each((none, :withdrawn), (:clean, :clean), (:troubled, :troubled), (:scrubbed, :scrubbed))

    card = Seen.of(club.issue(at(7, 0.5, 50)))
    if outcome is some(pressed) {
      expect club.crew.send(Server.field.record(card, pressed, "At first.", screen)) is :saved
    } else {
      _ = club.change("Chain")
    }

    expect club.statuses() == [status]

    _ = club.change("Chain")
    club.fly_cleanly([at(6, 1, 50)])
    _ = club.issue(at(7, 1, 50))
    expect club.crew.send(Server.field.record(card, :troubled, "A crack.", screen)) is :saved
    expect club.statuses() == [:troubled, :clean, :withdrawn]
    _ = club.issue(at(7, 0.5, 50))
    first: List<Text> = if status is :troubled { ["At first."] } else { [] }
    expect club.crew.send(Server.cards.latest()).cautions.map(it => it.notes)
      == [first + ["A crack."]]
  })
}

// Cards 1 to 3 are clean, and card 4 is the first at 1 m.
fn club_at_one_meter(outcome: Outcome) -> Club {
  club = example_club()
  club.fly_cleanly([at(6.5, 0.3, 20), at(7, 0.3, 20), at(7, 0.5, 20)])
  club.record(club.issue(at(7, 1, 20)), outcome)
  club
}

test "slowing down doesn't get round trouble at a new height" {
  play(() => {
    club = club_at_one_meter(:troubled)
    club.fly_cleanly([at(6, 1, 20)])
    expect club.offered().all(point => point.height <= 1)
    expect club.issue(at(6, 2, 20)) fails e and e.message.contains("trouble on card 4")
    for point in [at(6, 1, 50), at(7.5, 0.5, 20)] { club.record(club.issue(point), :scrubbed) }
    club.fly_cleanly([at(7, 1, 20)])
    expect club.issue(at(6, 2, 20)) succeeds
  })
}

test "a late report withdraws an open card that's then above a cap" {
  play(() => {
    club = club_at_one_meter(:clean)
    club.fly_cleanly([at(6, 1, 20)])
    _ = club.issue(at(6, 2, 20))
    expect club.crew.send(Server.cards.latest()).open?.builds_on == 5
    club.report(4)
    expect club.statuses()[3..] == [:troubled, :clean, :withdrawn]
  })
}

test "a cap is no lower than the highest step that a flight which counts has reached" {
  play(() => {
    club = example_club()
    club.fly_cleanly([at(6, 0.5, 20), at(6, 1, 20), at(6, 2, 20), at(6.5, 0.3, 20)])
    club.record(club.issue(at(6.5, 0.5, 20)), :troubled)
    expect club.issue(at(6, 3, 20)) fails e and e.message.contains("trouble on card 5")
    expect club.issue(at(6, 2, 50)) succeeds
  })
}

test "a card with nothing new sets no cap" {
  play(() => {
    club = club_at_one_meter(:clean)
    club.record(club.issue(at(7, 1, 20)), :troubled)
    club.fly_cleanly([at(6, 1, 20), at(6, 2, 20), at(6, 2, 50)])
  })
}

test "a change can lower a cap, but doesn't withdraw a card that didn't depend on its part" {
  play(() => {
    club = example_club()
    club.fly_cleanly([at(6.5, 0.3, 20), at(6, 0.5, 20), at(6, 1, 20), at(6, 1, 50)])
    club.fly_cleanly([at(6, 1, 100), at(6, 2, 100), at(6, 1, 20), at(6.5, 0.3, 20)])
    club.record(club.issue(at(6.5, 0.5, 20)), :troubled)
    open = club.issue(at(6, 2, 20))

    // Only a flight that needed the rudder had reached 2 m.
    expect club.change("Rudder") == changes.Withdrawal { results: [5, 6] }
    club.record(open, :scrubbed)
    expect club.issue(at(6, 2, 20)) fails e and e.message.contains("trouble on card 9")
  })
}

test "two troubles can each cap the other's retry, until a change withdraws one" {
  play(() => {
    club = club_at_one_meter(:clean)
    club.fly_cleanly([at(6, 1, 20), at(6, 2, 20), at(6.5, 2, 20)])
    _ = club.change("Main spar")
    for number in [4, 7] { club.report(number) }
    club.fly_cleanly([at(6, 0.5, 20), at(6, 1, 20), at(6.5, 1, 20)])
    expect club.issue(at(7, 1, 20)) fails e and e.message.contains("trouble on card 7")
    expect club.issue(at(6.5, 2, 20)) fails e and e.message.contains("trouble on card 4")
    expect club.change("Propeller").results == [4]
    expect club.issue(at(6.5, 2, 20)) succeeds
  })
}

test "flights from before trouble was found don't clear it" {
  play(() => {
    club = new_club()
    club.fly_cleanly([at(7, 0.5, 50), at(7, 1, 50)])
    _ = club.issue(at(7, 2, 50))
    club.report(1)
    expect club.issue(at(7, 2, 50)) fails e and e.message.contains("trouble on card 1")
    club.fly_cleanly([at(7, 0.5, 50), at(7, 2, 50)])
  })
}

test "a card that was open when trouble was reported counts, but doesn't clear it" {
  play(() => {
    club = example_club()
    (hop, past) = (at(6, 0.5, 20), at(6, 1, 20))
    club.record(club.issue(hop), :scrubbed)
    _ = club.issue(hop)
    club.report(1)
    club.record(2, :clean)
    expect club.statuses() == [:troubled, :clean]
    expect club.issue(past) fails e and e.message.contains("trouble on card 1")
    club.fly_cleanly([hop])
    expect club.statuses() == [:cleared, :clean, :clean]
    expect club.issue(past) == 4
  })
}

test "trouble that's reported after a change holds cards back, however its card had ended" {
  play(() => {
    club = new_club()
    (hop, past) = (at(7, 0.5, 50), at(7, 1, 50))
    _ = club.issue(hop)
    outcome: Outcome? = each(none, :clean, :troubled, :scrubbed)
    if outcome is some(recorded) { club.record(1, recorded) }
    _ = club.change("Chain")
    club.fly_cleanly([at(6, 1, 50)])
    open = club.issue(past)

    club.report(1)
    expect club.record(open, :clean) fails e and e.message.contains("withdrawn")
    _ = club.change("Rudder")
    expect club.issue(past) fails e and e.message.contains("trouble on card 1")

    if each(false, true) {
      club.fly_cleanly([hop])
    } else {
      expect club.change("Chain").results == [1]
    }

    expect club.issue(past) succeeds
  })
}

test "a new report counts, even on a card whose earlier trouble was cleared" {
  play(() => {
    club = new_club()
    (hop, past) = (at(7, 0.5, 50), at(8, 0.5, 50))
    club.record(club.issue(hop), :troubled)
    for _ in 0..2 {
      club.fly_cleanly([hop])
      open = club.issue(past)
      club.report(1)
      expect club.record(open, :clean) fails e and e.message.contains("withdrawn")
      expect club.issue(past) fails e and e.message.contains("trouble on card 1")
    }
  })
}

test "naming a part doesn't let a change from before a report withdraw it" {
  play(() => {
    club = new_club()
    club.fly_cleanly([at(7, 0.5, 50), at(6, 1, 50)])
    is_changed_first = each(false, true)
    if is_changed_first { _ = club.change("Saddle") }
    club.report(1)
    if not is_changed_first { _ = club.change("Saddle") }
    club.set_ladder(:speed, [step(6, 4), step(7, 4, ["Saddle"])])
    if is_changed_first {
      expect club.issue(at(7, 1, 50)) fails e and e.message.contains("trouble on card 1")
    } else {
      expect club.issue(at(7, 1, 50)) == 3
    }
  })
}

test "naming a part doesn't let a change from before a troubled flight withdraw it" {
  play(() => {
    club = new_club()
    club.fly_cleanly([at(6, 1, 50)])
    number = club.issue(at(7, 0.5, 50))

    // No step names the saddle yet, so the card stays open.
    _ = club.change("Saddle")
    club.record(number, :troubled, note: "The new saddle slipped.")
    club.set_ladder(:speed, [step(6, 4), step(7, 4, ["Saddle"])])
    expect club.issue(at(7, 1, 50)) fails e and e.message.contains("trouble on card 2")
    expect club.change("Saddle").results == [2]
    expect club.issue(at(7, 1, 50)) == 3
  })
}

test "if two people record a card at once and disagree, trouble wins" {
  play(() => {
    club = new_club()
    card = Seen.of(club.issue(at(7, 0.5, 50)))
    outcomes = each([Outcome.clean, Outcome.troubled], [Outcome.troubled, Outcome.clean])
    crew = [copy club.crew, copy club.engineer]
    simulate(only: [], () => {
      _ = tasks.map_index(
        2,
        i => crew[i].post_call(Server.field.record(card, outcomes[i], "Hm.", :field)),
      )
      expect club.issue(at(8, 0.5, 50)) fails e and e.message.contains("trouble on card 1")
    })
  })
}

test "if trouble is reported just as a card past it is asked for, that card isn't left open" {
  play(() => {
    club = new_club()
    club.fly_cleanly([at(7, 0.5, 50), at(6, 1, 50)])
    _ = club.change("Chain")
    first = each(0, 1)
    simulate(only: [], () => {
      replies = tasks.map_index(2, i => if i == first {
        club.engineer.post_call(Server.field.record(Seen.of(1), :troubled, "A crack.", :own_page))
      } else {
        club.crew.post_call(Server.field.issue(at(7, 1, 50), 1, club.pilot_id("Pia")))
      })

      expect replies[first].status() == 200
      expect replies[1 - first].status() == 200 or replies[1 - first].contains("trouble on card 1")
      expect club.crew.send(Server.cards.latest()).open is none
    })
  })
}

test "changing a ladder withdraws the open card, but saving it as it was doesn't" {
  play(() => {
    club = new_club()
    first = club.issue(at(7, 0.5, 50))
    club.set_ladder(:speed, ladders.sample_ladders().speed.steps)
    club.record(first, :clean)
    second = club.issue(at(8, 0.5, 50))
    club.set_ladder(:speed, [step(7, 4), step(7.5, 4), step(8, 4)])
    expect club.record(second, :clean) fails e and e.message.contains("withdrawn")
  })
}

test "three people ask for a card at once, and one is issued" {
  play(() => {
    club = new_club()
    crew = [copy club.crew, copy club.engineer, invited("lee", :crew).0]
    simulate(only: [], () => {
      asking = Server.field.issue(at(7, 0.5, 50), 1, club.pilot_id("Pia"))
      replies = tasks.map_index(crew.size, i => crew[i].post_call(asking))
      expect replies.count(reply => reply.status() == 200) == 1
      expect replies.count(reply => reply.contains("Card 1 is already open")) == 2
    })
  })
}

test "a card is issued once and outlasts a restart, even if the server or its disk fails" {
  play(() => {
    club = new_club()
    same_call = club.crew.with_header("idempotency-key", "first-card")
    asking = Server.field.issue(at(7, 0.5, 50), 1, club.pilot_id("Pia"))
    _ = simulate(() => same_call.post_call(asking))
    expect same_call.send(asking) == 1
    kill()
    start([])
    club.record(1, :clean)
    expect club.issue(at(8, 0.5, 50)) == 2
  })
}
