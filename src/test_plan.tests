import test_tabs { css, role }
import server/scenarios { wait }
import ../share/ladders { at, step, Tenths }
import ./account { signed_in }
import ./cards
import ./club { example_club, new_club }
import ./main { play }
import ./parts
import ./field

with scenarios

test "the engineer sets a ladder, and is told of a step that's out of order" with test_tabs {
  play(() => {
    engineer = signed_in("admin")
    _ = engineer.send(Server.parts.add("Spar"))
    tab = engineer.open_tab("/ladders")
    tab.click("Edit the height ladder")
    tab.type("Height of start", "0.5")
    tab.type("Wind limit of start", "4")
    tab.click("Add a step after start")
    tab.type("Height of step 1", "0.5")
    tab.type("Parts of step 1", "sp")
    tab.click(role(:option, name: "Spar"))
    tab.click("Save ladder")
    expect tab.is_visible("Enter more than 0.5 m.")
    tab.type("Height of step 1", "1.5")
    tab.click("Save ladder")
    expect tab.texts(css(".height .amount")) == ["1.5 m", "0.5 m"]
    expect tab.texts(css(".height small")) == ["Step 1 · wind to 4 m/s", "Start · wind to 4 m/s"]
    expect tab.texts(css(".height li:first-child .badge")) == ["Spar"]
  })
}

fn unpicked(step_name: Str, text: Str) -> Text {
  "{step_name} has “{text}” typed in its Parts, but not picked. Pick it from the list, or delete it."
}

test "a ladder isn't saved while a part is typed in it but not picked" with test_tabs {
  play(() => {
    club = example_club()
    club.fly_cleanly([at(6, 0.5, 20), at(6, 1, 20)])
    _ = club.issue(at(6.5, 0.3, 20))
    before = club.engineer.send(Server.test_plan.get())
    tab = club.engineer.open_tab("/ladders/height")
    tab.type("Wind limit of step 4", "1")
    for text in ["Rudder", "Tail boom"] {
      tab.type("Parts of step 2", text)
      if text == "Rudder" { tab.click("Save ladder") } else { tab.press("enter") }
      expect club.engineer.send(Server.test_plan.get()) == before and club.statuses()[2] is :open
      expect tab.is_visible(unpicked("Step 2", text))
      expect tab.value("Wind limit of step 4") == "1" and tab.value("Parts of step 2") == text
    }

    tab.type("Parts of step 2", "Rudder")
    tab.press("enter")
    tab.click("Save ladder")
    expect club.statuses()[2] is :withdrawn
    expect tab.texts(css(".height small"))[0] == "Step 4 · wind to 1 m/s"
    expect club.change("Rudder").results == [2] and club.statuses()[0] is :clean
  })
}

type Place = Int where 0 <= it < 5

table Typing | text: Str   | is_a_name: Bool {
  a_part     | "Rudder"    | true
  half_a_one | "prop"      | true
  no_part    | "Tail boom" | true
  spaces     | " \u{a0} "  | false
  nothing    | ""          | false
}

type Editing =
  | enter(Place, Typing)
  | pick(Place)
  | add_after(Place)
  | remove(Place)
  | save(by_enter: Bool)

type Edits = List<Editing> where it.size <= 8

test "after any edits, a ladder is saved exactly when no step has unpicked text" (edits: Edits)
    with test_tabs {
  set_time_limit(5m)
  play(() => {
    club = example_club()
    tab = club.engineer.open_tab("/ladders/distance")
    tab.type("Wind limit of step 5", "1")
    before = club.engineer.send(Server.test_plan.get())

    // What's in each step's Parts. No edit reaches the top step.
    var typed = List.filled(6, Typing.nothing)
    for editing in edits + [:save(false)] {
      position = match editing {
        :enter(place, _) | :pick(place) | :add_after(place) | :remove(place) => place
        :save(_) => 0
      }

      if position > 0 and position >= typed.size - 1 { continue }
      name: Text = if position == 0 { "start" } else { "step {position}" }
      match editing {
        :enter(_, typing) => {
          tab.type("Parts of {name}", typing.text)
          typed[position] = typing
        }
        :pick(_) => {
          tab.type("Parts of {name}", "Wing skin")
          tab.press("enter")
          tab.press("backspace")
          typed[position] = :nothing
        }
        :add_after(_) => {
          figures = [name, "step {position + 1}"].map(it => tab.value("Distance of {it}"))
          halfway =
            figures.sum(figure => Tenths.read(figure)?.units else panic("it's a figure")) / 2
          tab.click("Add a step after {name}")
          tab.type("Distance of step {position + 1}", "{Tenths.units(halfway)}")
          typed.insert(position + 1, :nothing)
        }
        :remove(_) => if typed.size > 2 {
          tab.click("Remove {name}")
          _ = typed.remove(position)
        }
        :save(by_enter) => {
          if by_enter {
            tab.press_in("Distance of start", "enter")
          } else {
            tab.click("Save ladder")
          }

          first = typed.find_where(typing => typing.is_a_name)
          expect (club.engineer.send(Server.test_plan.get()) == before) == (first is not none)
          refused = first else return
          step_name: Text = if refused == 0 { "Start" } else { "Step {refused}" }
          expect tab.texts(css(".form-error, .field-error"))
            == [unpicked(step_name, typed[refused].text)]
          expect tab.value("Wind limit of step {typed.size - 1}") == "1"
        }
      }

      wait(1s)
    }
  })
}

test "a ladder that makes no sense is refused" {
  play(() => {
    club = new_club()
    expect club.set_ladder(:speed, []) fails e and e.message == "A ladder needs a starting level."
    expect club.set_ladder(:speed, [step(6, 3, ["Sail"])]) fails e and e.message.contains("removed")
    expect club.set_ladder(:speed, [step(6, 3, ["Spar", "Spar"])]) fails e
      and e.message.contains("twice")
    tall = List.filled_by(17, i => step(ladders.Tenths.units(i), 3))
    expect club.set_ladder(:speed, tall) fails e and e.message.contains("16 steps at most")
    club.set_ladder(:speed, tall[..16])
  })
}

test "the crew can't edit a ladder, and nor can a screen that's out of date" with test_tabs {
  play(() => {
    club = new_club()
    tab = club.crew.open_tab("/ladders")
    expect tab.texts(css(".speed .amount")) == ["8 m/s", "7 m/s", "6 m/s"]
    expect not tab.is_visible("Edit the speed ladder")
    from_blank = Edit.of(LadderForm { steps: [] }, LadderForm { steps: [step(9, 9)] })
    expect club.crew.send(Server.test_plan.save(:speed, from_blank)) fails e
      and e.kind is :forbidden
    expect club.engineer.send(Server.test_plan.save(:speed, from_blank)) fails e
      and e.code == "changed_elsewhere"
  })
}

test "the engineer removes one step and puts another between two" with test_tabs {
  play(() => {
    tab = new_club().engineer.open_tab("/ladders/distance")
    tab.click("Remove step 2")
    tab.click("Add a step after start")
    tab.type("Distance of step 1", "75")
    tab.click("Save ladder")
    expect tab.texts(css(".distance .amount")) == ["400 m", "100 m", "75 m", "50 m"]
    expect tab.texts(css(".distance li:nth-child(2) .badge")) == ["Rudder"]
  })
}

test "a removed step's parts join the next step up, and the top step's go with it" with test_tabs {
  play(() => {
    club = example_club()
    tab = club.engineer.open_tab("/ladders/height")
    tab.click("Remove step 1")
    expect tab.value("Height of step 1") == "1.0"
    expect tab.has_text(css(".step:nth-of-type(2) .parts"), "Elevator")
    tab.click("Save ladder")
    club.fly_cleanly([at(6, 1, 20)])
    expect club.change("Elevator").results == [1]

    tab.visit("/ladders/distance")
    tab.click("Remove step 5")
    tab.click("Save ladder")
    expect tab.texts(css(".distance .amount"))[0] == "400 m"
    expect tab.texts(css(".distance .badge")) == ["Drive chain", "Rudder"]
  })
}

test "a removed step's wind limit goes with it, though its parts stay" with test_tabs {
  play(() => {
    club = example_club(pilots: ["Ann", "Bo", "Cy"])
    club.edit_ladder(:height, steps => { steps[1].max_wind = 1 })
    club.record(club.issue(at(6, 0.5, 20), wind: 0), :clean)
    expect club.issue(at(6, 1, 20), wind: 2.5) fails e
      and e.message == "That flight may have 1 m/s of wind at most."

    tab = club.engineer.open_tab("/ladders/height")
    tab.click("Remove step 1")
    tab.click("Save ladder")
    expect club.issue(at(6, 1, 20), wind: 2.5) == 2
    card = club.crew.send(Server.cards.latest()).open else panic("it was just issued")
    expect card.max_wind == 2.5 and card.parts == ["Elevator", "Landing gear", "Main spar"]
  })
}

test "a part that has moved up a step can be taken off by hand" with test_tabs {
  play(() => {
    tab = new_club().engineer.open_tab("/ladders/height")
    tab.click("Remove step 1")
    tab.press_in("Parts of step 1", "backspace")
    tab.click("Save ladder")
    expect tab.texts(css(".height .badge")) == ["Elevator"]
  })
}

test "whichever steps are removed, a flight on the rest needs the same parts" with test_tabs {
  set_time_limit(120s)
  play(() => {
    club = new_club()
    var steps: List<Step> = [
      step(1, 3, ["Saddle"]),
      step(2, 3, ["Spar", "Rudder"]),
      step(3, 3, ["Spar", "Elevator"]),
      step(4, 3),
    ]

    club.set_ladder(:height, steps)
    before = club.engineer.send(Server.test_plan.get())
    tab = club.engineer.open_tab("/ladders/height")
    for i in [each(0..4), each(0..3)] {
      tab.click(if i == 0 { "Remove start" } else { "Remove step {i}" })
      _ = steps.remove(i)
      wait(1s)
    }

    tab.click("Save ladder")
    after = club.engineer.send(Server.test_plan.get())
    expect after.height.steps.map(it => it.amount) == steps.map(it => it.amount)
    for kept in steps {
      flight = at(6, kept.amount, 50)
      expect after.parts_for(flight).sorted() == before.parts_for(flight).sorted()
    }
  })
}

test "trouble that's beyond any ladder sets no cap" {
  play(() => {
    club = example_club()
    club.fly_cleanly([at(6.5, 0.3, 20)])
    club.record(club.issue(at(6.5, 0.5, 20)), :troubled)
    club.fly_cleanly([at(6, 0.5, 20)])
    expect club.issue(at(6, 1, 20)) fails e and e.message.contains("trouble on card 2")
    club.edit_ladder(:speed, steps => steps.truncate(1))
    expect club.issue(at(6, 1, 20)) == 4
    expect club.statuses()[1] is :troubled
  })
}

test "a starting level can't be raised above uncleared trouble" {
  play(() => {
    club = example_club()
    club.record(club.issue(at(6, 0.5, 20)), :troubled)
    expect club.edit_ladder(:speed, steps => { steps[0].amount = 6.2 }) fails e
      and e.message.starts_with("Card 1 has uncleared trouble at 6 m/s.")
    club.fly_cleanly([at(6, 0.5, 20)])
    club.edit_ladder(:speed, steps => { steps[0].amount = 6.2 })
  })
}

test "trouble that's reported between steps is flown again at the higher, which is its cap" {
  play(() => {
    club = example_club()
    club.fly_cleanly([at(6.5, 0.3, 20), at(6.5, 0.5, 20)])
    club.edit_ladder(:height, steps => { steps[1].amount = 0.7 })
    club.report(2)
    expect club.offered()[0] == at(6.5, 0.7, 20)
    club.fly_cleanly([at(6, 0.7, 20)])
    expect club.issue(at(6, 1, 20)) fails e and e.message.contains("trouble on card 2")

    // Its ladder can't be changed without putting the step back, but another can.
    expect club.edit_ladder(:height, steps => { steps[4].max_wind = 1 }) fails e
      and e.message.starts_with("Card 2 has uncleared trouble at 0.5 m.")
    club.edit_ladder(:height, _ => {})
    club.edit_ladder(:speed, steps => { steps[4].max_wind = 1 })
  })
}

test "an edit can't move a retry beyond its trouble, but can cut a ladder off" with test_tabs {
  play(() => {
    club = example_club()
    club.fly_cleanly([at(6, 0.3, 50), at(6, 0.3, 100), at(6, 0.3, 200)])
    club.record(club.issue(at(6, 0.3, 400)), :troubled)
    refusal =
      "Card 4 has uncleared trouble at 400 m. Keep a step there, or end the ladder below it."
    tab = club.engineer.open_tab("/ladders/distance")
    tab.click("Remove step 4")
    tab.click("Save ladder")
    expect tab.is_visible(refusal)
    expect club.edit_ladder(:distance, steps => { steps[4].amount = 600 }) fails e
      and e.message == refusal

    tab.click("Remove step 4")
    tab.click("Save ladder")
    expect tab.texts(css(".distance .amount"))[0] == "200 m"
    expect club.crew.send(Server.field.offers(0, club.pilot_id("Pia")))
      .all(offer => offer.purpose is not :retry(_))
    tab.visit("/")
    trouble = css(".outlook > :last-child p")
    expect tab.texts(trouble) == ["Card 4: 6 m/s, 0.3 m up, 400 m, which is beyond the ladders"]

    expect club.edit_ladder(:distance, steps => steps.push(step(800, 2))) fails e
      and e.message == refusal
    club.edit_ladder(:distance, steps => steps.extend([step(400, 2), step(800, 2)]))
    retry = club.crew.send(Server.field.offers(0, club.pilot_id("Pia")))[0]
    expect retry.purpose is :retry(4) and retry.point == at(6, 0.3, 400)
    tab.reload()
    expect tab.texts(trouble) == ["Card 4: 6 m/s, 0.3 m up, 400 m"]
  })
}
