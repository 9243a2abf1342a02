import tasks
import test_tabs { css }
import server/scenarios { becomes_true }
import ../share/ladders { at }
import ./account { joined, signed_in }
import ./club { example_club }
import ./field
import ./flight_log
import ./main { play }
import ./people { invited }

with scenarios

test "the engineer adds, renames, retires and brings back pilots" with test_tabs {
  play(() => {
    tab = signed_in("admin").open_tab("/pilots")
    expect tab.has_text(css("main"), "No pilots yet")
    for name in ["Bo", " cy ", "Ann", "ann"] {
      tab.type("New pilot", name)
      tab.click("Add pilot")
    }

    expect tab.is_visible("There's already a pilot called Ann.")
    expect tab.texts(css(".pilot-name")) == ["Ann", "Bo", "cy"]

    // A retired pilot's name is still taken.
    tab.click("Retire Ann")
    expect tab.texts(css("tbody tr > :first-child")) == ["Ann Retired", "Bo", "cy"]
    tab.click("Rename Bo")
    tab.type("Name", "ANN")
    tab.click("Save name")
    expect tab.has_text(css("dialog"), "There's already a pilot called Ann.")
    tab.type("Name", "BO")
    tab.click("Save name")
    tab.click("Bring back Ann")
    expect tab.texts(css("tbody tr > :first-child")) == ["Ann", "BO", "cy"]
  })
}

test "a pilot's name has 1 to 60 characters" with test_tabs {
  play(() => {
    tab = signed_in("admin").open_tab("/pilots")
    for name in ["é".repeat(61), "\u{a0}", "\u{feff}", "é".repeat(60)] {
      tab.type("New pilot", name)
      tab.click("Add pilot")
    }

    expect tab.texts(css(".pilot-name")) == ["é".repeat(60)]
  })
}

test "the crew can read the roster but not change it, and a supporter can't read it"
    with test_tabs {
  play(() => {
    ((crew, _), supporter) = (invited("kim", :crew), joined("sam"))
    id = signed_in("admin").send(Server.pilots.add("Ann"))
    tab = crew.open_tab("/pilots")
    expect tab.texts(css(".pilot-name")) == ["Ann"]
    expect not tab.is_visible("Add pilot") and tab.count(css("tbody button")) == 0
    expect crew.send(Server.pilots.add("Cy")) fails e and e.kind is :forbidden
    expect crew.send(Server.pilots.rename(id, Edit.of("Ann", "Anna"))) fails e
      and e.kind is :forbidden
    for is_retired in [true, false] {
      expect crew.send(Server.pilots.set_retired(id, is_retired)) fails e and e.kind is :forbidden
    }

    expect supporter.send(Server.pilots.list()) fails e and e.kind is :forbidden
    expect supporter.open_tab("/pilots").has_text(css("h1"), "Only the crew can see this.")
  })
}

test "if two engineers add one name at once, it's added once" {
  play(() => {
    engineers = [signed_in("admin"), invited("lee", :engineer).0]
    names: List<PilotName> = ["Ann", "ANN"]
    simulate(only: [], () => {
      replies = tasks.map_index(2, i => engineers[i].post_call(Server.pilots.add(names[i])))
      expect replies.count(reply => reply.status() == 200) == 1
      expect engineers[0].send(Server.pilots.list()).size == 1
    })
  })
}

test "a card keeps the name that it was issued with, and goes if its pilot is retired"
    with test_tabs {
  play(() => {
    club = example_club(pilots: ["Ann", "Bo"])
    club.fly_cleanly([at(6, 0.5, 20)])
    _ = club.engineer.send(Server.pilots.rename(club.pilot_id("Ann"), Edit.of("Ann", "Anna")))
    _ = club.issue(at(6, 1, 20))
    expect club.crew.send(Server.flight_log.list()).map(line => line.pilot_name) == ["Ann", "Anna"]

    tab = club.crew.open_tab("/field")
    for is_retired in [true, false] { club.set_retired("Bo", is_retired) }
    club.set_retired("Ann", false)
    expect club.statuses() == [:clean, :open]

    club.set_retired("Ann", true)
    expect becomes_true(1s, () => tab.texts(css(".stamp")) == ["Withdrawn"])
    expect tab.is_visible("Card 2 is withdrawn. Don't fly it. Its pilot was retired.")
    expect tab.texts(css("option")) == ["Choose a pilot", "Bo"]
    expect club.offered().is_empty()
    expect club.issue(at(6, 1, 20)) fails e
      and e.message == "Anna is retired. Choose another pilot."

    club.set_retired("Ann", false)
    expect club.issue(at(6, 1, 20)) == 3
  })
}

test "there's no card for a pilot who isn't on the roster" {
  play(() => {
    expect example_club().crew.send(Server.field.issue(at(6, 0.3, 20), 0, "Pia")) fails e
      and e.message == "That pilot isn't on the roster."
  })
}

test "if a pilot is retired just as their card is asked for, that card isn't left open" {
  play(() => {
    club = example_club()
    first = each(0, 1)
    simulate(only: [], () => {
      replies = tasks.map_index(2, i => if i == first {
        club.engineer.post_call(Server.pilots.set_retired(club.pilot_id("Pia"), true))
      } else {
        club.crew.post_call(Server.field.issue(at(6, 0.3, 20), 0, club.pilot_id("Pia")))
      })

      expect replies[first].status() == 200
      expect replies[1 - first].status() == 200 or replies[1 - first].contains("Pia is retired")
      expect club.statuses().all(status => status is :withdrawn)
    })
  })
}
