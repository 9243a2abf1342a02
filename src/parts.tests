import test_tabs { css }
import server/scenarios
import ../share/ladders { at, step }
import ./account { joined, signed_in }
import ./club { new_club }
import ./main { play }
import ./people { invited }

with scenarios

test "the engineer lists the parts, in order and each only once" with test_tabs {
  play(() => {
    tab = signed_in("admin").open_tab("/parts")
    expect tab.has_text(css("main"), "No parts yet")
    for name in ["Wing", " chain ", "Rudder", "WING"] {
      tab.type("New part", name)
      tab.click("Add part")
    }

    expect tab.is_visible("There's already a part called Wing.")
    expect tab.texts(css(".part-name")) == ["chain", "Rudder", "Wing"]
  })
}

test "a part's name has up to 40 characters" with test_tabs {
  play(() => {
    tab = signed_in("admin").open_tab("/parts")
    for size in [40, 41] {
      tab.type("New part", "é".repeat(size))
      tab.click("Add part")
    }

    expect tab.is_visible("Enter a name of up to 40 characters.")
    expect tab.texts(css(".part-name")) == ["é".repeat(40)]
  })
}

test "the crew can read the parts but not add one, and a supporter can do neither" with test_tabs {
  play(() => {
    ((crew, _), supporter) = (invited("kim", :crew), joined("sam"))
    expect crew.send(Server.parts.list()).is_empty()
    expect not crew.open_tab("/parts").is_visible("Add part")
    expect crew.send(Server.parts.add("Wing")) fails e
      and e.message == "Only the chief engineer can do that."
    expect supporter.open_tab("/parts").has_text(css("h1"), "Only the crew can see this.")
  })
}

test "a renamed part keeps its results, and only an unused one can be removed" with test_tabs {
  play(() => {
    club = new_club()
    club.fly_cleanly([at(7, 0.5, 50)])
    club.set_ladder(:speed, [step(6, 4), step(7, 4)])
    tab = club.engineer.open_tab("/parts")
    tab.click("Edit Chain")
    tab.click("Remove")
    expect tab.has_text(css("body"), "Chain can't be removed")
    tab.type("Name", "Belt")
    tab.click("Rename")
    tab.click("Edit Saddle")
    tab.click("Remove")
    expect tab.texts(css(".part-name"))
      == ["Belt", "Elevator", "Frame", "Propeller", "Rudder", "Spar"]
    expect club.change("Belt").results == [1]
  })
}

test "a part shows its lowest step on each ladder, and the newest change is first" with test_tabs {
  play(() => {
    club = new_club()
    club.set_ladder(:speed, [step(6, 4), step(7, 4, ["Spar"]), step(8, 4, ["Spar"])])
    _ = club.change("Chain")
    scenarios.wait(1m)
    _ = club.change("Spar")
    tab = club.crew.open_tab("/parts")
    expect tab.texts(css(".part p")).last() == "Speed from 7 m/s · Height from 1 m"
    expect tab.texts(css("tbody tr > :first-child")) == ["Spar", "Chain"]
  })
}
