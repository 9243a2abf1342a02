import test_tabs { css }
import server/scenarios
import ./account { joined, signed_in }
import ./main { play }
import ./people { invited }

test "the engineer of a new club can load the example, once" with scenarios, test_tabs {
  play(() => {
    for other in [joined("sam"), invited("kim", :crew).0] {
      expect other.send(Server.example_plan.load()) fails e and e.kind is :forbidden
    }

    engineer = signed_in("admin")
    tab = engineer.open_tab("/")
    tab.click("Start from an example")
    expect tab.texts(css(".height .amount")) == ["3 m", "2 m", "1 m", "0.5 m", "0.3 m"]
    expect tab.texts(css(".speed .badge")) == ["Wing skin", "Propeller", "Main spar"]
    expect engineer.send(Server.example_plan.load()) fails e and e.message.contains("no parts")
  })
}

test "the example in README.md goes as it says" with scenarios, test_tabs {
  play(() => {
    tab = signed_in("admin").open_tab("/")
    tab.click("Start from an example")
    tab.click("Pilots")
    tab.type("New pilot", "Ann")
    tab.click("Add pilot")

    tab.click("Field")
    tab.type("Wind now, m/s", "1")
    tab.type("Pilot", "Ann")
    tab.click(css(".offer strong", text: "One step higher"))
    tab.click("Get the test card")
    expect tab.texts(css(".figure")) == ["6 m/s", "0.5 m", "20 m"]
    expect tab.texts(css(".facts .badge")) == ["Elevator", "Landing gear", "Main spar"]
    tab.click("Clean")
    tab.click("Chart")
    expect tab.texts(css(".height li"))[1] == "0.5 proven"

    tab.click("Parts")
    tab.click("Log a change to Elevator")
    tab.type("What was done", "Replaced the hinge.")
    tab.click("Log the change")
    tab.click("Chart")
    expect tab.texts(css(".height li"))[1] == "0.5 back in doubt"
    expect tab.is_visible("Elevator changed: 1 flight")
  })
}
