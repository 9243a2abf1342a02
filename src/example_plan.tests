import test_tabs { css }
import server/scenarios
import ./account { joined, signed_in }
import ./main { play }
import ./people { invited }

test "the engineer of a new club can load the example, once" with scenarios, test_tabs {
  play(() => {
    for other in [joined("sam"), invited("kim", :crew).0] {
      expect other.send(Server.example_plan.load()) fails e and e.kind is :forbidden
    }

    engineer = signed_in("admin")
    tab = engineer.open_tab("/")
    tab.click("Start from an example")
    expect tab.texts(css(".height .amount")) == ["3 m", "2 m", "1 m", "0.5 m", "0.3 m"]
    expect tab.texts(css(".speed .badge")) == ["Wing skin", "Propeller", "Main spar"]
    expect engineer.send(Server.example_plan.load()) fails e and e.message.contains("no parts")
  })
}
