import test_tabs { css }
import server/scenarios
import ./account { joined, signed_in }
import ./main { play }

with scenarios

test "a mentor adds crops, which learners don't see until they're open" with test_tabs {
  play(() => {
    tab = signed_in("admin").open_tab("/crops")
    for name in ["Tomatoes", "beans"] {
      tab.click("New crop")
      tab.type("Name", name)
      tab.click("Add crop")
    }

    expect tab.texts(css(".crop-card h2")) == ["beans", "Tomatoes"]
    learner = joined("ann").open_tab("/crops")
    expect learner.count(css(".crop-card")) == 0 and not learner.is_visible("New crop")
  })
}

test "a learner can't write a crop" {
  play(() => {
    adding = Server.crops.add(CropDetails { name: "Weeds", about: "" })
    expect joined("ann").send(adding) fails e and e.kind is :forbidden
  })
}
