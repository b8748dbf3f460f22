import test_tabs { css }
import server/scenarios
import ./account { joined, signed_in }
import ./main { play }

test "a mentor can begin an empty course with the examples, once" with scenarios, test_tabs {
  play(() => {
    (admin, ann) = (signed_in("admin"), joined("ann"))
    expect not ann.open_tab("/crops").is_visible("Add three example crops")
    expect ann.send(Server.examples.add()) fails e and e.kind is :forbidden

    tab = admin.open_tab("/crops")
    tab.click("Add three example crops")
    expect tab.texts(css(".crop-card h2")) == ["Bush beans", "Sunflowers", "Tomatoes"]
    expect tab.texts(css(".crop-card .badge")) == ["Closed", "Closed", "Closed"]
    for (name, to_sprout, to_flower) in [
      ("Bush beans", "7 to 14", "35 to 50"), ("Sunflowers", "7 to 14", "60 to 90"),
      ("Tomatoes", "5 to 12", "55 to 75"),
    ] {
      tab.click(name)
      expect tab.texts(css(".usual")) == [
        "Usually {to_sprout} days from sowing to sprouting",
        "Usually {to_flower} days from sprouting to flowering",
      ]
      tab.back()
    }

    expect admin.send(Server.examples.add()) fails e
      and e.message == "The course already has crops."
  })
}
