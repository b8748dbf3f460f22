import test_tabs { css }
import server/scenarios
import ./account { joined, signed_in }
import ./main { play }

test "a mentor can begin an empty course with the examples, once" with scenarios, test_tabs {
  play(() => {
    (admin, ann) = (signed_in("admin"), joined("ann"))
    expect not ann.open_tab("/crops").is_visible("Add three example crops")
    expect ann.send(Server.examples.add()) fails e and e.kind is :forbidden

    tab = admin.open_tab("/crops")
    tab.click("Add three example crops")
    expect tab.texts(css(".crop-card h2")) == ["Bush beans", "Sunflowers", "Tomatoes"]
    expect tab.texts(css(".crop-card .badge")) == ["Closed", "Closed", "Closed"]
    expect admin.send(Server.examples.add()) fails e
      and e.message == "The course already has crops."
  })
}
