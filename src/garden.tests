import test_tabs { css, role }
import server/scenarios { TestClient }
import ./account { signed_in }
import ./main { play }
import ./people { invited }

pub fn set_zone(admin: TestClient, zone: Str) {
  saved = admin.send(Server.garden.settings())
  _ = admin.send(Server.garden.update(Edit.of(saved, Settings { ..saved, zone: Text(zone) })))
}

test "the day changes at the garden's midnight" {
  moment = time.parse("2027-03-01T11:30:00Z") else panic("that's a time")
  var db = State {}
  expect "{today(db, moment)}" == "2027-03-01"
  db.garden.zone = "Pacific/Auckland"
  expect "{today(db, moment)}" == "2027-03-02"
}

test "an admin names the garden and picks its time zone" with scenarios, test_tabs {
  play(() => {
    admin = signed_in("admin")
    tab = admin.open_tab("/")
    tab.click("set the garden's time zone")
    tab.type("Garden's name", "Mill Lane")
    tab.type("Time zone", "new york")
    tab.click(role(:option, "America/New York"))
    tab.click("Save")
    expect admin.send(Server.garden.settings()).zone == "America/New_York"
    expect tab.texts(css(".brand")) == ["Mill Lane"]
  })
}

test "only an admin sets the zone, and only to a real one" with scenarios {
  play(() => {
    expect set_zone(invited("mo", :mentor).0, "Europe/Oslo") fails e and e.kind is :forbidden
    expect set_zone(signed_in("admin"), "Mars/Olympus") fails e
      and e.message == "Choose a time zone from the list."
  })
}
