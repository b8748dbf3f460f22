import test_tabs { css, role }
import server/scenarios { TestClient, kill, move_clock, start }
import ../share/milestones { february, march }
import ./account { joined, signed_in }
import ./main { play }
import ./people { invited }
import ./roster
import ./scenes { open_beans, record, set_zone }
import ./sowings

test "the day changes at the garden's midnight" {
  moment = time.parse("2027-03-01T11:30:00Z") else panic("that's a time")
  var db = State {}
  expect "{today(db, moment)}" == "2027-03-01"
  db.garden.zone = "Pacific/Auckland"
  expect "{today(db, moment)}" == "2027-03-02"
}

test "an admin names the garden and picks its time zone" with scenarios, test_tabs {
  play(() => {
    admin = signed_in("admin")
    tab = admin.open_tab("/")
    tab.click("set the garden's time zone")
    tab.type("Garden's name", "Mill Lane")
    tab.type("Time zone", "new york")
    tab.click(role(:option, "America/New York"))
    tab.click("Save")
    expect admin.send(Server.garden.settings()).zone == "America/New_York"
    expect tab.texts(css(".brand")) == ["Mill Lane"]
  })
}

test "only an admin sets the zone, and only to a real one" with scenarios {
  play(() => {
    expect set_zone(invited("mo", :mentor).0, "Europe/Oslo") fails e and e.kind is :forbidden
    expect set_zone(signed_in("admin"), "Mars/Olympus") fails e
      and e.message == "Choose a time zone from the list."
  })
}

// A scene begins at 09:00 UTC on March 1. That's 23:00 in Kiritimati, and 22:00 on February 28 in
// Pago Pago.
test "a move to a zone that's behind doesn't put a recorded date in the future" with scenarios {
  play(() => {
    (admin, ann) = (signed_in("admin"), joined("ann"))
    set_zone(admin, "Pacific/Kiritimati")
    move_clock(1h)
    record(ann, ann.send(Server.sowings.start(open_beans(admin))), :sown, march(2))
    set_zone(admin, "Pacific/Pago_Pago")
    expect day_and_days_since_sowing(admin) == (march(2), 0)

    // Neither a second move nor a restart loses the day.
    set_zone(admin, "Pacific/Niue")
    kill()
    start([])
    expect day_and_days_since_sowing(admin) == (march(2), 0)

    // It next changes when March 2 ends in the new zone.
    move_clock(48h)
    expect day_and_days_since_sowing(admin) == (march(2), 0)
    move_clock(1h)
    expect day_and_days_since_sowing(admin) == (march(3), 1)
  })
}

fn day_and_days_since_sowing(mentor: TestClient) -> (Date, Int) {
  overview = mentor.send(Server.roster.overview())
  (overview.today, overview.growing[0].days_at_stage)
}

test "a garden where nobody has started a crop takes its new zone's day at once" with scenarios {
  play(() => {
    admin = signed_in("admin")
    set_zone(admin, "Pacific/Pago_Pago")
    expect admin.send(Server.roster.overview()).today == february(28)
  })
}

test "a change of zone while the server's clock is fast doesn't outlast the clock's repair"
    with scenarios {
  play(() => {
    (admin, ann) = (signed_in("admin"), joined("ann"))
    record(ann, ann.send(Server.sowings.start(open_beans(admin))), :sown, march(1))
    move_clock(20 * scenarios.day)
    set_zone(admin, "Europe/London")
    move_clock(-20 * scenarios.day)
    expect day_and_days_since_sowing(admin) == (march(1), 0)
    expect admin.send(Server.roster.overview()).learners_behind == 0
  })
}

table Place | zone: Str            | hours_ahead: Int {
  west      | "Pacific/Pago_Pago"  | -11
  middle    | "Europe/London"      | 0
  east      | "Pacific/Kiritimati" | 14
}

// From the start of March 1 in UTC.
type Hour = Int where 9 <= it <= 200
type Upset = set_clock(Hour) | move_to(Place)

test "whatever the clock and the zone have been, the garden's day has begun somewhere on Earth" (
  upsets: List<Upset>,
) with scenarios {
  set_time_limit(2m)
  play(() => {
    admin = signed_in("admin")
    _ = admin.send(Server.sowings.start(open_beans(admin)))
    var hour = 9, place = Place.middle
    for upset in upsets {
      match upset {
        :set_clock(to) => {
          move_clock((to - hour) * 1h)
          hour = to
        }
        :move_to(to) => {
          set_zone(admin, to.zone)
          place = to
        }
      }

      days = time.days_between(march(1), admin.send(Server.roster.overview()).today)
      expect (hour + place.hours_ahead).floor_div(24) <= days <= (hour + 14) / 24
    }
  })
}

test "the longest search for a zone is answered at once" with scenarios {
  play(() => {
    admin = signed_in("admin")
    expect admin.send(Server.garden.zones("é".repeat(900_000))).is_empty()
    expect admin.send(Server.garden.zones("SÃO_p")) == ["America/Sao_Paulo"]
  })
}
