import tasks
import test_tabs { css }
import server/scenarios { day, move_clock }
import ../share/milestones { february, march }
import ./account { joined, signed_in }
import ./crops
import ./main { play }
import ./scenes { badges, open_beans, open_bush_beans, record, sprouted, watered }

with scenarios

test "a task gets its deadline when its milestone is recorded, however long that takes"
    with test_tabs {
  play(() => {
    tab = joined("ann").open_tab("/crops/{open_beans(signed_in("admin"))}")
    tab.click("Start growing")
    expect badges(tab) == ["No deadline yet", "No deadline yet", "No deadline yet"]
    expect not tab.is_visible("Record sprouting") and tab.count(css(".plant.unreached")) == 3

    tab.click("Record sowing")
    expect tab.value(css("input[type=date]")) == "2027-03-01"
    tab.click("Save")
    expect badges(tab) == ["Due in 2 days", "No deadline yet", "No deadline yet"]

    move_clock(12 * day)
    tab.reload()
    expect badges(tab) == ["10 days late", "No deadline yet", "No deadline yet"]
    tab.click("Record sprouting")
    tab.type(css("input[type=date]"), "2027-03-11")
    tab.click("Save")
    expect badges(tab) == ["10 days late", "Due in 8 days", "No deadline yet"]
    expect tab.is_visible("10 days after sprouting · by Sun, Mar 21")
    expect tab.count(css(".plant.unreached")) == 1
  })
}

test "a learner corrects a date and clears it, and is told of a mistake" with test_tabs {
  play(() => {
    ann = joined("ann")
    tab = ann.open_tab("/sowings/{sprouted(ann, open_beans(signed_in("admin")))}")
    expect badges(tab) == ["17 days late", "2 days late", "No deadline yet"]
    tab.click("Change the day of sprouting")
    tab.type(css("input[type=date]"), "2027-03-02")
    tab.click("Save")
    expect tab.is_visible("That day hasn't come yet. Record it once it has happened.")
    tab.type(css("input[type=date]"), "2027-02-19")
    tab.click("Save")
    expect badges(tab)[1] == "Due today"
    expect tab.is_visible("Fri, Feb 19 · 10 days ago · changed from Feb 17")

    tab.click("Change the day of sprouting")
    tab.click("Clear date")
    expect badges(tab)[1] == "No deadline yet"
  })
}

test "a mentor sees a learner's dates but can't set them, and another learner can't see them"
    with test_tabs {
  play(() => {
    (admin, ann, bo) = (signed_in("admin"), joined("ann"), joined("bo"))
    id = sprouted(ann, open_beans(admin))
    tab = admin.open_tab("/sowings/{id}")
    expect tab.texts(css("h1")) == ["ann: Beans"]
    expect not tab.is_visible("Record flowering") and not tab.is_visible("Change the day of sowing")

    flowering = Server.sowings.set_date(id, :flowered, Edit.of(none, some(march(1))))
    expect admin.send(flowering) fails e
      and e.message == "Only the learner can do that for their own plot."
    expect bo.send(flowering) fails e and e.kind is :not_found
    expect bo.send(Server.sowings.one(id)) fails e and e.kind is :not_found
  })
}

test "a date from a screen that's out of date doesn't replace a newer one" {
  play(() => {
    ann = joined("ann")
    id = sprouted(ann, open_beans(signed_in("admin")))
    expect ann.send(Server.sowings.set_date(id, :sprouted, Edit.of(none, some(march(1))))) fails e
      and e.code == "changed_elsewhere"
  })
}

test "starting a crop twice gives one sowing" {
  play(() => {
    (ann, beans) = (joined("ann"), open_beans(signed_in("admin")))
    expect ann.send(Server.sowings.start(beans)) == ann.send(Server.sowings.start(beans))
  })
}

test "a crop that's closed takes nobody new, but goes on for those who have sown it" {
  play(() => {
    (admin, ann) = (signed_in("admin"), joined("ann"))
    beans = open_beans(admin)
    id = sprouted(ann, beans)
    admin.send(Server.crops.set_open(beans, false))
    expect joined("bo").send(Server.sowings.start(beans)) fails e and e.kind is :not_found
    expect admin.send(Server.sowings.start(beans)) fails e and e.message.contains("closed")
    record(ann, id, :flowered, march(1))
    expect admin.send(
      Server.crops.delete(calls.Seen.of(admin.send(Server.crops.one(beans))))
    ) fails e and e.message.contains("stays on record")
  })
}

test "a look and a date that are sent together are taken one at a time" {
  play(() => {
    (admin, cy) = (signed_in("admin"), joined("cy"))
    id = watered(cy, admin, open_bush_beans(admin), february(10))
    sprouting = Server.sowings.set_date(id, :sprouted, Edit.of(none, some(february(20))))
    simulate(only: [], () => {
      replies = tasks.map_index(2, at => {
        if at == 0 {
          cy.post_call(sprouting)
        } else {
          cy.post_call(Server.sowings.not_yet(id, :sprouted))
        }
      })

      expect replies[0].status() == 200
      expect cy.send(Server.sowings.one(id)).summary.dates.sprouted == february(20)
      record(cy, id, :sprouted, none)
      stall = cy.send(Server.sowings.one(id)).summary.outlook.stall else panic("it's stalled again")
      expect stall.looked_on == if replies[1].status() == 200 { some(march(1)) } else { none }
    })
  })
}
