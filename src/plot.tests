import test_tabs { css }
import server/scenarios { TestClient, day, move_clock }
import ../share/course { CropDetails, Task }
import ./account { joined, signed_in }
import ./crops { open_beans }
import ./main { play }
import ./reports { hand_in }
import ./reviews { accept, as_seen }
import ./sowings { february, record, sprouted }
import ./tasks
import ./endings

with scenarios

// A second crop, with one task that's due five days after sowing.
pub fn open_radishes(mentor: TestClient) -> Text {
  id = mentor.send(Server.crops.add(CropDetails { name: "Radishes", kind: :roots, about: "" }))
  mentor.send(Server.tasks.add(id, Task { title: "Weed", days_after: 5, instructions: "" }))
  mentor.send(Server.crops.set_open(id, true))
  id
}

test "a new learner lands on an empty plot, and is led to the crops" with test_tabs {
  play(() => {
    tab = joined("ann").open_tab("/")
    expect tab.address() == "/plot" and tab.is_visible("Nothing is growing yet")
    tab.click("Choose a crop")
    expect tab.address() == "/crops"
  })
}

test "the plot lists what's owed across crops, soonest first, and nobody else's" with test_tabs {
  play(() => {
    (admin, ann) = (signed_in("admin"), joined("ann"))
    (beans, radishes) = (open_beans(admin), open_radishes(admin))
    _ = sprouted(joined("bo"), beans)
    _ = ann.send(Server.endings.start_again(sprouted(ann, beans), "Slugs."))
    hand_in(ann, sprouted(ann, beans), "Water")
    record(ann, ann.send(Server.sowings.start(radishes)), :sown, february(20))

    tab = ann.open_tab("/plot")
    expect tab.texts(css(".to-do a")) == ["Weed", "Thin"]
    expect tab.texts(css(".to-do .badge")) == ["4 days late", "2 days late"]
    expect tab.texts(css(".track small"))
      == ["Feb 10", "Feb 17", "not yet", "Feb 20", "not yet", "not yet"]
    expect tab.texts(css(".record a")) == ["Beans, attempt 1"]
    expect tab.texts(css(".record .badge")) == ["Failed Mon, Mar 1"]

    tab.click("Record flowering of Beans")
    tab.click("Save")
    expect tab.texts(css(".to-do .badge")) == ["4 days late", "2 days late", "Due in 14 days"]
  })
}

test "the plot shows the mentors' replies for a week, until they're answered" with test_tabs {
  play(() => {
    (admin, ann) = (signed_in("admin"), joined("ann"))
    id = sprouted(ann, open_beans(admin))
    for title in ["Water", "Thin"] { hand_in(ann, id, title) }
    accept(admin, id, "Water")
    move_clock(7 * day)
    admin.send(Server.reviews.decide(as_seen(admin, id, "Thin"), :send_back, "Two more."))

    tab = ann.open_tab("/plot")
    expect tab.texts(css(".replies small"))
      == ["Sent back by Admin: “Two more.”", "Accepted by Admin"]
    expect tab.texts(css(".to-do small")) == ["Beans · sent back"]
      and tab.is_visible("1 of 3 accepted")
    move_clock(1 * day)
    hand_in(ann, id, "Thin")
    tab.reload()
    expect tab.count(css(".replies")) == 0
  })
}

test "attempts are counted for each crop, and an old one's replies are put away" {
  play(() => {
    (admin, ann) = (signed_in("admin"), joined("ann"))
    first = sprouted(ann, open_beans(admin))
    hand_in(ann, first, "Water")
    accept(admin, first, "Water")
    _ = ann.send(Server.endings.start_again(first, ""))
    radishes = ann.send(Server.sowings.start(open_radishes(admin)))
    expect ann.send(Server.sowings.one(radishes)).attempts.map(it => it.number) == [1]
    expect ann.send(Server.plot.mine()).replies.is_empty()
  })
}
