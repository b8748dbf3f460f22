import test_tabs { css }
import server/scenarios { TestClient, day, move_clock }
import ../share/course { DayRange }
import ../share/milestones { february }
import ./account { joined, signed_in }
import ./main { play }
import ./reviews
import ./scenes {
  accept, as_seen, cut_cress, hand_in, open_beans, open_bush_beans, open_cress, open_radishes,
  record, set_usual_times, sown_on, sprouted, sprouted_on, standings_on_page, texts_at, thin,
  watered,
}
import ./sowings
import ./endings

with scenarios

test "a new learner lands on an empty plot, and is led to the crops" with test_tabs {
  play(() => {
    tab = joined("ann").open_tab("/")
    expect tab.address() == "/plot" and tab.is_visible("Nothing is growing yet")
    tab.click("Choose a crop")
    expect tab.address() == "/crops"
  })
}

test "the plot lists what's owed across crops, soonest first, and nobody else's" with test_tabs {
  play(() => {
    (admin, ann) = (signed_in("admin"), joined("ann"))
    (beans, radishes) = (open_beans(admin), open_radishes(admin))
    _ = sprouted(joined("bo"), beans)
    _ = ann.send(Server.endings.start_again(sprouted(ann, beans), "Slugs."))
    hand_in(ann, sprouted(ann, beans), "Water")
    record(ann, ann.send(Server.sowings.start(radishes)), :sown, february(20))

    tab = ann.open_tab("/plot")
    expect tab.texts(css(".to-do a")) == ["Weed", "Thin"]
    expect tab.texts(css(".to-do .badge")) == ["4 days late", "2 days late"]
    expect tab.texts(css(".track small"))
      == ["Feb 10", "Feb 17", "not yet", "Feb 20", "not yet", "not yet"]
    expect tab.texts(css(".record a")) == ["Beans, attempt 1"]
    expect tab.texts(css(".record .badge")) == ["Failed Mon, Mar 1"]

    tab.click("Record flowering of Beans")
    tab.click("Save")
    expect tab.texts(css(".to-do .badge")) == ["4 days late", "2 days late", "Due in 14 days"]
  })
}

test "a task has the warning color from two days before its deadline" with test_tabs {
  play(() => {
    (ann, bo, beans) = (joined("ann"), joined("bo"), open_bush_beans(signed_in("admin")))
    _ = sprouted_on(ann, beans, february(14), february(21))
    _ = sprouted_on(bo, beans, february(14), february(22))
    expect texts_at(ann, "/plot", ".to-do li:last-child :is(a, .warning)")
      == [thin, "Due in 2 days"]
    expect texts_at(bo, "/plot", ".to-do li:last-child :is(a, .badge)") == [thin, "Due in 3 days"]
    expect texts_at(bo, "/plot", ".to-do .warning").is_empty()
  })
}

test "the plot shows the mentors' replies for a week, until they're answered" with test_tabs {
  play(() => {
    (admin, ann) = (signed_in("admin"), joined("ann"))
    id = sprouted(ann, open_beans(admin))
    for title in ["Water", "Thin"] { hand_in(ann, id, title) }
    accept(admin, id, "Water")
    move_clock(7 * day)
    admin.send(Server.reviews.decide(as_seen(admin, id, "Thin"), :send_back, "Two more."))

    tab = ann.open_tab("/plot")
    expect tab.texts(css(".replies small"))
      == ["Sent back by Admin: “Two more.”", "Accepted by Admin"]
    expect tab.texts(css(".to-do small")) == ["Beans · sent back"]
      and tab.is_visible("1 of 3 accepted")
    move_clock(1 * day)
    hand_in(ann, id, "Thin")
    tab.reload()
    expect tab.count(css(".replies")) == 0
  })
}

test "attempts are counted for each crop, and an old one's replies are put away" {
  play(() => {
    (admin, ann) = (signed_in("admin"), joined("ann"))
    first = sprouted(ann, open_beans(admin))
    hand_in(ann, first, "Water")
    accept(admin, first, "Water")
    _ = ann.send(Server.endings.start_again(first, ""))
    radishes = ann.send(Server.sowings.start(open_radishes(admin)))
    expect ann.send(Server.sowings.one(radishes)).attempts.map(it => it.number) == [1]
    expect ann.send(Server.plot.mine()).replies.is_empty()
  })
}

// ## The question

fn asked(learner: TestClient) -> List<Text> {
  texts_at(learner, "/plot", ".question :is(h2, p, button)")
}

fn answer_not_yet(learner: TestClient) {
  tab = learner.open_tab("/plot")
  tab.click("Not yet: Bush beans")
  expect tab.count(css(".question")) == 0
  tab.close()
}

const has_it_sprouted: List<Text> = ["Has it sprouted?", "Bush beans", "Record the day", "Not yet"]

test "a learner is asked from the first expected day, and again three days after each not yet"
    with test_tabs {
  set_time_limit(2m)
  play(() => {
    (admin, ann) = (signed_in("admin"), joined("ann"))
    _ = watered(ann, admin, open_bush_beans(admin), february(26))
    expect asked(ann).is_empty()
    move_clock(3 * day)
    expect asked(ann).is_empty()
    move_clock(1 * day)
    expect asked(ann) == has_it_sprouted
    answer_not_yet(ann)
    move_clock(2 * day)
    expect asked(ann).is_empty()
    move_clock(1 * day)
    expect asked(ann) == has_it_sprouted

    move_clock(5 * day)
    expect standings_on_page(admin).0 == ["Stalled", "Sprouting expected by Mar 12", "Looked Mar 5"]
    expect asked(ann) == [
      "Has it sprouted?",
      "Bush beans · Sprouting expected by Mar 12",
      "Record the day",
      "Not yet",
      "Start again",
    ]

    answer_not_yet(ann)
    expect standings_on_page(admin).0
      == ["Stalled", "Sprouting expected by Mar 12", "Looked Mar 13"]
  })
}

test "a learner answers with a day, even one before their last look, and is then asked the next"
    with test_tabs {
  play(() => {
    (admin, cy) = (signed_in("admin"), joined("cy"))
    _ = watered(
      cy,
      admin,
      open_bush_beans(admin),
      time.Date.of(2027, 1, 1) else panic("that's a day"),
    )
    answer_not_yet(cy)
    move_clock(3 * day)
    tab = cy.open_tab("/plot")
    tab.click("Record the day: Bush beans")
    tab.type(css("input[type=date]"), "2027-01-20")
    tab.click("Save")
    expect tab.texts(css(".track small")) == ["Jan 1", "Jan 20", "not yet"]
    expect tab.texts(css(".question h2")) == ["Has it flowered?"]
      and tab.count(css("dialog[open]")) == 0
  })
}

test "a stalled learner starts again from the question, and is asked to sow after 14 days"
    with test_tabs {
  play(() => {
    bo = joined("bo")
    _ = sown_on(bo, open_bush_beans(signed_in("admin")), february(1))
    tab = bo.open_tab("/plot")
    for label in ["Start again: Bush beans", "Start a new attempt"] { tab.click(label) }
    expect tab.is_visible("Attempt 2 · 0 of 5 accepted")
    tab.close()
    move_clock(14 * day)
    expect asked(bo).is_empty()
    move_clock(1 * day)
    expect asked(bo) == [
      "Have you sown it?",
      "Bush beans · Sowing expected by Mar 15",
      "Record the day",
      "Not yet",
    ]
    answer_not_yet(bo)
  })
}

test "nobody is asked about a milestone that has no range, or that no task waits for"
    with test_tabs {
  play(() => {
    (admin, cy, eve) = (signed_in("admin"), joined("cy"), joined("eve"))
    (beans, to_flower) = (open_bush_beans(admin), DayRange { first: 35, last: 50 })
    _ = (watered(cy, admin, beans, february(10)), cut_cress(eve, open_cress(admin)))
    set_usual_times(admin, beans, DayRange { first: 7, last: 19 }, to_flower)
    expect asked(cy) == has_it_sprouted
    set_usual_times(admin, beans, none, to_flower)
    expect asked(cy).is_empty() and asked(eve).is_empty()
  })
}
