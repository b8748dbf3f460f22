import tasks as concurrently
import test_tabs { BrowserTab, css }
import server/scenarios { TestClient, day, move_clock }
import ../share/milestones { february, march }
import ./account { joined, signed_in }
import ./endings
import ./main { play }
import ./people { invited }
import ./reviews
import ./scenes {
  accept, as_seen, days_behind_on_server, give, hand_in, on_day, open_bush_beans, record,
  remove_task, slugs, sown_on, sprouted_on, standings_on_page, task_id, task_named, texts_at, thin,
  water,
}
import ./sowings
import ./tasks

with scenarios

fn mo_with_beans() -> (TestClient, Text) {
  (mo, _) = invited("mo", :mentor)
  beans = open_bush_beans(mo)
  (mo, beans)
}

// Water, Slugs and Thin were due on February 9, 20 and 27.
fn joined_late(learner: TestClient, beans: Str) -> Text {
  sprouted_on(learner, beans, february(8), february(17))
}

// Thin is due on March 7.
fn sprouted_lately(learner: TestClient, beans: Str) -> Text {
  sprouted_on(learner, beans, february(18), february(25))
}

fn due(client: TestClient, id: Str, title: Str) -> Date? {
  all = client.send(Server.sowings.one(id)).summary.assignments
  all.first_where(it => it.task.title == title)?.due
}

fn edit_task(mentor: TestClient, beans: Str, title: Str, change: fn(Task) -> Task) {
  seen = task_named(mentor, beans, title)
  _ = mentor.send(Server.tasks.update(beans, seen.id, Edit.of(seen.task, change(seen.task))))
}

test "the later of the day that was given and the usual deadline counts" {
  play(() => {
    ((mo, beans), dee) = (mo_with_beans(), joined("dee"))
    id = sprouted_lately(dee, beans)
    expect due(dee, id, thin) == march(7)
    give(mo, id, thin, march(9))
    for (sprouted, deadline) in [(february(26), 9), (march(1), 11), (february(25), 9)] {
      record(dee, id, :sprouted, sprouted)
      expect due(dee, id, thin) == march(deadline)
    }

    edit_task(mo, beans, thin, task => Task { ..task, days_after: 20 })
    expect due(dee, id, thin) == march(17)
    edit_task(mo, beans, thin, task => Task { ..task, days_after: 1 })
    expect due(dee, id, thin) == march(9)
  })
}

test "the day is from today to 60 days ahead, and later than the usual deadline" {
  play(() => {
    ((mo, beans), dee, bo) = (mo_with_beans(), joined("dee"), joined("bo"))
    (dees, april_30) = (sprouted_lately(dee, beans), Date.of(2027, 4, 30))
    expect give(mo, dees, thin, march(7)) fails e
      and e.message == "Choose a day that's later than the usual deadline."
    for far in [Date.of(2027, 5, 1), Date.of(9999, 12, 31)] {
      expect give(mo, dees, thin, far) fails e
        and e.message == "That's over 60 days ahead. Choose an earlier day."
    }

    give(mo, dees, thin, april_30)
    expect due(dee, dees, thin) == april_30
    give(mo, dees, thin, march(8), was: april_30)
    expect due(dee, dees, thin) == march(8)

    bos = joined_late(bo, beans)
    expect give(mo, bos, water, february(28)) fails e
      and e.message == "That day has passed. Choose today or a later one."
    give(mo, bos, water, march(1))
    expect days_behind_on_server(mo)[0] == 9
    give(signed_in("admin"), bos, water, none, was: march(1))
    expect days_behind_on_server(mo)[0] == 20
  })
}

test "only a mentor gives more time or takes it back, and never on their own sowing" {
  play(() => {
    ((mo, beans), admin) = (mo_with_beans(), signed_in("admin"))
    (ann, bo) = (joined("ann"), joined("bo"))
    (anns, mos) = (joined_late(ann, beans), joined_late(mo, beans))
    watering = task_id(ann, anns, water)
    for change in [Edit.of(none, some(march(8))), Edit.of(some(march(8)), none)] {
      for (client, id) in [(copy ann, copy anns), (copy bo, copy anns), (copy mo, copy mos)] {
        expect client.send(Server.extensions.set(id, watering, change)) fails e
          and e.kind is :forbidden
      }

      for id in [anns, mos] { _ = admin.send(Server.extensions.set(id, watering, change)) }
    }
  })
}

test "more time can't be changed on an accepted task or an ended sowing, and isn't carried over" {
  play(() => {
    ((mo, beans), ann) = (mo_with_beans(), joined("ann"))
    id = joined_late(ann, beans)
    for title in [water, thin] { give(mo, id, title, march(8)) }
    hand_in(ann, id, water)
    accept(mo, id, water)
    until = each(some(march(9)), none)
    expect give(mo, id, water, until, was: march(8)) fails e
      and e.message == "That task has already been accepted."

    second = ann.send(Server.endings.start_again(id, ""))
    expect give(mo, id, thin, until, was: march(8)) fails e and e.message.contains("has ended")
    expect due(ann, id, water) == march(8) and due(ann, id, thin) == march(8)
    record(ann, second, :sown, march(1))
    expect due(ann, second, water) == march(2)
  })
}

test "more time gives no deadline to a task whose milestone isn't recorded" {
  play(() => {
    ((mo, beans), dee) = (mo_with_beans(), joined("dee"))
    id = sprouted_lately(dee, beans)
    for title in [slugs, thin] { give(mo, id, title, march(9)) }
    record(dee, id, :sprouted, none)
    expect due(dee, id, thin) is none
    expect give(mo, id, thin, march(20), was: march(9)) fails e
      and e.message == "That task has no deadline until the day of sprouting is recorded."

    give(mo, id, slugs, none, was: march(9))
    record(dee, id, :sprouted, february(25))
    expect due(dee, id, slugs) == february(28) and due(dee, id, thin) == march(9)
  })
}

test "a reported task's usual deadline is the one that it had then, even once it's removed" {
  play(() => {
    ((mo, beans), dee) = (mo_with_beans(), joined("dee"))
    id = sprouted_lately(dee, beans)
    hand_in(dee, id, thin)
    edit_task(mo, beans, thin, task => Task { ..task, days_after: 20 })
    give(mo, id, thin, march(8))
    checking = task_id(mo, id, slugs)
    for title in [slugs, thin] { remove_task(mo, beans, title) }
    give(mo, id, thin, march(9), was: march(8))
    expect due(dee, id, thin) == march(9)
    expect mo.send(Server.extensions.set(id, checking, Edit.of(none, some(march(9))))) fails e
      and e.message == "That task has been removed from the course."
  })
}

test "when two mentors change the day as a third takes it back, just one of them succeeds" {
  play(() => {
    ((mo, beans), (jo, _), ann) = (mo_with_beans(), invited("jo", :mentor), joined("ann"))
    (id, mentors) = (joined_late(ann, beans), [copy mo, jo, signed_in("admin")])
    give(mo, id, water, march(8))
    (watering, days) = (task_id(ann, id, water), [some(march(9)), some(march(10)), none])
    simulate(only: [], () => {
      replies = concurrently.map_index(mentors.size, i => {
        mentors[i].post_call(Server.extensions.set(id, watering, Edit.of(some(march(8)), days[i])))
      })

      expect replies.count(reply => reply.status() < 300) == 1
      winner = replies.find_where(reply => reply.status() < 300) else panic("one succeeded")
      expect due(ann, id, water) == (days[winner] else february(9))
    })
  })
}

// ## On the page

fn choose(desk: BrowserTab, button: Str, date: Str) {
  desk.click(button)
  desk.type("New deadline", date)
  desk.click("Save")
}

fn more_time_on(client: TestClient, id: Str) -> List<Text> {
  texts_at(client, "/sowings/{id}", ".more-time")
}

fn how_they_came(mentor: TestClient) -> List<Text> {
  texts_at(mentor, "/reports", ".task-head > .badge")
}

test "more time counts wherever a deadline does, and only for that learner" with test_tabs {
  set_time_limit(2m)
  play(() => {
    ((mo, beans), ann) = (mo_with_beans(), joined("ann"))
    (id, bos) = (joined_late(ann, beans), joined_late(joined("bo"), beans))
    expect standings_on_page(mo) == (["20 days", "20 days"], ["2", "0"])
    desk = mo.open_tab("/sowings/{id}")
    choose(desk, "Give more time: {water}", "2027-03-08")
    expect days_behind_on_server(mo) == [9, 20] and more_time_on(mo, bos).is_empty()
    for viewer in [ann, mo] {
      expect more_time_on(viewer, id) == ["More time until Mar 8 · given by mo"]
    }

    for title in [slugs, thin] { choose(desk, "Give more time: {title}", "2027-03-08") }
    expect desk.is_visible("1 day after sowing · by Mon, Mar 8")
    expect standings_on_page(mo) == (["20 days", "On track"], ["1", "0"])
    expect texts_at(ann, "/plot", ".to-do .badge") == List.filled(3, Text("Due in 7 days"))

    (anns, mos) = (ann.open_tab("/calendar"), mo.open_tab("/calendar"))
    expect on_day(anns, "2027-03-08") == [water, slugs, thin]
    expect on_day(mos, "2027-03-08") == ["ann: {water}", "ann: {slugs}", "ann: {thin}"]
    anns.click("Download my deadlines")
    starts = anns.downloads()[0].text().lines().filter(line => line.starts_with("DTSTART"))
    expect starts.size == 3 and starts.all(line => line.trim() == "DTSTART;VALUE=DATE:20270308")
    for tab in [anns, mos] { tab.click("Previous month") }
    expect anns.texts(css(".entry")) == ["Bush beans sown", "Bush beans sprouted"]
    expect mos.texts(css(".entry")) == ["bo: {water}", "bo: {slugs}", "bo: {thin}"]
  })
}

test "a learner is on time through the day that they were given, and late from the next"
    with test_tabs {
  play(() => {
    ((mo, beans), ann) = (mo_with_beans(), joined("ann"))
    id = joined_late(ann, beans)
    for title in [water, slugs, thin] { give(mo, id, title, march(8)) }
    move_clock(7 * day)
    expect standings_on_page(mo).0 == ["On track"]
    hand_in(ann, id, water)
    move_clock(1 * day)
    expect standings_on_page(mo).0 == ["1 day"]
    expect texts_at(mo, "/learners", "tbody tr > :nth-child(6)") == ["{slugs}, {thin}"]
    move_clock(1 * day)
    hand_in(ann, id, thin)
    expect how_they_came(mo) == ["Came on time", "Came 2 days late"]
  })
}

test "more time that's given on a waiting report stays when it's sent back" with test_tabs {
  play(() => {
    ((mo, beans), cy) = (mo_with_beans(), joined("cy"))
    id = sown_on(cy, beans, february(20))
    hand_in(cy, id, water)
    expect how_they_came(mo) == ["Came 8 days late"]
    desk = mo.open_tab("/sowings/{id}")
    choose(desk, "Give more time: {water}", "2027-03-04")
    desk.close()
    expect how_they_came(mo) == ["Came on time"]
    expect texts_at(mo, "/reports", ".more-time") == ["More time until Mar 4 · given by mo"]

    mo.send(Server.reviews.decide(as_seen(mo, id, water), :send_back, "There's no label."))
    for behind in [0, 0, 0, 0, 1] {
      expect days_behind_on_server(mo) == [behind]
      move_clock(1 * day)
    }
  })
}

test "a mentor is told why a day is refused, and another replaces it and takes it back"
    with test_tabs {
  play(() => {
    ((mo, beans), bo) = (mo_with_beans(), joined("bo"))
    id = joined_late(bo, beans)
    desk = mo.open_tab("/sowings/{id}")
    choose(desk, "Give more time: {water}", "2027-02-28")
    expect desk.is_visible("The usual deadline for “{water}” is Tue, Feb 9.")
    expect desk.is_visible("That day has passed. Choose today or a later one.")
    desk.type("New deadline", "2027-03-01")
    desk.click("Save")
    expect desk.texts(css(".more-time")) == ["More time until Mar 1 · given by mo"]

    other = signed_in("admin").open_tab("/sowings/{id}")
    choose(other, "Pick another day: {water}", "2027-03-02")
    expect more_time_on(bo, id) == ["More time until Mar 2 · given by Admin"]
    other.click("Take the time back: {water}")
    expect more_time_on(bo, id).is_empty() and days_behind_on_server(mo) == [20]

    // The last day isn't left in the form.
    other.click("Give more time: {water}")
    expect other.value("New deadline") == ""
  })
}

test "the buttons are only offered where they'd work" with test_tabs {
  play(() => {
    ((mo, beans), dee) = (mo_with_beans(), joined("dee"))
    (id, buttons) = (sprouted_lately(dee, beans), ".task > .row > button")
    hand_in(dee, id, water)
    accept(mo, id, water)
    give(mo, id, thin, march(9))
    expect texts_at(mo, "/sowings/{id}", buttons)
      == ["Give more time", "Pick another day", "Take the time back"]
    expect texts_at(dee, "/sowings/{id}", buttons).is_empty()
    expect texts_at(mo, "/sowings/{joined_late(mo, beans)}", buttons).is_empty()
    record(dee, id, :sprouted, none)
    expect texts_at(mo, "/sowings/{id}", buttons) == ["Take the time back"]
    dee.send(Server.endings.stop(id, ""))
    expect texts_at(mo, "/sowings/{id}", buttons).is_empty()
    expect more_time_on(mo, id) == ["More time until Mar 9 · given by mo"]
  })
}

test "a task says when its usual deadline has passed the day that was given" with test_tabs {
  play(() => {
    ((mo, beans), dee) = (mo_with_beans(), joined("dee"))
    id = sprouted_lately(dee, beans)
    give(mo, id, thin, march(9))
    record(dee, id, :sprouted, february(27))
    expect more_time_on(dee, id) == ["More time until Mar 9 · given by mo"]
    record(dee, id, :sprouted, february(28))
    expect more_time_on(dee, id)
      == ["More time until Mar 9 · given by mo · the usual deadline is now later"]
  })
}

test "more time hides no stall and no moved date" with test_tabs {
  play(() => {
    ((mo, beans), fay) = (mo_with_beans(), joined("fay"))
    id = sown_on(fay, beans, february(1))
    expect standings_on_page(mo)
      == (["27 days", "Sprouting expected by Feb 15", "No word"], ["1", "1"])
    give(mo, id, water, march(8))
    expect standings_on_page(mo)
      == (["Stalled", "Sprouting expected by Feb 15", "No word"], ["0", "1"])
    record(fay, id, :sown, february(20))
    expect standings_on_page(mo).0 == ["Date changed", "Sowing moved from Feb 1 to Feb 20"]
  })
}
