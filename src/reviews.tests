import tasks
import test_tabs { css }
import server/scenarios { becomes_true, wait }
import ../share/milestones { february }
import ./account { joined, signed_in }
import ./main { play }
import ./people { invited }
import ./scenes { accept, as_seen, badges, hand_in, open_beans, record, sprouted }
import ./sowings

with scenarios

test "accepting a task locks the date that it depends on, and no other" with test_tabs {
  play(() => {
    (admin, ann) = (signed_in("admin"), joined("ann"))
    id = sprouted(ann, open_beans(admin))
    hand_in(ann, id, "Thin")
    (desk, plot) = (admin.open_tab("/reports"), ann.open_tab("/sowings/{id}"))
    desk.click("Accept Thin by ann")
    expect desk.is_visible("This is final, and locks their day of sprouting at Wed, Feb 17.")
    desk.click("Accept and lock")
    expect desk.count(css(".task")) == 0

    expect becomes_true(15s, () => badges(plot) == ["17 days late", "Accepted", "No deadline yet"])
    expect plot.is_visible("Attempt 1 · 1 of 3 accepted")
    expect plot.is_visible("Change the day of sowing")
      and not plot.is_visible("Change the day of sprouting")
    expect record(ann, id, :sprouted, each(some(february(18)), none)) fails e
      and e.message.contains("locked")
    expect hand_in(ann, id, "Thin") fails e and e.message == "That task has already been accepted."
    record(ann, id, :sown, february(9))
  })
}

test "a report that's sent back needs a reason, and is owed again" with test_tabs {
  play(() => {
    (admin, ann) = (signed_in("admin"), joined("ann"))
    id = sprouted(ann, open_beans(admin))
    hand_in(ann, id, "Thin")
    desk = admin.open_tab("/sowings/{id}")
    desk.click("Send back Thin by ann")
    expect desk.is_visible("Say what's still needed, so that they can put it right.")
    desk.type("Your reply to Thin by ann", "Take out two more.")
    desk.click("Send back Thin by ann")

    plot = ann.open_tab("/sowings/{id}")
    expect badges(plot)[1] == "2 days late" and plot.is_visible("Report again: Thin")
    expect plot.texts(css(".byline"))[1] == "Admin sent this back · Mon, Mar 1"
    expect plot.is_visible("Change the day of sprouting")

    // The last reply isn't left in the form, to be sent with the next one.
    hand_in(ann, id, "Thin")
    expect becomes_true(5s, () => desk.is_visible("Accept Thin by ann"))
    expect desk.value("Your reply to Thin by ann") == ""
  })
}

test "nobody accepts their own report, and no learner accepts anyone's" with test_tabs {
  play(() => {
    (admin, ann) = (signed_in("admin"), joined("ann"))
    beans = open_beans(admin)
    (admins, anns) = (sprouted(admin, beans), sprouted(ann, beans))
    hand_in(admin, admins, "Thin")
    hand_in(ann, anns, "Thin")
    expect accept(ann, anns, "Thin") fails e and e.kind is :forbidden
    expect accept(admin, admins, "Thin") fails e
      and e.message == "Another mentor has to review your own report."
    expect not admin.open_tab("/sowings/{admins}").is_visible("Accept Thin by Admin")
    accept(invited("mo", :mentor).0, admins, "Thin")
  })
}

test "a mentor doesn't accept a report, or lock a date, that they haven't seen" with test_tabs {
  play(() => {
    (admin, ann) = (signed_in("admin"), joined("ann"))
    id = sprouted(ann, open_beans(admin))
    hand_in(ann, id, "Thin")
    desk = admin.open_tab("/reports")
    desk.click("Accept Thin by ann")
    desk.set_network(:late_request(2s))
    desk.click("Accept and lock")
    if each(true, false) {
      record(ann, id, :sprouted, february(25))
    } else {
      hand_in(ann, id, "Thin", "They died.")
    }

    expect becomes_true(10s, () => desk.has_text(css("body"), "has changed since you saw it"))
    expect admin.send(Server.reviews.queue()).reports.size == 1
  })
}

test "a date that moves while the mentor is being asked isn't locked" with test_tabs {
  play(() => {
    (admin, ann) = (signed_in("admin"), joined("ann"))
    id = sprouted(ann, open_beans(admin))
    hand_in(ann, id, "Thin")
    desk = admin.open_tab("/reports")
    desk.click("Accept Thin by ann")
    record(ann, id, :sprouted, february(25))
    wait(5s)
    desk.click("Accept and lock")
    expect desk.has_text(css("body"), "has changed since")
    expect admin.send(Server.reviews.queue()).reports.size == 1
  })
}

test "when two mentors accept as the learner moves the date, just one of them succeeds" {
  play(() => {
    (admin, (mo, _), ann) = (signed_in("admin"), invited("mo", :mentor), joined("ann"))
    id = sprouted(ann, open_beans(admin))
    hand_in(ann, id, "Thin")
    seen = as_seen(admin, id, "Thin")
    moving = calls.Edit.of(some(february(17)), some(february(25)))
    simulate(only: [], () => {
      racers = [
        admin.new_call(Server.reviews.decide(seen, :accept, "")),
        mo.new_call(Server.reviews.decide(seen, :accept, "Good.")),
        ann.new_call(Server.sowings.set_date(id, :sprouted, moving)),
      ]
      replies = tasks.map_index(racers.size, i => racers[i].send())
      expect replies.count(reply => reply.status() < 300) == 1
      after = ann.send(Server.sowings.one(id)).milestones[1]
      expect after.date == february(if after.is_locked { 17 } else { 25 })
    })
  })
}

test "a late report that a moved date has made look on time is shown with the move" with test_tabs {
  play(() => {
    (admin, ann) = (signed_in("admin"), joined("ann"))
    id = sprouted(ann, open_beans(admin))
    hand_in(ann, id, "Thin")
    record(ann, id, :sprouted, february(25))
    desk = admin.open_tab("/reports")
    expect badges(desk) == ["Came on time"]
    expect desk.is_visible("The day of sprouting was changed from Feb 17 to Feb 25.")
  })
}

type DayInFebruary = Int where 14 <= it <= 20

test "wherever a mentor can lock a date, they see each other day that it has been" (
  moves: List<DayInFebruary?>,
  last: DayInFebruary,
) with test_tabs {
  set_time_limit(2m)
  play(() => {
    (admin, ann) = (signed_in("admin"), joined("ann"))
    id = sprouted(ann, open_beans(admin))
    hand_in(ann, id, "Thin")
    for number in moves { record(ann, id, :sprouted, number.map(it => february(it))) }
    record(ann, id, :sprouted, february(last))
    for desk in [admin.open_tab("/reports"), admin.open_tab("/sowings/{id}")] {
      shown = desk.texts(css(".task form")).join("")
      for number in 14..=20 {
        if number == last { continue }
        expect shown.contains("Feb {number}") == (number == 17 or moves.any(it => it == number))
      }
    }
  })
}

test "a disabled person's report can still be reviewed on their sowing" with test_tabs {
  play(() => {
    (admin, (dee, dee_id)) = (signed_in("admin"), invited("dee"))
    id = sprouted(dee, open_beans(admin))
    hand_in(dee, id, "Thin")
    admin.send(Server.people.set_disabled(dee_id, true))
    desk = admin.open_tab("/sowings/{id}")
    desk.click("Accept Thin by dee")
    desk.click("Accept and lock")
    expect badges(desk)[1] == "Accepted"
  })
}
