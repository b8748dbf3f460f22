// The queue on the Reports screen. src/reviews.tests has what a mentor then decides.
import calls { Seen }
import test_tabs { css }
import server/scenarios { becomes_true, day, kill, move_clock, start }
import ../share/course { CropDetails, Task }
import ../share/milestones { february, march }
import ./account { joined, signed_in }
import ./crops
import ./main { play }
import ./people { id_of, invited }
import ./reports
import ./reviews
import ./scenes {
  accept, as_seen, badges, hand_in, learners_waiting, open_beans, open_bush_beans, open_crop,
  open_weedy_beans, record, sown_on, sprouted, texts_at, water,
}

with scenarios

// ## What's in it

test "the queue has what's waiting, oldest first, and says what came late" with test_tabs {
  play(() => {
    (admin, ann, bo) = (signed_in("admin"), joined("ann"), joined("bo"))
    beans = open_beans(admin)
    (anns, bos) = (sprouted(ann, beans), sprouted(bo, beans))
    record(bo, bos, :sprouted, february(19))
    hand_in(bo, bos, "Thin")
    hand_in(bo, bos, "Water")
    accept(admin, bos, "Water")
    hand_in(admin, sprouted(admin, beans), "Water")
    move_clock(1 * day)
    hand_in(ann, anns, "Thin")
    move_clock(1 * day)
    hand_in(bo, bos, "Thin", "One more thing.")

    desk = admin.open_tab("/reports")
    expect desk.texts(css(".task hgroup a")) == ["bo: Beans", "ann: Beans"]
    expect badges(desk) == ["Came on time", "Came 3 days late"]
    expect desk.texts(css("nav .badge")) == ["2"]
  })
}

test "a flood of reports is shown 50 at a time, and all of it is counted" with test_tabs {
  set_time_limit(2m)
  play(() => {
    (admin, ann, bo) = (signed_in("admin"), joined("ann"), joined("bo"))
    beans = open_weedy_beans(admin, 30)
    for learner in each([copy ann, copy bo], [copy bo, copy ann]) {
      id = sprouted(learner, beans)
      for it in admin.send(Server.crops.one(beans)).tasks {
        learner.send(Server.reports.send(id, it.id, "Done.", none))
      }

      move_clock(1 * day)
    }

    shown = admin.send(Server.reviews.queue()).reports
    expect shown.map(it => it.waiting_since)
      == List.filled(30, march(1)) + List.filled(20, march(2))
    admin.send(Server.reviews.decide(Seen.of(shown[0].thread.submission), :accept, ""))
    desk = admin.open_tab("/reports")
    expect desk.count(css(".task")) == 50 and desk.texts(css("nav .badge")) == ["59"]
    expect desk.is_visible("9 more will appear as you answer these.")
  })
}

test "a disabled person's reports leave the queue and its counts, until they're enabled"
    with test_tabs {
  set_time_limit(2m)
  play(() => {
    (admin, (dee, dee_id), eve) = (signed_in("admin"), invited("dee"), joined("eve"))
    beans = open_weedy_beans(admin, 60)
    (dees, eves) = (sprouted(dee, beans), sprouted(eve, beans))
    for it in admin.send(Server.crops.one(beans)).tasks {
      dee.send(Server.reports.send(dees, it.id, "Junk.", none))
    }

    move_clock(1 * day)
    hand_in(eve, eves, "Weed")
    (desk, at_first) = (admin.open_tab("/reports"), admin.send(Server.reviews.queue()))
    expect desk.texts(css(".task hgroup a")) == List.filled(50, Text("dee: Beans"))
    expect desk.is_visible("11 more will appear as you answer these.")

    admin.send(Server.people.set_disabled(dee_id, true))
    expect becomes_true(15s, () => desk.texts(css(".task hgroup a")) == ["eve: Beans"])
    expect desk.texts(css("nav .badge")) == ["1"] and not desk.has_text(css("main"), "more will")

    admin.send(Server.people.set_disabled(dee_id, false))
    expect admin.send(Server.reviews.queue()) == at_first
    expect becomes_true(15s, () => desk.texts(css("nav .badge")) == ["61"])
  })
}

// ## Its order

test "a report keeps its place within the day, until it's sent back" with test_tabs {
  play(() => {
    (mo, ann, bo) = (signed_in("admin"), joined("ann"), joined("bo"))
    beans = open_bush_beans(mo)
    (anns, bos) = (sown_on(ann, beans, february(28)), sown_on(bo, beans, february(28)))
    hand_in(bo, bos, water)
    move_clock(1h)
    hand_in(ann, anns, water)
    expect texts_at(mo, "/reports", ".task hgroup a") == ["bo: Bush beans", "ann: Bush beans"]

    move_clock(1h)
    hand_in(bo, bos, water, "One more thing.")
    expect learners_waiting(mo) == ["bo", "ann"]
    for date in [none, some(february(28))] { record(bo, bos, :sown, date) }
    expect learners_waiting(mo) == ["bo", "ann"]
    for is_disabled in [true, false] {
      mo.send(Server.people.set_disabled(id_of(mo, "bo"), is_disabled))
    }

    expect learners_waiting(mo) == ["bo", "ann"]
    kill()
    start([])
    expect learners_waiting(mo) == ["bo", "ann"]

    mo.send(Server.reviews.decide(as_seen(mo, bos, water), :send_back, "Add the date."))
    move_clock(1h)
    hand_in(signed_in("bo"), bos, water)
    expect texts_at(mo, "/reports", ".task hgroup a") == ["ann: Bush beans", "bo: Bush beans"]
  })
}

test "50 reports in the evening don't keep the morning's off the screen" with test_tabs {
  set_time_limit(2m)
  play(() => {
    (mo, ann, bo) = (signed_in("admin"), joined("ann"), joined("bo"))
    bos = sown_on(bo, open_bush_beans(mo), february(28))
    course = List.filled_by(50, number => Task { title: "Task {number}", instructions: "" })
    peas = open_crop(mo, CropDetails { name: "Peas", about: "" }, course)
    titles = List.filled_by(50, number => Text("Task {number * 7 % 50}"))  // out of that order
    anns = sown_on(ann, peas, february(28))
    hand_in(bo, bos, water)
    move_clock(10h)
    for title in titles { hand_in(ann, anns, title) }

    desk = mo.open_tab("/reports")
    expect desk.texts(css(".task h3")) == [Text(water)] + titles[..49]
    expect desk.is_visible("1 more will appear as you answer these.")
  })
}

// A clock may stand still, or be set back, so neither a time nor a day tells who came first.
type Between = nothing | restart | minutes(Minutes) | days(Days)
type Minutes = Int where -90 <= it <= 90
type Days = Int where -2 <= it <= 2
data Turn { between: Between, is_ann: Bool }

test "reports are in the order that they came, whatever the clock and the server do meanwhile" (
  turns: [Turn; 6],
) {
  set_time_limit(2m)
  play(() => {
    (mo, ann, bo) = (signed_in("admin"), joined("ann"), joined("bo"))
    beans = open_weedy_beans(mo, 6)
    (anns, bos) = (sown_on(ann, beans, february(1)), sown_on(bo, beans, february(1)))
    course = mo.send(Server.crops.one(beans)).tasks.reversed()
    var sent = List<(Text, Text)>()
    for at, turn in turns {
      match turn.between {
        :nothing => {}
        :restart => {
          kill()
          start([])
        }
        :minutes(count) => move_clock(count * 1m)
        :days(count) => move_clock(count * 24h)
      }

      (learner, id) = if turn.is_ann { (copy ann, copy anns) } else { (copy bo, copy bos) }
      learner.send(Server.reports.send(id, course[at].id, "Done.", none))
      sent.push((id, course[at].id))
    }

    shown = mo.send(Server.reviews.queue()).reports.map(it => it.thread.submission)
    expect shown.map(it => (it.sowing_id, it.task_id)) == sent
  })
}
