// The order of the Reports screen.
import test_tabs { css }
import server/scenarios { TestClient, kill, move_clock, start }
import ../share/course { CropDetails, Task }
import ../share/milestones { february }
import ./account { joined, signed_in }
import ./crops
import ./main { play }
import ./people { id_of }
import ./reports
import ./reviews
import ./scenes { as_seen, hand_in, learners_waiting, open_bush_beans, open_crop, open_weedy_beans, record, sown_on, texts_at, water }

with scenarios

test "a report keeps its place within the day, until it's sent back" with test_tabs {
  play(() => {
    (mo, ann, bo) = (signed_in("admin"), joined("ann"), joined("bo"))
    beans = open_bush_beans(mo)
    (anns, bos) = (sown_on(ann, beans, february(28)), sown_on(bo, beans, february(28)))
    hand_in(bo, bos, water)
    move_clock(1h)
    hand_in(ann, anns, water)
    expect texts_at(mo, "/reports", ".task hgroup a") == ["bo: Bush beans", "ann: Bush beans"]

    move_clock(1h)
    hand_in(bo, bos, water, "One more thing.")
    expect learners_waiting(mo) == ["bo", "ann"]
    for date in [none, some(february(28))] { record(bo, bos, :sown, date) }
    expect learners_waiting(mo) == ["bo", "ann"]
    for is_disabled in [true, false] {
      mo.send(Server.people.set_disabled(id_of(mo, "bo"), is_disabled))
    }

    expect learners_waiting(mo) == ["bo", "ann"]
    kill()
    start([])
    expect learners_waiting(mo) == ["bo", "ann"]

    mo.send(Server.reviews.decide(as_seen(mo, bos, water), :send_back, "Add the date."))
    move_clock(1h)
    hand_in(signed_in("bo"), bos, water)
    expect texts_at(mo, "/reports", ".task hgroup a") == ["ann: Bush beans", "bo: Bush beans"]
  })
}

test "50 reports in the evening don't keep the morning's off the screen" with test_tabs {
  set_time_limit(2m)
  play(() => {
    (mo, ann, bo) = (signed_in("admin"), joined("ann"), joined("bo"))
    bos = sown_on(bo, open_bush_beans(mo), february(28))
    course = List.filled_by(50, number => Task { title: "Task {number}", instructions: "" })
    peas = open_crop(mo, CropDetails { name: "Peas", about: "" }, course)
    titles = List.filled_by(50, number => Text("Task {number * 7 % 50}"))  // out of that order
    anns = sown_on(ann, peas, february(28))
    hand_in(bo, bos, water)
    move_clock(10h)
    for title in titles { hand_in(ann, anns, title) }

    desk = mo.open_tab("/reports")
    expect desk.texts(css(".task h3")) == [Text(water)] + titles[..49]
    expect desk.is_visible("1 more will appear as you answer these.")
  })
}

// A clock may stand still, or be set back, so neither a time nor a day tells who came first.
type Between = nothing | restart | minutes(Minutes) | days(Days)
type Minutes = Int where -90 <= it <= 90
type Days = Int where -2 <= it <= 2
data Turn { between: Between, is_ann: Bool }

test "reports are in the order that they came, whatever the clock and the server do meanwhile" (
  turns: [Turn; 6],
) {
  set_time_limit(2m)
  play(() => {
    (mo, ann, bo) = (signed_in("admin"), joined("ann"), joined("bo"))
    beans = open_weedy_beans(mo, 6)
    (anns, bos) = (sown_on(ann, beans, february(1)), sown_on(bo, beans, february(1)))
    course = mo.send(Server.crops.one(beans)).tasks.reversed()
    var sent = List<(Text, Text)>()
    for at, turn in turns {
      match turn.between {
        :nothing => {}
        :restart => {
          kill()
          start([])
        }
        :minutes(count) => move_clock(count * 1m)
        :days(count) => move_clock(count * 24h)
      }

      (learner, id) = if turn.is_ann { (copy ann, copy anns) } else { (copy bo, copy bos) }
      learner.send(Server.reports.send(id, course[at].id, "Done.", none))
      sent.push((id, course[at].id))
    }

    shown = mo.send(Server.reviews.queue()).reports.map(it => it.thread.submission)
    expect shown.map(it => (it.sowing_id, it.task_id)) == sent
  })
}
