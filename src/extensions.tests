import server/scenarios { TestClient, day, move_clock }
import ../share/milestones { march }
import ./account { joined, signed_in }
import ./crops { remove_task, task_named }
import ./endings
import ./examples { open_bush_beans }
import ./main { play }
import ./outlook { sown_on }
import ./people { invited }
import ./reports { hand_in, task_id }
import ./reviews { accept }
import ./roster
import ./sowings { february, record }
import ./tasks

with scenarios

const water = "Water in and label the row"
const slugs = "Check for slugs"
const thin = "Thin the seedlings"

fn mo_with_beans() -> (TestClient, Text) {
  (mo, _) = invited("mo", :mentor)
  beans = open_bush_beans(mo)
  (mo, beans)
}

// Water, Slugs and Thin were due on February 9, 20 and 27.
fn joined_late(learner: TestClient, beans: Str) -> Text {
  id = sown_on(learner, beans, february(8))
  record(learner, id, :sprouted, february(17))
  id
}

// Thin is due on March 7.
fn sprouted_lately(learner: TestClient, beans: Str) -> Text {
  id = sown_on(learner, beans, february(18))
  record(learner, id, :sprouted, february(25))
  id
}

// `was` is the day that the mentor has seen, if there's one to replace.
pub fn give(mentor: TestClient, id: Str, title: Str, until: Date?, was: Date? = none) {
  _ = mentor.send(Server.extensions.set(id, task_id(mentor, id, title), Edit.of(was, until)))
}

fn due(client: TestClient, id: Str, title: Str) -> Date? {
  all = client.send(Server.sowings.one(id)).summary.assignments
  all.first_where(it => it.task.title == title)?.due
}

fn days_behind(mentor: TestClient) -> List<Int> {
  mentor.send(Server.roster.overview()).growing.map(it => it.days_behind)
}

fn edit_task(mentor: TestClient, beans: Str, title: Str, change: fn(Task) -> Task) {
  seen = task_named(mentor, beans, title)
  _ = mentor.send(Server.tasks.update(beans, seen.id, Edit.of(seen.task, change(seen.task))))
}

test "the later of the day that was given and the usual deadline counts" {
  play(() => {
    ((mo, beans), dee) = (mo_with_beans(), joined("dee"))
    id = sprouted_lately(dee, beans)
    expect due(dee, id, thin) == march(7)
    give(mo, id, thin, march(9))
    for (sprouted, deadline) in [(february(26), 9), (march(1), 11), (february(25), 9)] {
      record(dee, id, :sprouted, sprouted)
      expect due(dee, id, thin) == march(deadline)
    }

    edit_task(mo, beans, thin, task => Task { ..task, days_after: 20 })
    expect due(dee, id, thin) == march(17)
    edit_task(mo, beans, thin, task => Task { ..task, days_after: 1 })
    expect due(dee, id, thin) == march(9)
  })
}

test "the day is from today to 60 days ahead, and later than the usual deadline" {
  play(() => {
    ((mo, beans), dee, bo) = (mo_with_beans(), joined("dee"), joined("bo"))
    (dees, april_30) = (sprouted_lately(dee, beans), Date.of(2027, 4, 30))
    expect give(mo, dees, thin, march(7)) fails e
      and e.message == "Choose a day that's later than the usual deadline."
    for far in [Date.of(2027, 5, 1), Date.of(9999, 12, 31)] {
      expect give(mo, dees, thin, far) fails e
        and e.message == "That's over 60 days ahead. Choose an earlier day."
    }

    give(mo, dees, thin, april_30)
    expect due(dee, dees, thin) == april_30
    give(mo, dees, thin, march(8), was: april_30)
    expect due(dee, dees, thin) == march(8)

    bos = joined_late(bo, beans)
    expect give(mo, bos, water, february(28)) fails e
      and e.message == "That day has passed. Choose today or a later one."
    give(mo, bos, water, march(1))
    expect days_behind(mo)[0] == 9
    give(signed_in("admin"), bos, water, none, was: march(1))
    expect days_behind(mo)[0] == 20
  })
}

test "only a mentor gives more time or takes it back, and never on their own sowing" {
  play(() => {
    ((mo, beans), admin) = (mo_with_beans(), signed_in("admin"))
    (ann, bo) = (joined("ann"), joined("bo"))
    (anns, mos) = (joined_late(ann, beans), joined_late(mo, beans))
    watering = task_id(ann, anns, water)
    for change in [Edit.of(none, some(march(8))), Edit.of(some(march(8)), none)] {
      for (client, id) in [(copy ann, copy anns), (copy bo, copy anns), (copy mo, copy mos)] {
        expect client.send(Server.extensions.set(id, watering, change)) fails e
          and e.kind is :forbidden
      }

      for id in [anns, mos] { _ = admin.send(Server.extensions.set(id, watering, change)) }
    }
  })
}

test "more time can't be changed on an accepted task or an ended sowing, and isn't carried over" {
  play(() => {
    ((mo, beans), ann) = (mo_with_beans(), joined("ann"))
    id = joined_late(ann, beans)
    for title in [water, thin] { give(mo, id, title, march(8)) }
    hand_in(ann, id, water)
    accept(mo, id, water)
    until = each(some(march(9)), none)
    expect give(mo, id, water, until, was: march(8)) fails e
      and e.message == "That task has already been accepted."

    second = ann.send(Server.endings.start_again(id, ""))
    expect give(mo, id, thin, until, was: march(8)) fails e and e.message.contains("has ended")
    expect due(ann, id, water) == march(8) and due(ann, id, thin) == march(8)
    record(ann, second, :sown, march(1))
    expect due(ann, second, water) == march(2)
  })
}

test "more time gives no deadline to a task whose milestone isn't recorded" {
  play(() => {
    ((mo, beans), dee) = (mo_with_beans(), joined("dee"))
    id = sprouted_lately(dee, beans)
    for title in [slugs, thin] { give(mo, id, title, march(9)) }
    record(dee, id, :sprouted, none)
    expect due(dee, id, thin) is none
    expect give(mo, id, thin, march(20), was: march(9)) fails e
      and e.message == "That task has no deadline until the day of sprouting is recorded."

    give(mo, id, slugs, none, was: march(9))
    record(dee, id, :sprouted, february(25))
    expect due(dee, id, slugs) == february(28) and due(dee, id, thin) == march(9)
  })
}

test "a reported task's usual deadline is the one that it had then, even once it's removed" {
  play(() => {
    ((mo, beans), dee) = (mo_with_beans(), joined("dee"))
    id = sprouted_lately(dee, beans)
    hand_in(dee, id, thin)
    edit_task(mo, beans, thin, task => Task { ..task, days_after: 20 })
    give(mo, id, thin, march(8))
    checking = task_id(mo, id, slugs)
    for title in [slugs, thin] { remove_task(mo, beans, title) }
    give(mo, id, thin, march(9), was: march(8))
    expect due(dee, id, thin) == march(9)
    expect mo.send(Server.extensions.set(id, checking, Edit.of(none, some(march(9))))) fails e
      and e.message == "That task has been removed from the course."
  })
}
