// Everyone's own calendar. A mentor's also has what their learners still owe.
import time { Date }
import server/backend { Now, User }
import ../share/deadlines { Status }
import ../share/milestones { Milestone }
import ./access
import ./garden
import ./roster
import ./sowings { Summary }
import ./state { database }

pub type Event = milestone(Milestone) | deadline(task_id: Text, status: Status)

// `learner` is none for one of the user's own.
pub data Entry {
  date: Date,
  title: Text,
  event: Event,
  sowing_id: Text,
  crop: Text,
  learner: Text? = none,
}

// A task that can't go on the calendar until its milestone is recorded.
pub data Undated { title: Text, timing: Text, crop: Text }

pub data Calendar { today: Date, entries: List<Entry> = [], undated: List<Undated> = [] }

export query mine(user: User, now: Now) -> Calendar {
  db = database.state()
  today = garden.today(db, now)
  var calendar = Calendar { today }
  for row in access.own_sowings(db, user) { calendar.add_own(sowings.summary(db, row, today)) }

  if access.is_mentor(user) {
    for member in roster.current(database.members().list().items) {
      for row in access.sowings_of(db, user, member.id) {
        if not access.is_own(user, row) { calendar.add_owed(sowings.summary(db, row, today)) }
      }
    }
  }

  calendar.entries.sort_by(entry => entry.date)
  calendar
}

fn Calendar.add_own(edit self, sowing: Summary) {
  for milestone in Milestone.all {
    date = sowing.dates.on(milestone) else continue
    title: Text = "{sowing.crop} {milestone.name}"
    @entries.push(Entry {
      date,
      title,
      event: :milestone(milestone),
      sowing_id: sowing.id,
      crop: sowing.crop,
    })
  }

  @entries.extend(deadlines_in(sowing, status => status is not :left_undone))
  for it in sowing.assignments {
    if it.status is :waiting {
      @undated.push(Undated { title: it.task.title, timing: it.task.timing(), crop: sowing.crop })
    }
  }
}

fn Calendar.add_owed(edit self, sowing: Summary) {
  for entry in deadlines_in(sowing, status => status.is_owed()) {
    @entries.push(Entry { ..entry, learner: sowing.learner })
  }
}

fn deadlines_in(sowing: Summary, is_wanted: fn(Status) -> Bool) -> List<Entry> {
  sowing.assignments.filter(it => is_wanted(it.status)).filter_map(it => Entry {
    date: try it.due,
    title: it.task.title,
    event: :deadline(it.task_id, it.status),
    sowing_id: sowing.id,
    crop: sowing.crop,
  })
}
