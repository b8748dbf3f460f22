// What the brief and NOTES.md say about a sowing's tasks, for claims to use. None of this is built.
// It calls none of the code that it judges, so that one slip can't spoil both.
import time { Date }
import server/private_rows
import ../share/course { Task }
import ../share/deadlines { Progress, Status }
import ../share/milestones { Milestone }
import ./sowing { Sowing }
import ./state { State }

// A sowing is held to a task as it was reported on, or as it stood when the sowing ended, or else
// as the mentor has it now. This is none if the sowing has no such task.
pub spec fn task_held(sowing: Sowing, course: Map<Text, Task>, id: Text) -> Task? {
  if sowing.work.get(id) is some(work) { return work.task }
  if sowing.ending is some(ending) { ending.tasks.get(id) } else { course.get(id) }
}

// The number of the last day on which the task is on time.
pub spec fn last_day(sowing: Sowing, task: Task) -> Int? {
  start = match task.milestone {
    :sown => sowing.dates.sown
    :sprouted => sowing.dates.sprouted
    :flowered => sowing.dates.flowered
  }

  (try start).day_number() + task.days_after
}

pub spec fn progress(sowing: Sowing, id: Text) -> Progress {
  if sowing.work.get(id) is some(work) { work.progress } else { :unreported }
}

pub spec fn status(sowing: Sowing, id: Text, task: Task, today: Date) -> Status {
  match (progress(sowing, id), sowing.ending, last_day(sowing, task)) {
    (:accepted, _, _) => :accepted
    (_, some(_), _) => :left_undone
    (_, _, none) => :waiting
    (:handed_in, _, _) => :in_review
    (_, _, some(due)) => if today.day_number() > due { :late } else { :to_do }
  }
}

// ## Being behind

// This is 0 for a task that isn't late.
pub spec fn days_late(sowing: Sowing, course: Map<Text, Task>, id: Text, today: Date) -> Int {
  task = task_held(sowing, course, id) else return 0
  due = last_day(sowing, task) else return 0
  if status(sowing, id, task, today) is :late { today.day_number() - due } else { 0 }
}

// A sowing is behind by as many days as its oldest late task has been late, or by 0 if it has none.
pub spec fn is_behind_by(sowing: Sowing, course: Map<Text, Task>, today: Date, days: Int) -> Bool {
  (every id: Text { days_late(sowing, course, id, today) <= days })
    and (days == 0 or any id: Text { days_late(sowing, course, id, today) == days })
}

pub spec fn has_late_task(sowing: Sowing, course: Map<Text, Task>, today: Date) -> Bool {
  any id: Text { days_late(sowing, course, id, today) > 0 }
}

pub spec fn is_behind(db: State, learner_id: Text, today: Date) -> Bool {
  any id: Text {
    sowing_of(db, learner_id, id) is some(sowing)
      and has_late_task(sowing, course_of(db, sowing), today)
  }
}

pub spec fn is_growing(db: State, learner_id: Text, id: Text) -> Bool {
  sowing_of(db, learner_id, id) is some(sowing) and sowing.ending is none
}

// ## Dates that have moved

// Whether the milestone is unlocked, has a task that follows it, and is cleared or later than it
// was.
pub spec fn is_put_off(sowing: Sowing, course: Map<Text, Task>, milestone: Milestone) -> Bool {
  (every _, work in sowing.work {
    work.progress is not :accepted or work.task.milestone != milestone
  })
    and (any id: Text { task_held(sowing, course, id)?.milestone == milestone })
    and any it in sowing.corrections {
      it.milestone == milestone and if sowing.dates.on(milestone) is some(day) { it.was < day }
    }
}

// Whether this is the earliest of the days that the milestone had before it was corrected.
pub spec fn was_earliest(sowing: Sowing, milestone: Milestone, day: Date) -> Bool {
  (any it in sowing.corrections { it.milestone == milestone and it.was == day })
    and every it in sowing.corrections { it.milestone != milestone or day <= it.was }
}

// ## What's saved

// The sowing that's saved under this id, if it's this learner's.
pub spec fn sowing_of(db: State, learner_id: Text, id: Text) -> Sowing? {
  (try db.sowings.row(id)).read(private_rows.read_as(learner_id))
}

pub spec fn course_of(db: State, sowing: Sowing) -> Map<Text, Task> {
  if db.crops.row(sowing.crop_id) is some(crop) { crop.tasks } else { Map() }
}
