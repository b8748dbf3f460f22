// What the brief and NOTES.md say about a sowing's tasks, for claims to use. None of this is built.
// It calls none of the code that it judges, so that one slip can't spoil both.
import time { Date }
import ../share/course { Task }
import ../share/deadlines { Progress, Status }
import ./sowing { Sowing }

// A sowing is held to a task as it was reported on, or as it stood when the sowing ended, or else
// as the mentor has it now. This is none if the sowing has no such task.
pub spec fn task_held(sowing: Sowing, course: Map<Text, Task>, id: Text) -> Task? {
  if sowing.work.get(id) is some(work) { return work.task }
  if sowing.ending is some(ending) { ending.tasks.get(id) } else { course.get(id) }
}

// The number of the last day on which the task is on time.
pub spec fn last_day(sowing: Sowing, task: Task) -> Int? {
  start = match task.milestone {
    :sown => sowing.dates.sown
    :sprouted => sowing.dates.sprouted
    :flowered => sowing.dates.flowered
  }

  (try start).day_number() + task.days_after
}

pub spec fn progress(sowing: Sowing, id: Text) -> Progress {
  if sowing.work.get(id) is some(work) { work.progress } else { :unreported }
}

pub spec fn status(sowing: Sowing, id: Text, task: Task, today: Date) -> Status {
  match (progress(sowing, id), sowing.ending, last_day(sowing, task)) {
    (:accepted, _, _) => :accepted
    (_, some(_), _) => :left_undone
    (_, _, none) => :waiting
    (:handed_in, _, _) => :in_review
    (_, _, some(due)) => if today.day_number() > due { :late } else { :to_do }
  }
}
