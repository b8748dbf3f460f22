// A crop's tasks as they fall for one sowing: each with its deadline and its status. Every list,
// count and calendar is made from these.
import time { Date }
import ../share/course { Task }
import ../share/deadlines { Progress, Status }
import ./sowing { Sowing }

pub data Assignment {
  key task_id: Text,
  task: Task,
  due: Date?,
  progress: Progress,
  status: Status,
}

// The tasks that this sowing is held to. `course` is its crop's tasks as they are now.
pub fn tasks_for(sowing: Sowing, course: Map<Text, Task>) -> Map<Text, Task> {
  var tasks = if sowing.ending is some(ending) { copy ending.tasks } else { copy course }
  for id, work in sowing.work { tasks[id] = work.task }
  tasks
}

pub fn assignment(sowing: Sowing, task_id: Str, task: Task, today: Date) -> Assignment {
  claim result.task == task and result.task_id == task_id

  progress = sowing.work.get(task_id)?.progress else :unreported
  due = deadlines.deadline(task, sowing.dates)
  status = deadlines.status(due, progress, sowing.has_ended(), today)
  Assignment { task_id, task, due, progress, status }
}

pub fn all(sowing: Sowing, course: Map<Text, Task>, today: Date) -> List<Assignment> {
  // A task has no deadline and can't be late until its milestone is recorded. From then on, its
  // deadline is that date plus its days.
  claim every it in result {
    if sowing.dates.on(it.task.milestone) is some(start) {
      it.due is some(due) and due.day_number() == start.day_number() + it.task.days_after
    } else {
      it.due is none and it.status is not :late
    }
  }

  // Nobody is called late unless they could hand the task in right now, and haven't.
  claim every it in result {
    if it.status is :late {
      sowing.ending is none
        and it.due is some(due)
        and due.day_number() < today.day_number()
        and not (sowing.work.get(it.task_id) is some(work)
          and work.progress is :handed_in | :accepted)
    }
  }

  // A task only counts as finished if it was accepted in this very sowing.
  claim every it in result {
    (it.status is :accepted)
      == (sowing.work.get(it.task_id) is some(work) and work.progress is :accepted)
  }

  tasks_for(sowing, course)
    .map((id, task) => assignment(sowing, id, task, today))
    .sorted_by(it => it.task.place_in_course())
}

pub fn are_complete(assignments: [Assignment]) -> Bool {
  not assignments.is_empty() and assignments.all(it => it.status is :accepted)
}
