// A crop's tasks as they fall for one sowing: each with its deadline and its status. Every list,
// count and calendar is made from these.
import time { Date }
import ../share/course { Task }
import ../share/deadlines { Progress, Status }
import ./brief
import ./sowing { Sowing }

pub data Assignment {
  key task_id: Text,
  task: Task,
  due: Date?,
  progress: Progress,
  status: Status,
}

// The tasks that this sowing is held to. `course` is its crop's tasks as they are now.
pub fn tasks_for(sowing: Sowing, course: Map<Text, Task>) -> Map<Text, Task> {
  claim every id: Text { result.get(id) == brief.task_held(sowing, course, id) }

  var tasks = if sowing.ending is some(ending) { copy ending.tasks } else { copy course }
  for id, work in sowing.work { tasks[id] = work.task }
  tasks
}

fn assignment(sowing: Sowing, task_id: Str, task: Task, today: Date) -> Assignment {
  claim result.due?.day_number() == brief.last_day(sowing, task_id, task)

  progress = sowing.work.get(task_id)?.progress else :unreported
  due = deadlines.deadline(task, sowing.dates, sowing.extensions.get(task_id)?.until)
  status = deadlines.status(due, progress, sowing.has_ended(), today)
  Assignment { task_id, task, due, progress, status }
}

pub fn all(sowing: Sowing, course: Map<Text, Task>, today: Date) -> List<Assignment> {
  // The list has just the tasks that the sowing is held to, once each, even after it has ended.
  claim every it in result { brief.task_held(sowing, course, it.task_id) == it.task }
  claim every id: Text {
    brief.task_held(sowing, course, id) is none or any it in result { it.task_id == id }
  }

  claim every i in 0..result.size {
    every j in 0..i { result[i].task_id != result[j].task_id }
  }

  claim every it in result {
    it.progress == brief.progress(sowing, it.task_id)
      and it.status == brief.status(sowing, it.task_id, it.task, today)
  }

  // A task has no deadline and can't be late until its milestone is recorded. From then on, its
  // deadline is that date plus its days, or the day that it was given until if that's later.
  claim every it in result {
    if sowing.dates.on(it.task.milestone) is some(start) {
      usual = start.day_number() + it.task.days_after
      given = sowing.extensions.get(it.task_id)?.until.day_number() else usual
      it.due is some(due) and due.day_number() == max(usual, given)
    } else {
      it.due is none and it.status is not :late
    }
  }

  // Nobody is called late before their last day is over, or with a task that's out of their hands.
  claim every it in result {
    if it.status is :late {
      sowing.ending is none
        and it.due is some(due)
        and due.day_number() < today.day_number()
        and not (sowing.work.get(it.task_id) is some(work)
          and work.progress is :handed_in | :accepted)
    }
  }

  // Nobody who is behind is overlooked: each task that's overdue is late.
  claim every it in result {
    if sowing.ending is none and it.due is some(due) and due.day_number() < today.day_number() {
      it.status is :late
        or (sowing.work.get(it.task_id) is some(work) and work.progress is :handed_in | :accepted)
    }
  }

  // A task only counts as finished if it was accepted in this very sowing.
  claim every it in result {
    (it.status is :accepted)
      == (sowing.work.get(it.task_id) is some(work) and work.progress is :accepted)
  }

  tasks = tasks_for(sowing, course)
  unsorted = tasks.map((id, task) => assignment(sowing, id, task, today))

  // This step is for the claim that no task is left out.
  prove every id, _ in tasks {
    any it in unsorted { it.task_id == id }
  }

  unsorted.sorted_by(it => it.task.place_in_course())
}

pub fn are_complete(assignments: [Assignment]) -> Bool {
  not assignments.is_empty() and assignments.all(it => it.status is :accepted)
}
