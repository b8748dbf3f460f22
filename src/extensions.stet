// More time on a task, which a mentor gives to one learner.
import calls { Edit }
import time { Date }
import server/backend { Staff, Tx }
import ../share/course { Task }
import ../share/deadlines { max_days_ahead }
import ./access
import ./account
import ./assignments
import ./garden
import ./sowing { Extension, Sowing }
import ./state { State }

// `given_by` is the mentor's name.
pub data ShownExtension { task_id: Text, until: Date, given_by: Text }

pub fn shown(db: State, sowing: Sowing, task_id: Str) -> ShownExtension? {
  saved = try sowing.extensions.get(task_id)
  ShownExtension { task_id, until: saved.until, given_by: account.name_of(db, saved.given_by) }
}

// Gives more time, replaces its day, or takes it back if the day is none.
export mutation set(
  mentor: Staff,
  edit db: State,
  edit tx: Tx,
  id: Text,
  task_id: Text,
  change: Edit<Date?>,
) -> Date? {
  var row = access.sowing_to_extend(db, mentor, tx, id)
  until = change.over(row.sowing.extensions.get(task_id)?.until)
  (course, today) = (access.crop_of(db, row).tasks, garden.today(db, tx.now))
  extend(edit row.sowing, course, task_id, until, tx.user_id, today)
  row.save(edit db)
  until
}

fn extend(
  edit sowing: Sowing,
  course: Map<Text, Task>,
  task_id: Text,
  until: Date?,
  mentor_id: Str,
  today: Date,
) {
  sowing.check_growing()
  tasks = assignments.tasks_for(sowing, course)
  task = tasks.get(task_id) else fail calls.invalid("That task has been removed from the course.")
  if sowing.work.get(task_id) is some(work) and work.progress is :accepted {
    fail calls.invalid("That task has already been accepted.")
  }

  if until is some(day) {
    usual = deadlines.usual_deadline(task, sowing.dates) else fail calls.invalid(
      "That task has no deadline until the day of {task.milestone.noun} is recorded."
    )
    check_day(day, usual, today)
    sowing.extensions[task_id] = Extension { until: day, given_by: mentor_id }
  } else {
    _ = sowing.extensions.swap_remove(task_id)
  }
}

fn check_day(day: Date, usual: Date, today: Date) {
  if day < today {
    fail calls.invalid("That day has passed. Choose today or a later one.")
  }

  if time.days_between(today, day) > max_days_ahead {
    fail calls.invalid("That's over {max_days_ahead} days ahead. Choose an earlier day.")
  }

  if day <= usual {
    fail calls.invalid("Choose a day that's later than the usual deadline.")
  }
}
