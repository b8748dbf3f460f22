// More time on a task, which a mentor gives to one learner.
import calls { Edit }
import time { Date }
import server/backend { Staff, Tx }
import ../share/course { Task, UsualTimes }
import ../share/deadlines { max_days_ahead }
import ../share/milestones { Milestone }
import ./access
import ./account
import ./assignments
import ./brief
import ./garden
import ./sowing { Extension, Sowing }
import ./sowing_rules
import ./state { State }

// `given_by` is the mentor's name.
pub data ShownExtension { task_id: Text, until: Date, given_by: Text }

pub fn shown(db: State, sowing: Sowing, task_id: Str) -> ShownExtension? {
  saved = try sowing.extensions.get(task_id)
  ShownExtension { task_id, until: saved.until, given_by: account.name_of(db, saved.given_by) }
}

const own_time = "Only another mentor can change how much time you have."

// Gives more time, replaces its day, or takes it back if the day is none.
export mutation set(
  mentor: Staff,
  edit db: State,
  edit tx: Tx,
  id: Text,
  task_id: Text,
  change: Edit<Date?>,
) -> Date? {
  // The day is one that may be given, and nothing in the sowing changes but this task's extra time.
  claim if succeeds {
    brief.sowing_at(old db, id) is some(was)
      and brief.sowing_at(db, id) is some(now)
      and brief.may_extend(was, brief.course_of(db, was), task_id, result, db.garden.today(tx.now))
      and now.extensions.get(task_id)?.until == result
      and brief.only_extends(was, now, task_id)
  }

  // The proofs of `State.rules` go by these claims, since the body is too long for them to read.
  claim identical(tx, old tx)
  claim if fails {
    identical(db, old db)
  } else {
    brief.is_mentors_step(old db, db, tx.user_id, id, tx.now)
  }

  var row = access.others_sowing(db, mentor, tx, id, own_time)
  until = change.over(row.sowing.extensions.get(task_id)?.until)
  (course, today) = (access.crop_of(db, row).tasks, garden.today(db, tx.now))
  spec earlier = row.sowing
  extend(edit row.sowing, course, task_id, until, tx.user_id, today)

  // These steps shorten the proofs of the claims.
  prove row.sowing.extensions.get(task_id)?.until == until
  prove brief.only_extends(earlier, row.sowing, task_id)
  prove sowing_rules.extends_truly(earlier, row.sowing, tx.user_id)
  prove identical(brief.sowing_of(db, row.learner_id, id), some(earlier))
  row.save(edit db)
  prove identical(brief.sowing_of(db, row.learner_id, id), some(row.sowing))
  until
}

fn extend(
  edit sowing: Sowing,
  course: Map<Text, Task>,
  task_id: Text,
  until: Date?,
  mentor_id: Str,
  today: Date,
) {
  claim succeeds == brief.may_extend(old sowing, course, task_id, until, today)
  claim brief.only_extends(old sowing, sowing, task_id)
  claim if succeeds {
    sowing.extensions.get(task_id)?.until == until
      and sowing_rules.keeps_the_record(old sowing, sowing)
      and sowing_rules.extends_truly(old sowing, sowing, mentor_id)
  }

  sowing.check_growing()
  tasks = assignments.tasks_for(sowing, course)
  task = tasks.get(task_id) else fail calls.invalid("That task has been removed from the course.")
  if sowing.work.get(task_id) is some(work) and work.progress is :accepted {
    fail calls.invalid("That task has already been accepted.")
  }

  if until is some(day) {
    usual = deadlines.usual_deadline(task, sowing.dates) else fail calls.invalid(
      "That task has no deadline until the day of {task.milestone.noun} is recorded."
    )
    check_day(day, usual, today)
    sowing.extensions[task_id] = Extension { until: day, given_by: mentor_id }
  } else {
    _ = sowing.extensions.swap_remove(task_id)
  }
}

fn check_day(day: Date, usual: Date, today: Date) {
  if day < today {
    fail calls.invalid("That day has passed. Choose today or a later one.")
  }

  if time.days_between(today, day) > max_days_ahead {
    fail calls.invalid("That's over {max_days_ahead} days ahead. Choose an earlier day.")
  }

  if day <= usual {
    fail calls.invalid("Choose a day that's later than the usual deadline.")
  }
}

// More time on one task moves no other's deadline, and no forecast, stall, question or mark.
pub proof fn more_time_moves_nothing_else(
  was: Sowing,
  now: Sowing,
  task_id: Text,
  course: Map<Text, Task>,
  usual: UsualTimes,
  today: Date,
) {
  require brief.only_extends(was, now, task_id)
  claim every id: Text {
    brief.task_held(now, course, id) == brief.task_held(was, course, id)
      and if id != task_id and brief.task_held(was, course, id) is some(task) {
        brief.last_day(now, id, task) == brief.last_day(was, id, task)
          and brief.status(now, id, task, today) == brief.status(was, id, task, today)
      }
  }

  claim brief.stalled_after(now, course, usual, today)
    == brief.stalled_after(was, course, usual, today)
  claim brief.question(now, course, usual, today) == brief.question(was, course, usual, today)
  claim every milestone: Milestone {
    brief.forecast(now, course, usual, milestone, today)
        == brief.forecast(was, course, usual, milestone, today)
      and brief.is_put_off(now, course, usual, milestone)
        == brief.is_put_off(was, course, usual, milestone)
  }
}
