// How a task's deadline follows from what has happened in the plot.
import time { Date }
import ./course { Task }
import ./milestones { Dates }

// What the learner and the mentor have done about a task.
pub type Progress = unreported | handed_in | sent_back | accepted

pub type Status =
  | waiting  // Its milestone hasn't been recorded, so it has no deadline.
  | to_do
  | late
  | in_review
  | accepted
  | left_undone  // The sowing ended first.

pub fn usual_deadline(task: Task, dates: Dates) -> Date? {
  claim (result is none) == (dates.on(task.milestone) is none)
  claim if result is some(due) and dates.on(task.milestone) is some(start) {
    due.day_number() == start.day_number() + task.days_after
  }

  start = try dates.on(task.milestone)
  start.plus_days(task.days_after) else panic("a date in the future is never recorded")
}

// How far ahead a mentor may put a deadline when they give more time.
pub const max_days_ahead = 60

// The last day on which the task is on time, for a learner who may have been given more time.
pub fn deadline(task: Task, dates: Dates, given_until: Date?) -> Date? {
  // More time never gives a task a deadline, or brings one forward.
  claim (result is none) == (dates.on(task.milestone) is none)
  claim if result is some(due) and dates.on(task.milestone) is some(start) {
    due.day_number() >= start.day_number() + task.days_after
  }

  usual = try usual_deadline(task, dates)
  if given_until is some(day) and day > usual { day } else { usual }
}

pub fn status(due: Date?, progress: Progress, has_ended: Bool, today: Date) -> Status {
  claim (result is :late)
    == (not has_ended
      and progress is :unreported | :sent_back
      and due is some(last_day)
      and today.day_number() > last_day.day_number())
  claim (result is :accepted) == (progress is :accepted)

  if progress is :accepted { return :accepted }
  if has_ended { return :left_undone }
  last_day = due else return :waiting
  if progress is :handed_in { return :in_review }
  if time.days_between(last_day, today) > 0 { :late } else { :to_do }
}

// Whether the next move is the learner's.
pub fn Status.is_owed(self) -> Bool { self is :to_do | :late }
