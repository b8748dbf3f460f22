// What a growing sowing is waiting for: when that's expected, whether to ask about it, and whether
// it has stalled.
import calls
import time { Date }
import ../share/course { Task, UsualTimes }
import ../share/forecasts { Forecasts }
import ../share/milestones { Milestone }
import ./assignments { Assignment }
import ./brief
import ./sowing { Sowing }

pub data Stall { milestone: Milestone, expected_by: Date, looked_on: Date? }

pub data Outlook {
  forecasts: Forecasts = Forecasts {},
  stall: Stall? = none,
  question: Milestone? = none,
}

const days_to_sow = 14
const quiet_days_after_look = 2

// Once every task has its deadline, nothing depends on the milestones that are left.
pub fn awaited(sowing: Sowing, tasks: [Assignment]) -> Milestone? {
  if sowing.has_ended() or tasks.all(it => it.due is not none) { return none }
  sowing.dates.awaited()
}

pub fn of(sowing: Sowing, tasks: [Assignment], usual: UsualTimes, today: Date) -> Outlook {
  milestone = awaited(sowing, tasks) else return Outlook {}
  ahead = forecasts.of(sowing.dates, usual)
  expected_by = last_expected_day(sowing, milestone, ahead) else return Outlook {}
  looked_on = sowing.looks.get(milestone)
  question = if is_recent(looked_on, today) { none } else { some(milestone) }
  if today > expected_by {
    return Outlook { stall: Stall { milestone, expected_by, looked_on }, question }
  }

  has_begun = ahead.for_milestone(milestone) is some(span) and today >= span.first
  Outlook { forecasts: ahead, question: if has_begun { question } else { none } }
}

// Saves the learner's "Not yet".
pub fn add_look(edit sowing: Sowing, course: Map<Text, Task>, milestone: Milestone, today: Date) {
  claim succeeds == (brief.awaited(old sowing, course) == milestone)
  claim if succeeds { sowing.looks.get(milestone) == today }
  claim every other: Milestone {
    other == milestone or sowing.looks.get(other) == (old sowing).looks.get(other)
  }

  claim identical(sowing, Sowing { ..old sowing, looks: sowing.looks })

  sowing.check_growing()
  if awaited(sowing, assignments.all(sowing, course, today)) != milestone {
    fail calls.invalid("This crop isn't waiting for its day of {milestone.noun}.")
  }

  sowing.looks[milestone] = today
}

// A look can be in the future if a clock that was fast has been put right, and then hides nothing.
fn is_recent(look: Date?, today: Date) -> Bool {
  look is some(day) and 0 <= time.days_between(day, today) <= quiet_days_after_look
}

fn last_expected_day(sowing: Sowing, milestone: Milestone, ahead: Forecasts) -> Date? {
  if milestone is not :sown { return ahead.for_milestone(milestone)?.last }
  sowing.started_on.plus_days(days_to_sow) else panic("a sowing never starts in the future")
}

// ## What the claims mean

pub spec fn is_stall_of(
  sowing: Sowing,
  course: Map<Text, Task>,
  usual: UsualTimes,
  today: Date,
  stall: Stall?,
) -> Bool {
  last = brief.stalled_after(sowing, course, usual, today) else return stall is none
  stall is some(it)
    and it.expected_by.day_number() == last
    and brief.awaited(sowing, course) == it.milestone
    and it.looked_on == sowing.looks.get(it.milestone)
}

pub spec fn are_forecasts_of(
  sowing: Sowing,
  course: Map<Text, Task>,
  usual: UsualTimes,
  today: Date,
  shown: Forecasts,
) -> Bool {
  every milestone: Milestone {
    match (
      brief.forecast(sowing, course, usual, milestone, today),
      shown.for_milestone(milestone),
    ) {
      (none, none) => true
      (some(days), some(span)) =>
        span.first.day_number() == days.0 and span.last.day_number() == days.1
      _ => false
    }
  }
}
