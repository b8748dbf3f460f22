// What a growing sowing is waiting for: when that's expected, and whether it has stalled.
import time { Date }
import ../share/course { UsualTimes }
import ../share/forecasts { Forecasts }
import ../share/milestones { Milestone }
import ./assignments { Assignment }
import ./sowing { Sowing }

pub data Stall { milestone: Milestone, expected_by: Date, looked_on: Date? }

pub data Outlook { forecasts: Forecasts = Forecasts {}, stall: Stall? = none }

const days_to_sow = 14

// Once every task has its deadline, nothing depends on the milestones that are left.
pub fn awaited(sowing: Sowing, tasks: [Assignment]) -> Milestone? {
  if sowing.has_ended() or tasks.all(it => it.due is not none) { return none }
  sowing.dates.awaited()
}

pub fn of(sowing: Sowing, tasks: [Assignment], usual: UsualTimes, today: Date) -> Outlook {
  milestone = awaited(sowing, tasks) else return Outlook {}
  ahead = forecasts.of(sowing.dates, usual)
  expected_by = last_expected_day(sowing, milestone, ahead) else return Outlook {}
  if today > expected_by {
    return Outlook {
      stall: Stall { milestone, expected_by, looked_on: sowing.looks.get(milestone) },
    }
  }

  Outlook { forecasts: ahead }
}

fn last_expected_day(sowing: Sowing, milestone: Milestone, ahead: Forecasts) -> Date? {
  if milestone is not :sown { return ahead.for_milestone(milestone)?.last }
  sowing.started_on.plus_days(days_to_sow) else panic("a sowing never starts in the future")
}
