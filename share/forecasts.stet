// When a sowing's next milestones and tasks are likely to come. A forecast is never a deadline.
import time { Date }
import ./course { Task, UsualTimes }
import ./milestones { Dates, Milestone }

pub data Span { first: Date, last: Date }

fn Span.later_by(self, fewest: Int, most: Int) -> Span {
  Span {
    first: @first.plus_days(fewest) else panic("a date in the future is never recorded"),
    last: @last.plus_days(most) else panic("a date in the future is never recorded"),
  }
}

// A milestone that has been recorded has no forecast, so nor has a task that has a deadline.
pub data Forecasts { sprouted: Span? = none, flowered: Span? = none }

pub fn of(dates: Dates, usual: UsualTimes) -> Forecasts {
  sprouted = expected(:sprouted, dates, usual, dates.sown.map(only))
  flowered = expected(:flowered, dates, usual, dates.sprouted.map(only) else sprouted)
  Forecasts { sprouted, flowered }
}

fn only(day: Date) -> Span { Span { first: day, last: day } }

fn expected(milestone: Milestone, dates: Dates, usual: UsualTimes, previous: Span?) -> Span? {
  if dates.on(milestone) is not none { return none }
  range = try usual.until(milestone)
  (try previous).later_by(range.first, range.last)
}

pub fn Forecasts.for_milestone(self, milestone: Milestone) -> Span? {
  match milestone {
    :sown => none
    :sprouted => @sprouted
    :flowered => @flowered
  }
}

pub fn Forecasts.for_task(self, task: Task) -> Span? {
  claim (result is none) == (@for_milestone(task.milestone) is none)
  claim if result is some(likely) and @for_milestone(task.milestone) is some(start) {
    likely.first.day_number() == start.first.day_number() + task.days_after
      and likely.last.day_number() == start.last.day_number() + task.days_after
  }

  (try @for_milestone(task.milestone)).later_by(task.days_after, task.days_after)
}
