// How dates and deadlines are put into words.
import locale
import time { Date }
import ../../share/course { DayRange }
import ../../share/deadlines { Status }
import ../../share/forecasts { Span }
import ../../share/milestones { Milestone }
import ../../src/outlook { Stall }

// ## A day
//
// Each of these is named for when it gives the year: if that's another than today's, or if the day
// is far away.

// For a deadline, or the day of a message or an ending. Gives "Mon, Mar 8", or "Mar 8, 2026".
pub fn day_with_year_if_other(date: Date, today: Date) -> Text {
  if date.year != today.year { return locale.date(date) }
  "{locale.date(date, :short_weekday)}, {locale.date(date, :month_and_day)}"
}

// For a milestone's day, where there's room for its weekday. Gives "Mon, Mar 8", or "Mar 8, 2026".
pub fn day_with_year_if_other_or_far(date: Date, today: Date) -> Text {
  if is_far(date, today) { locale.date(date) } else { day_with_year_if_other(date, today) }
}

// For a milestone's day anywhere else, and for a mark, a forecast, a stall or more time. Gives
// "Mar 8", or "Mar 8, 2026".
pub fn day_with_year_if_far(date: Date, today: Date) -> Text {
  if is_far(date, today) { locale.date(date) } else { locale.date(date, :month_and_day) }
}

// Gives "Mar 8 and Mar 9".
pub fn days_with_year_if_far(dates: [Date], today: Date) -> Text {
  locale.list(dates.map(date => day_with_year_if_far(date, today)))
}

// A day that's about a year away would pass for a near one.
fn is_far(date: Date, today: Date) -> Bool { time.days_between(date, today).abs() > 300 }

// ## Everything else

// Gives "Sprouting moved from Feb 10 to Feb 28", or "Sprouting cleared, was Feb 10".
pub fn date_change(milestone: Milestone, was: Date, current: Date?, today: Date) -> Text {
  (subject, earlier) = (as_subject(milestone), day_with_year_if_far(was, today))
  date = current else return "{subject} cleared, was {earlier}"
  "{subject} moved from {earlier} to {day_with_year_if_far(date, today)}"
}

// Gives "Sprouting expected by Mar 12".
pub fn expected_by(stall: Stall, today: Date) -> Text {
  "{as_subject(stall.milestone)} expected by {day_with_year_if_far(stall.expected_by, today)}"
}

pub fn last_look(stall: Stall, today: Date) -> Text {
  date = stall.looked_on else return "No word"
  "Looked {day_with_year_if_far(date, today)}"
}

pub fn more_time(until: Date, today: Date) -> Text {
  "More time until {day_with_year_if_far(until, today)}"
}

fn as_subject(milestone: Milestone) -> Text {
  "{milestone.noun[..1].upper_ascii()}{milestone.noun[1..]}"
}

pub fn expected(span: Span, today: Date) -> Text { "Expected {days_of(span, today)}" }
pub fn likely_due(span: Span, today: Date) -> Text { "Likely due {days_of(span, today)}" }

fn days_of(span: Span, today: Date) -> Text {
  if span.first == span.last { return day_with_year_if_far(span.first, today) }
  "{day_with_year_if_far(span.first, today)} to {day_with_year_if_far(span.last, today)}"
}

pub fn days(count: Int) -> Text { count.with_noun("day", "days") }

pub fn day_range(range: DayRange) -> Text {
  if range.first == range.last { days(range.last) } else { "{range.first} to {range.last} days" }
}

pub fn from_today(date: Date, today: Date) -> Text {
  match time.days_between(today, date) {
    0 => "today"
    1 => "tomorrow"
    -1 => "yesterday"
    ahead if ahead > 0 => "in {days(ahead)}"
    behind => "{days(-behind)} ago"
  }
}

pub fn standing(status: Status, deadline: Date?, today: Date) -> Text {
  match (status, deadline) {
    (:late, some(due)) => "{days(time.days_between(due, today))} late"
    (:to_do, some(due)) => "Due {from_today(due, today)}"
    (:in_review, _) => "Handed in"
    (:accepted, _) => "Accepted"
    (:left_undone, _) => "Not finished"
    else => "No deadline yet"
  }
}
