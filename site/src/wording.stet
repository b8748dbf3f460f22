// How dates and deadlines are put into words.
import locale
import time { Date }
import ../../share/deadlines { Status }

// Gives "Mon, Mar 8", or "Mar 8, 2026" in another year.
pub fn day(date: Date, today: Date) -> Text {
  if date.year != today.year { return locale.date(date) }
  "{locale.date(date, :short_weekday)}, {locale.date(date, :month_and_day)}"
}

// Gives "Mar 8 and Mar 9".
pub fn short_days(dates: [Date]) -> Text {
  locale.list(dates.map(date => locale.date(date, :month_and_day)))
}

pub fn days(count: Int) -> Text { count.with_noun("day", "days") }

pub fn from_today(date: Date, today: Date) -> Text {
  match time.days_between(today, date) {
    0 => "today"
    1 => "tomorrow"
    -1 => "yesterday"
    ahead if ahead > 0 => "in {days(ahead)}"
    behind => "{days(-behind)} ago"
  }
}

pub fn standing(status: Status, deadline: Date?, today: Date) -> Text {
  match (status, deadline) {
    (:late, some(due)) => "{days(time.days_between(due, today))} late"
    (:to_do, some(due)) => "Due {from_today(due, today)}"
    (:in_review, _) => "Handed in"
    (:accepted, _) => "Accepted"
    (:left_undone, _) => "Not finished"
    else => "No deadline yet"
  }
}
