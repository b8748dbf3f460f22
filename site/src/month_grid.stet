// A month, drawn as weeks. On a phone each entry is only a dot, and the list below has its words.
import locale
import time { Date, YearMonth }
import ../../src/calendar { Entry }

const max_in_a_day = 3

// The days of each week that the month touches, from Monday to Sunday.
fn days_shown(month: YearMonth) -> List<Date> {
  last = month.last_day()
  month.first_day().monday().through(last.plus_days(7 - last.weekday()) else last)
}

expect days_shown(YearMonth { year: 2027, month: 2 }).size == 28
expect days_shown(YearMonth { year: 2027, month: 5 }).size == 42

pub fn address_of(entry: Entry) -> Href {
  match entry.event {
    :milestone(_) | :expected(_, _) => "/sowings/{entry.sowing_id}"
    :deadline(task_id, _) | :likely_due(task_id, _) => "/sowings/{entry.sowing_id}#task-{task_id}"
  }
}

pub view MonthGrid(month: YearMonth, entries: [Entry], today: Date) {
  live days = days_shown(month)

  <div class="month">
    for date in @days[..min(7, @days.size)] key date {
      <div class="weekday">{locale.date(date, :short_weekday)}</div>
    }
    for date in @days key date {
      <Day
        date={date}
        entries={entries.filter(it => it.date == date)}
        is_today={date == today}
        is_outside={date.month != month.month}
      />
    }
  </div>
}

view Day(date: Date, entries: List<Entry>, is_today: Bool, is_outside: Bool) {
  <div class="day" class.outside={is_outside} aria-current={if is_today { "date" }}>
    <time datetime="{date}">"{date.day}"</time>
    for i, entry in entries[..min(max_in_a_day, entries.size)] key i { <Chip entry={entry}/> }
    if entries.size > max_in_a_day {
      <a class="more" href="/calendar?month={date.year_month()}#day-{date}">
        "+{entries.size - max_in_a_day}"
      </a>
    }
  </div>
}

view Chip(entry: Entry) {
  live words: Text = match (entry.event, entry.learner) {
    (:expected(_, _), _) => "Expected: {entry.title}"
    (:likely_due(_, _), _) => "Likely: {entry.title}"
    (_, some(name)) => "{name}: {entry.title}"
    _ => copy entry.title
  }

  <a
    class="entry"
    class.milestone={entry.event is :milestone(_)}
    class.late={entry.event is :deadline(_, :late)}
    class.done={entry.event is :deadline(_, :in_review | :accepted)}
    class.forecast={entry.event is :expected(_, _) | :likely_due(_, _)}
    class.expected={entry.event is :expected(_, _)}
    href={address_of(entry)}
    data-tip={@words}
  >
    {@words}
  </a>
}

pub view Legend() {
  <p class="row legend muted">
    <span class="milestone">"Milestone"</span>
    <span>"To do"</span>
    <span class="late">"Late"</span>
    <span class="done">"Handed in or accepted"</span>
    <span class="forecast">"Forecast, not a deadline"</span>
  </p>
}
