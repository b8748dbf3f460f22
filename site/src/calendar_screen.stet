// A month of deadlines, milestones and forecasts, as a grid and as a list.
import browser
import icons { Icon }
import locale
import time { Date, YearMonth }
import ../../share/forecasts { Span }
import ../../share/ical
import ../../src/calendar { Entry, Undated }
import ./layout { Shell }
import ./month_grid { Legend, MonthGrid, address_of }
import ./task_card { StatusBadge }
import ./wording

view CalendarScreen(month: YearMonth? = none) at "/calendar" in Shell {
  live mine = await Server.calendar.mine()
  live shown = month else @mine.today.year_month()
  live in_month = @mine.entries.filter(it => it.date.year_month() == @shown)
  live late_before =
    @mine.entries.filter(it => it.event is :deadline(_, :late) and it.date < @shown.first_day())

  <title>"Calendar"</title>
  <header>
    <h1>{locale.date(@shown.first_day(), :month_and_year)}</h1>
    <MonthLinks month={@shown}/>
  </header>
  <MonthGrid month={@shown} entries={@mine.entries} today={@mine.today}/>
  <div class="row">
    <Legend/>
    <DownloadButton entries={@mine.entries}/>
  </div>
  <div class="columns">
    <section class="wide agenda">
      <h2>"In {locale.date(@shown.first_day(), :month)}"</h2>
      if @in_month.is_empty() { <p class="empty">"Nothing falls in this month."</p> }
      <Agenda entries={@in_month} today={@mine.today}/>
      if not @late_before.is_empty() {
        <h2>"Still owed from before"</h2>
        <Agenda entries={@late_before} today={@mine.today}/>
      }
    </section>
    if not @mine.undated.is_empty() { <UndatedTasks tasks={@mine.undated}/> }
  </div>
}

view MonthLinks(month: YearMonth) {
  <nav class="row" aria-label="Months">
    if month.plus_months(-1) is some(previous) {
      <a class="button icon" aria-label="Previous month" href="/calendar?month={previous}">
        <Icon name={icons.chevron_left}/>
      </a>
    }
    <a class="button" href="/calendar">"Today"</a>
    if month.plus_months(1) is some(next) {
      <a class="button icon" aria-label="Next month" href="/calendar?month={next}">
        <Icon name={icons.chevron_right}/>
      </a>
    }
  </nav>
}

view DownloadButton(entries: [Entry]) {
  live events = entries.filter_map(entry => owed_event(entry))

  if not @events.is_empty() {
    <button
      class="ghost small end"
      data-tip="A file for your calendar app. Get a new one when your dates change."
      on.click={Files.download(File([ical.write(@events, Clock.now())], "sowing-day.ics"))}
    >
      <Icon name={icons.download}/>
      "Download my deadlines"
    </button>
  }
}

fn owed_event(entry: Entry) -> ical.Event? {
  :deadline(task_id, status) = entry.event else return none
  if not status.is_owed() or entry.learner is not none { return none }
  ical.Event {
    id: "{entry.sowing_id}-{task_id}",
    date: entry.date,
    title: "{entry.crop}: {entry.title}",
  }
}

// A day's entries share one label. So if any is a milestone, the label follows the rule for those,
// which gives the year wherever the rule for deadlines does, and also when the day is far away.
fn day_label(date: Date, entries: [Entry], today: Date) -> Text {
  has_milestone = entries.any(it => it.date == date and it.event is :milestone(_))
  if has_milestone {
    wording.day_with_year_if_other_or_far(date, today)
  } else {
    wording.day_with_year_if_other(date, today)
  }
}

view Agenda(entries: [Entry], today: Date) {
  <ul class="list linked-list">
    for i, entry in entries key i {
      is_first_of_day = i == 0 or entries[i - 1].date != entry.date
      <li>
        if is_first_of_day {
          <span class="when" id="day-{entry.date}">{day_label(entry.date, entries, today)}</span>
        } else {
          <span class="when"></span>
        }
        <div>
          <a href={address_of(entry)}>{entry.title}</a>
          if entry.event is :deadline(_, _) | :likely_due(_, _) {
            <small>
              if entry.learner is some(name) { "{name}: " }
              {entry.crop}
            </small>
          }
        </div>
        match entry.event {
          :deadline(_, status) => <StatusBadge status={status} due={entry.date} today={today}/>
          :milestone(_) => <Icon name={icons.sprout} class="success"/>
          :expected(_, last) => <span class="forecast">
            {wording.expected(Span { first: entry.date, last }, today)}
          </span>
          :likely_due(_, last) => <span class="forecast">
            {wording.likely_due(Span { first: entry.date, last }, today)}
          </span>
        }
      </li>
    }
  </ul>
}

view UndatedTasks(tasks: [Undated]) {
  <section class="undated">
    <h2>"Waiting for your plants"</h2>
    <p class="muted">"These get a deadline when you record their milestone."</p>
    <ul class="list">
      for i, it in tasks key i {
        <li><div>{it.title}<small>"{it.crop} · {it.timing}"</small></div></li>
      }
    </ul>
  </section>
}
