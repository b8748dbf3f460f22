// Everyone's own calendar. A mentor's also has what their learners still owe.
import time { Date }
import server/backend { Now, User }
import server/members { Member }
import ../share/deadlines { Status }
import ../share/forecasts { Span }
import ../share/milestones { Milestone }
import ./access
import ./access { SowingRow }
import ./assignments
import ./brief
import ./garden
import ./outlook
import ./people
import ./roles { Role }
import ./sowings { Summary }
import ./state { database, State }

// A forecast goes on the calendar on its first day.
pub type Event =
  | milestone(Milestone)
  | deadline(task_id: Text, status: Status)
  | expected(Milestone, last: Date)
  | likely_due(task_id: Text, last: Date)

// `learner` is none for one of the user's own.
pub data Entry {
  date: Date,
  title: Text,
  event: Event,
  sowing_id: Text,
  crop: Text,
  learner: Text? = none,
}

// A task that can't go on the calendar until its milestone is recorded.
pub data Undated { title: Text, timing: Text, crop: Text }

pub data Calendar { today: Date, entries: List<Entry> = [], undated: List<Undated> = [] }

export query mine(user: User, now: Now) -> Calendar {
  db = database.state()
  everyone = if access.is_mentor(user) { database.members().list().items } else { [] }
  calendar_of(db, user, everyone, garden.today(db, now))
}

// A plot's own learner sees more of it on their calendar than a mentor does.
type Viewer = learner | mentor

fn calendar_of(db: State, user: User, everyone: [Member], today: Date) -> Calendar {
  spec is_mentor = user.role >= Role.mentor.rank()

  // Each entry is true of the user's own plot, or for a mentor, is something that another owes.
  claim every entry in result.entries {
    belongs(entry, db, user.id, :learner, today)
      or (is_mentor and any it in everyone {
        not it.disabled and it.id != user.id and belongs(entry, db, it.id, :mentor, today)
      })
  }

  // Nothing is left off.
  claim has_plot(result.entries, db, user.id, :learner, today)
  claim every it in everyone {
    if is_mentor and not it.disabled and it.id != user.id {
      has_plot(result.entries, db, it.id, :mentor, today)
    }
  }

  claim every i in 1..result.entries.size { result.entries[i - 1].date <= result.entries[i].date }

  var entries = plot_entries(db, user, user.id, :learner, today)
  others =
    everyone.filter(people.is_current).filter(it => access.is_mentor(user) and it.id != user.id)
  for done, member in others {
    invariant every it in others[..done] { has_plot(entries, db, it.id, :mentor, today) }

    entries.extend(plot_entries(db, user, member.id, :mentor, today))
  }

  // A day has room for just a few entries, so its forecasts mustn't push a deadline out of sight.
  sorted =
    entries.sorted_by(entry => (entry.date, entry.event is :expected(_, _) | :likely_due(_, _)))

  prove every it in others { has_plot(sorted, db, it.id, :mentor, today) }
  Calendar {
    today,
    entries: sorted,
    undated: access.own_sowings(db, user)
      .flat_map(row => undated_in(sowings.summary(db, row, today))),
  }
}

fn plot_entries(
  db: State,
  user: User,
  learner_id: Text,
  viewer: Viewer,
  today: Date,
) -> List<Entry> {
  claim every entry in result { belongs(entry, db, learner_id, viewer, today) }
  claim if learner_id == user.id or user.role >= Role.mentor.rank() {
    has_plot(result, db, learner_id, viewer, today)
  }

  rows = access.sowings_of(db, user, learner_id)
  var entries = List<Entry>()
  for done, row in rows {
    invariant every it in rows[..done] { has_sowing(entries, db, learner_id, it.id, viewer, today) }

    entries.extend(sowing_entries(db, row, viewer, today))
  }

  entries
}

fn sowing_entries(db: State, row: SowingRow, viewer: Viewer, today: Date) -> List<Entry> {
  proved require identical(brief.sowing_of(db, row.learner_id, row.id), some(row.sowing))
  claim every entry in result { belongs(entry, db, row.learner_id, viewer, today) }
  claim has_sowing(result, db, row.learner_id, row.id, viewer, today)

  sowing = sowings.summary(db, row, today)
  deadlines = deadlines_in(sowing, viewer)

  // The assignments that are shown, and the deadlines that belong on the calendar, are the same.
  prove every it in sowing.assignments {
    if it.due is some(due) {
      day_of(db, row.learner_id, row.id, :deadline(it.task_id, it.status), viewer, today)
        == if is_shown(it.status, viewer) { some(due.day_number()) } else { none }
    }
  }

  prove every event: Event {
    if event is :deadline(id, status)
        and day_of(db, row.learner_id, row.id, event, viewer, today) is not none {
      any it in sowing.assignments {
        it.task_id == id and it.status == status and it.due is not none and is_shown(status, viewer)
      }
    }
  }

  if viewer is :mentor { return deadlines }
  dated = milestones_in(sowing) + deadlines
  prove every event: Event {
    if event is :milestone(_) | :deadline(_, _)
        and day_of(db, row.learner_id, row.id, event, viewer, today) is not none {
      has_entry(dated, row.id, event)
    }
  }

  dated + forecasts_in(db, row, sowing, today)
}

fn milestones_in(sowing: Summary) -> List<Entry> {
  claim every entry in result {
    entry.sowing_id == sowing.id
      and entry.learner is none
      and entry.event is :milestone(milestone)
      and sowing.dates.on(milestone) == entry.date
  }

  claim every milestone: Milestone {
    sowing.dates.on(milestone) is none or has_entry(result, sowing.id, :milestone(milestone))
  }

  Milestone.all.filter_map(milestone => Entry {
    date: try sowing.dates.on(milestone),
    title: "{sowing.crop} {milestone.name}",
    event: :milestone(milestone),
    sowing_id: sowing.id,
    crop: sowing.crop,
  })
}

fn is_shown(status: Status, viewer: Viewer) -> Bool {
  if viewer is :learner { status is not :left_undone } else { status.is_owed() }
}

fn deadlines_in(sowing: Summary, viewer: Viewer) -> List<Entry> {
  claim every entry in result {
    entry.sowing_id == sowing.id
      and (entry.learner is none) == (viewer is :learner)
      and any it in sowing.assignments {
        is_shown(it.status, viewer)
          and it.due == entry.date
          and entry.event == :deadline(it.task_id, it.status)
      }
  }

  claim every it in sowing.assignments {
    if is_shown(it.status, viewer) and it.due is not none {
      has_entry(result, sowing.id, :deadline(it.task_id, it.status))
    }
  }

  sowing.assignments.filter(it => is_shown(it.status, viewer)).filter_map(it => Entry {
    date: try it.due,
    title: it.task.title,
    event: :deadline(it.task_id, it.status),
    sowing_id: sowing.id,
    crop: sowing.crop,
    learner: if viewer is :mentor { some(sowing.learner) } else { none },
  })
}

fn forecasts_in(db: State, row: SowingRow, sowing: Summary, today: Date) -> List<Entry> {
  proved require identical(brief.sowing_of(db, row.learner_id, row.id), some(row.sowing))
  proved require sowing.id == row.id
  proved require outlook.are_forecasts_of(
    row.sowing,
    brief.course_of(db, row.sowing),
    brief.usual_times_of(db, row.sowing),
    today,
    sowing.outlook.forecasts,
  )
  proved require every it in sowing.assignments {
    brief.task_held(row.sowing, brief.course_of(db, row.sowing), it.task_id) == it.task
  }

  proved require every id: Text {
    brief.task_held(row.sowing, brief.course_of(db, row.sowing), id) is none
      or any it in sowing.assignments { it.task_id == id }
  }

  claim every entry in result { belongs(entry, db, row.learner_id, :learner, today) }
  claim every event: Event {
    if event is :expected(_, _) | :likely_due(_, _)
        and day_of(db, row.learner_id, row.id, event, :learner, today) is not none {
      has_entry(result, row.id, event)
    }
  }

  // Each forecast that belongs on the calendar is one of the sowing's.
  prove every event: Event {
    if event is :expected(milestone, last)
        and day_of(db, row.learner_id, row.id, event, :learner, today) is not none {
      sowing.outlook.forecasts.for_milestone(milestone)?.last == last
    }
  }

  prove every event: Event {
    if event is :likely_due(id, last)
        and day_of(db, row.learner_id, row.id, event, :learner, today) is not none {
      any it in sowing.assignments {
        it.task_id == id and sowing.outlook.forecasts.for_task(it.task)?.last == last
      }
    }
  }

  expected_in(sowing) + likely_due_in(sowing)
}

fn expected_in(sowing: Summary) -> List<Entry> {
  claim every entry in result {
    entry.sowing_id == sowing.id
      and entry.learner is none
      and entry.event is :expected(milestone, last)
      and sowing.outlook.forecasts.for_milestone(milestone) == Span { first: entry.date, last }
  }

  claim every milestone: Milestone {
    if sowing.outlook.forecasts.for_milestone(milestone) is some(span) {
      has_entry(result, sowing.id, :expected(milestone, span.last))
    }
  }

  Milestone.all.filter_map(milestone => {
    span = try sowing.outlook.forecasts.for_milestone(milestone)
    Entry {
      date: span.first,
      title: "{sowing.crop} {milestone.noun}",
      event: :expected(milestone, span.last),
      sowing_id: sowing.id,
      crop: sowing.crop,
    }
  })
}

fn likely_due_in(sowing: Summary) -> List<Entry> {
  claim every entry in result {
    entry.sowing_id == sowing.id and entry.learner is none and any it in sowing.assignments {
      sowing.outlook.forecasts.for_task(it.task) is some(span)
        and span.first == entry.date
        and entry.event == :likely_due(it.task_id, span.last)
    }
  }

  claim every it in sowing.assignments {
    if sowing.outlook.forecasts.for_task(it.task) is some(span) {
      has_entry(result, sowing.id, :likely_due(it.task_id, span.last))
    }
  }

  sowing.assignments.filter_map(it => {
    span = try sowing.outlook.forecasts.for_task(it.task)
    Entry {
      date: span.first,
      title: it.task.title,
      event: :likely_due(it.task_id, span.last),
      sowing_id: sowing.id,
      crop: sowing.crop,
    }
  })
}

fn undated_in(sowing: Summary) -> List<Undated> {
  sowing.assignments
    .filter(it => it.status is :waiting)
    .map(it => Undated { title: it.task.title, timing: it.task.timing(), crop: sowing.crop })
}

// ## What the claims mean

// The number of the day on which this viewer's calendar has an event of this learner's sowing, or
// none if it doesn't belong there. Learners get their milestones, their forecasts, and each
// deadline that wasn't left undone. Mentors get what's still owed.
spec fn day_of(
  db: State,
  learner_id: Text,
  sowing_id: Text,
  event: Event,
  viewer: Viewer,
  today: Date,
) -> Int? {
  opaque

  claim result is none or brief.sowing_of(db, learner_id, sowing_id) is not none

  sowing = try brief.sowing_of(db, learner_id, sowing_id)
  match event {
    :milestone(milestone) => {
      if viewer is :mentor { return none }
      (try sowing.dates.on(milestone)).day_number()
    }
    :deadline(id, status) => {
      if status is :left_undone or (viewer is :mentor and status is not :to_do | :late) {
        return none
      }

      task = try brief.task_held(sowing, brief.course_of(db, sowing), id)
      if status == brief.status(sowing, id, task, today) {
        brief.last_day(sowing, id, task)
      } else {
        none
      }
    }
    :expected(milestone, last) => {
      if viewer is :mentor { return none }
      days = try brief.forecast(
        sowing,
        brief.course_of(db, sowing),
        brief.usual_times_of(db, sowing),
        milestone,
        today,
      )
      if days.1 == last.day_number() { days.0 } else { none }
    }
    :likely_due(id, last) => {
      if viewer is :mentor { return none }
      task = try brief.task_held(sowing, brief.course_of(db, sowing), id)
      days = try brief.forecast(
        sowing,
        brief.course_of(db, sowing),
        brief.usual_times_of(db, sowing),
        task.milestone,
        today,
      )
      if days.1 + task.days_after == last.day_number() { days.0 + task.days_after } else { none }
    }
  }
}

spec fn belongs(entry: Entry, db: State, learner_id: Text, viewer: Viewer, today: Date) -> Bool {
  day_of(db, learner_id, entry.sowing_id, entry.event, viewer, today) == entry.date.day_number()
    and (entry.learner is none) == (viewer is :learner)
}

spec fn has_plot(
  entries: [Entry],
  db: State,
  learner_id: Text,
  viewer: Viewer,
  today: Date,
) -> Bool {
  every id: Text { has_sowing(entries, db, learner_id, id, viewer, today) }
}

spec fn has_sowing(
  entries: [Entry],
  db: State,
  learner_id: Text,
  id: Text,
  viewer: Viewer,
  today: Date,
) -> Bool {
  every event: Event {
    day_of(db, learner_id, id, event, viewer, today) is none or has_entry(entries, id, event)
  }
}

spec fn has_entry(entries: [Entry], sowing_id: Text, event: Event) -> Bool {
  any entry in entries { entry.sowing_id == sowing_id and entry.event == event }
}
