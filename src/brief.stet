// What the brief and NOTES.md say about a sowing's tasks, for claims to use. None of this is built.
// It calls none of the code that it judges, so that one slip can't spoil both.
import time { Date }
import server/private_rows
import ../share/course { Task, UsualTimes }
import ../share/deadlines { Progress, Status }
import ../share/milestones { Milestone }
import ./sowing { Sowing }
import ./sowing_rules
import ./state { State }

// A sowing is held to a task as it was reported on, or as it stood when the sowing ended, or else
// as the mentor has it now. This is none if the sowing has no such task.
pub spec fn task_held(sowing: Sowing, course: Map<Text, Task>, id: Text) -> Task? {
  if sowing.work.get(id) is some(work) { return work.task }
  if sowing.ending is some(ending) { ending.tasks.get(id) } else { course.get(id) }
}

// The claims that no task is left out all rest on `task_held`, so it has a claim of its own.
pub proof fn a_growing_sowing_is_held_to_every_task(sowing: Sowing, course: Map<Text, Task>) {
  require sowing.ending is none
  claim every id, _ in course { task_held(sowing, course, id) is not none }
}

// The number of the milestone's day, plus the task's days.
pub spec fn usual_last_day(sowing: Sowing, task: Task) -> Int? {
  start = match task.milestone {
    :sown => sowing.dates.sown
    :sprouted => sowing.dates.sprouted
    :flowered => sowing.dates.flowered
  }

  (try start).day_number() + task.days_after
}

// The number of the last day on which the task is on time.
pub spec fn last_day(sowing: Sowing, id: Text, task: Task) -> Int? {
  usual = try usual_last_day(sowing, task)
  given = sowing.extensions.get(id) else return usual
  max(usual, given.until.day_number())
}

pub spec fn progress(sowing: Sowing, id: Text) -> Progress {
  if sowing.work.get(id) is some(work) { work.progress } else { :unreported }
}

pub spec fn status(sowing: Sowing, id: Text, task: Task, today: Date) -> Status {
  match (progress(sowing, id), sowing.ending, last_day(sowing, id, task)) {
    (:accepted, _, _) => :accepted
    (_, some(_), _) => :left_undone
    (_, _, none) => :waiting
    (:handed_in, _, _) => :in_review
    (_, _, some(due)) => if today.day_number() > due { :late } else { :to_do }
  }
}

// ## More time

// Whether a mentor may give the task until this day, or take its extra time back if that's none.
pub spec fn may_extend(
  sowing: Sowing,
  course: Map<Text, Task>,
  id: Text,
  until: Date?,
  today: Date,
) -> Bool {
  task = task_held(sowing, course, id) else return false
  if sowing.ending is not none or progress(sowing, id) is :accepted { return false }
  day = until else return true
  usual = usual_last_day(sowing, task) else return false
  today.day_number() <= day.day_number() <= today.day_number() + 60 and day.day_number() > usual
}

// Whether the two differ in nothing but this task's extra time.
pub spec fn only_extends(was: Sowing, now: Sowing, id: Text) -> Bool {
  identical(now, Sowing { ..was, extensions: now.extensions }) and every other: Text {
    other == id or now.extensions.get(other) == was.extensions.get(other)
  }
}

// ## Being behind

// This is 0 for a task that isn't late.
pub spec fn days_late(sowing: Sowing, course: Map<Text, Task>, id: Text, today: Date) -> Int {
  task = task_held(sowing, course, id) else return 0
  due = last_day(sowing, id, task) else return 0
  if status(sowing, id, task, today) is :late { today.day_number() - due } else { 0 }
}

// A sowing is behind by as many days as its oldest late task has been late, or by 0 if it has none.
pub spec fn is_behind_by(sowing: Sowing, course: Map<Text, Task>, today: Date, days: Int) -> Bool {
  (every id: Text { days_late(sowing, course, id, today) <= days })
    and (days == 0 or any id: Text { days_late(sowing, course, id, today) == days })
}

pub spec fn has_late_task(sowing: Sowing, course: Map<Text, Task>, today: Date) -> Bool {
  any id: Text { days_late(sowing, course, id, today) > 0 }
}

pub spec fn is_behind(db: State, learner_id: Text, today: Date) -> Bool {
  any id: Text {
    sowing_of(db, learner_id, id) is some(sowing)
      and has_late_task(sowing, course_of(db, sowing), today)
  }
}

pub spec fn is_growing(db: State, learner_id: Text, id: Text) -> Bool {
  sowing_of(db, learner_id, id) is some(sowing) and sowing.ending is none
}

// ## Forecasts and stalls

// The first unrecorded milestone of a growing sowing that has a task with no deadline.
pub spec fn awaited(sowing: Sowing, course: Map<Text, Task>) -> Milestone? {
  is_waiting = any id: Text {
    task_held(sowing, course, id) is some(task) and usual_last_day(sowing, task) is none
  }

  if sowing.ending is not none or not is_waiting { return none }
  match (sowing.dates.sown, sowing.dates.sprouted) {
    (none, _) => Milestone.sown
    (_, none) => Milestone.sprouted
    _ => Milestone.flowered
  }
}

// The numbers of the first and last days on which an unrecorded milestone is expected.
pub spec fn expected_days(sowing: Sowing, usual: UsualTimes, milestone: Milestone) -> (Int, Int)? {
  sown = (try sowing.dates.sown).day_number()
  match (milestone, sowing.dates.sprouted, sowing.dates.flowered) {
    (:sprouted, none, _) => {
      range = try usual.to_sprout
      (sown + range.first, sown + range.last)
    }
    (:flowered, none, _) => {
      (one, two) = (try usual.to_sprout, try usual.to_flower)
      (sown + one.first + two.first, sown + one.last + two.last)
    }
    (:flowered, some(sprouted), none) => {
      range = try usual.to_flower
      (sprouted.day_number() + range.first, sprouted.day_number() + range.last)
    }
    _ => none
  }
}

// The number of the awaited milestone's last expected day, once that's over.
pub spec fn stalled_after(
  sowing: Sowing,
  course: Map<Text, Task>,
  usual: UsualTimes,
  today: Date,
) -> Int? {
  last = match try awaited(sowing, course) {
    :sown => sowing.started_on.day_number() + 14
    milestone => (try expected_days(sowing, usual, milestone)).1
  }

  if today.day_number() > last { last } else { none }
}

// A milestone's expected days are only shown while the sowing is waiting, and hasn't stalled.
pub spec fn forecast(
  sowing: Sowing,
  course: Map<Text, Task>,
  usual: UsualTimes,
  milestone: Milestone,
  today: Date,
) -> (Int, Int)? {
  if awaited(sowing, course) is none or stalled_after(sowing, course, usual, today) is not none {
    return none
  }

  expected_days(sowing, usual, milestone)
}

// It's asked about from its first expected day, or once it stalls, except on the day of a look and
// the two after.
pub spec fn question(
  sowing: Sowing,
  course: Map<Text, Task>,
  usual: UsualTimes,
  today: Date,
) -> Milestone? {
  milestone = try awaited(sowing, course)
  is_hidden = sowing.looks.get(milestone) is some(look)
    and look.day_number() <= today.day_number() <= look.day_number() + 2
  has_begun = expected_days(sowing, usual, milestone) is some(days) and days.0 <= today.day_number()
  has_stalled = stalled_after(sowing, course, usual, today) is not none
  if (has_begun or has_stalled) and not is_hidden { milestone } else { none }
}

pub spec fn is_stalled(db: State, learner_id: Text, today: Date) -> Bool {
  any id: Text {
    sowing_of(db, learner_id, id) is some(sowing)
      and stalled_after(sowing, course_of(db, sowing), usual_times_of(db, sowing), today)
        is not none
  }
}

// ## Dates that have moved

// Whether the milestone is unlocked, has a task or a waiting range that follows it, and is cleared
// or later than it was.
pub spec fn is_put_off(
  sowing: Sowing,
  course: Map<Text, Task>,
  usual: UsualTimes,
  milestone: Milestone,
) -> Bool {
  has_range = match milestone {
    :sown => sowing.dates.sprouted is none and usual.to_sprout is not none
    :sprouted => sowing.dates.flowered is none and usual.to_flower is not none
    :flowered => false
  }

  (every _, work in sowing.work {
    work.progress is not :accepted or work.task.milestone != milestone
  })
    and ((any id: Text { task_held(sowing, course, id)?.milestone == milestone })
      or (has_range and awaited(sowing, course) is not none))
    and any it in sowing.corrections {
      it.milestone == milestone and if sowing.dates.on(milestone) is some(day) { it.was < day }
    }
}

// Whether this is the earliest of the days that the milestone had before it was corrected.
pub spec fn was_earliest(sowing: Sowing, milestone: Milestone, day: Date) -> Bool {
  (any it in sowing.corrections { it.milestone == milestone and it.was == day })
    and every it in sowing.corrections { it.milestone != milestone or day <= it.was }
}

// ## What's saved

// The sowing that's saved under this id, if it's this learner's.
pub spec fn sowing_of(db: State, learner_id: Text, id: Text) -> Sowing? {
  (try db.sowings.row(id)).read(private_rows.read_as(learner_id))
}

// The same, whoever's it is.
pub spec fn sowing_at(db: State, id: Text) -> Sowing? {
  sowing_of(db, (try db.sowings.row(id)).owner, id)
}

pub spec fn course_of(db: State, sowing: Sowing) -> Map<Text, Task> {
  if db.crops.row(sowing.crop_id) is some(crop) { crop.tasks } else { Map() }
}

pub spec fn usual_times_of(db: State, sowing: Sowing) -> UsualTimes {
  if db.crops.row(sowing.crop_id) is some(crop) { crop.details.usual_times } else { UsualTimes {} }
}

// All that `State.rules` needs to know of a learner's step on one of their sowings. A mutation
// claims this if its body is too long for the rules' proofs to read.
pub spec fn is_own_step(
  before: State,
  after: State,
  learner_id: Text,
  id: Text,
  at: Moment,
) -> Bool {
  identical(after, State { ..before, sowings: after.sowings })
    and after.sowings.differs_only_at(before.sowings, id)
    and before.sowings.row(id)?.owner == learner_id
    and after.sowings.row(id)?.owner == learner_id
    and sowing_of(before, learner_id, id) is some(was)
    and sowing_of(after, learner_id, id) is some(now)
    and now.extensions == was.extensions
    and sowing_rules.keeps_the_record(was, now)
    and sowing_rules.only_hands_in(was, now, learner_id)
    and sowing_rules.follows_course(was, now, course_of(before, was))
    and sowing_rules.ends_truly(was, now)
    and sowing_rules.is_dated_truly(was, now, before.garden.today(at))
}

// The same, for a mentor's step on someone else's sowing. It leaves all alone but that sowing's
// reports and extra time.
pub spec fn is_mentors_step(
  before: State,
  after: State,
  mentor_id: Text,
  id: Text,
  at: Moment,
) -> Bool {
  identical(after, State { ..before, sowings: after.sowings })
    and after.sowings.differs_only_at(before.sowings, id)
    and before.sowings.row(id) is some(stored)
    and stored.owner != mentor_id
    and after.sowings.row(id)?.owner == stored.owner
    and sowing_at(before, id) is some(was)
    and sowing_at(after, id) is some(now)
    and identical(now, Sowing { ..was, work: now.work, extensions: now.extensions })
    and sowing_rules.keeps_the_record(was, now)
    and sowing_rules.only_reviews(was, now, mentor_id)
    and sowing_rules.extends_truly(was, now, mentor_id)
    and sowing_rules.is_dated_truly(was, now, before.garden.today(at))
}
