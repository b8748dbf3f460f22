// The marks that tell a mentor that a learner has put a date off.
import time { Date }
import ../share/course { Task, UsualTimes }
import ../share/milestones { Milestone }
import ./assignments
import ./brief
import ./sowing { Sowing }
import ./sowing_rules
import ./state { Crop }

// A milestone that's later than it once was, or has been cleared, which can hide being behind or
// stalled.
pub data MovedDate { key milestone: Milestone, earliest: Date, current: Date? }

pub fn moved_dates(sowing: Sowing, crop: Crop, awaited: Milestone?) -> List<MovedDate> {
  proved require awaited == brief.awaited(sowing, crop.tasks)
  claim are_marks_of(sowing, crop.tasks, crop.details.usual_times, result)

  Milestone.all.filter_map(it => moved_date(sowing, crop, awaited, it))
}

fn moved_date(sowing: Sowing, crop: Crop, awaited: Milestone?, milestone: Milestone) -> MovedDate? {
  proved require awaited == brief.awaited(sowing, crop.tasks)
  claim (result is not none)
    == brief.is_put_off(sowing, crop.tasks, crop.details.usual_times, milestone)
  claim if result is some(it) {
    it.milestone == milestone
      and brief.was_earliest(sowing, milestone, it.earliest)
      and it.current == sowing.dates.on(milestone)
  }

  earliest = try sowing.earlier_dates(milestone).min()
  current = sowing.dates.on(milestone)
  if current is some(day) and day < earliest { return none }
  is_followed =
    assignments.tasks_for(sowing, crop.tasks).any((_, task) => task.milestone == milestone)

  // Clearing a date would hide a stall just as moving it would, so `next` needn't be awaited yet.
  starts_a_range = awaited is not none
    and milestone.next() is some(next)
    and sowing.dates.on(next) is none
    and crop.details.usual_times.until(next) is not none
  if not (is_followed or starts_a_range) or sowing.is_locked(milestone) { return none }
  MovedDate { milestone, earliest, current }
}

// Nothing but the awaited milestone itself gets a stalled sowing out of its mentor's sight. If the
// learner moves or clears a date instead, it's still stalled, or that date is marked.
pub proof fn moving_a_date_hides_no_stall(
  was: Sowing,
  now: Sowing,
  course: Map<Text, Task>,
  usual: UsualTimes,
  milestone: Milestone,
  date: Date?,
  today: Date,
) {
  require brief.stalled_after(was, course, usual, today) is not none
  require not was.is_locked(milestone) and was.dates.on(milestone) is not none
  require was.dates.changed(milestone, date) == now.dates
  require sowing_rules.keeps_corrections(was, now)
  require now.work == was.work and now.ending is none
  claim brief.stalled_after(now, course, usual, today) is not none
    or brief.is_put_off(now, course, usual, milestone)
}

// ## What the claims mean

// Each date that has been put off is marked, and no other, and each mark has the true days.
pub spec fn are_marks_of(
  sowing: Sowing,
  course: Map<Text, Task>,
  usual: UsualTimes,
  marks: [MovedDate],
) -> Bool {
  (every milestone: Milestone {
    brief.is_put_off(sowing, course, usual, milestone)
      == any it in marks { it.milestone == milestone }
  })
    and every it in marks {
      brief.was_earliest(sowing, it.milestone, it.earliest)
        and it.current == sowing.dates.on(it.milestone)
    }
}
