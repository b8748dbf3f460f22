// The mentors' view of everyone: who is behind or stalled, who has stopped, and who hasn't begun.
import fields
import time { Date }
import unicode
import server/backend { Now, Staff, User }
import server/members { Member }
import ../share/milestones { Milestone }
import ../share/reporting { Outcome }
import ./access
import ./access { SowingRow }
import ./account
import ./assignments { Assignment }
import ./brief
import ./garden
import ./marks { MovedDate }
import ./outlook { Stall }
import ./people
import ./roles { Role }
import ./sowings
import ./state { database, State }

// A task that's waiting for its milestone can't be late, so `days_behind` doesn't show that a
// sowing is stuck, and `stall` and `days_at_stage` do. One can be both stalled and behind.
pub data Growing {
  id: Text,
  learner: Text,
  crop: Text,
  attempt: Int,
  stage: Milestone?,
  days_at_stage: Int,
  accepted: Int,
  task_count: Int,
  days_behind: Int,
  late_tasks: Text,
  stall: Stall?,
  moved_dates: List<MovedDate>,
}

pub data Ended {
  id: Text,
  learner: Text,
  crop: Text,
  attempt: Int,
  outcome: Outcome,
  note: Text,
  ended_on: Date,
}

pub Growing is fields.Fields
pub Ended is fields.Fields

pub data Roster {
  today: Date,
  growing: List<Growing> = [],
  ended: List<Ended> = [],
  not_started: List<Text> = [],
  learners_growing: Int = 0,
  learners_behind: Int = 0,
  learners_stalled: Int = 0,
}

export query overview(mentor: Staff, now: Now) -> Roster {
  db = database.state()
  roster_of(db, User.of_staff(mentor), database.members().list().items, garden.today(db, now))
}

fn roster_of(db: State, user: User, everyone: [Member], today: Date) -> Roster {
  spec is_mentor = user.role >= Role.mentor.rank()

  // Nobody is said to be more or less behind than they are, and no stall or moved date is hidden.
  claim every row in result.growing {
    any member in everyone { not member.disabled and is_row_of(db, member.id, row, today) }
  }

  // Nobody is overlooked, and someone who is behind or stalled with several crops counts once.
  claim every member in everyone {
    if is_mentor and not member.disabled { has_rows_of(db, member.id, result.growing) }
  }

  claim if is_mentor {
    result.learners_behind
      == everyone.count(it => not it.disabled and brief.is_behind(db, it.id, today))
  }

  claim if is_mentor {
    result.learners_stalled
      == everyone.count(it => not it.disabled and brief.is_stalled(db, it.id, today))
  }

  var roster = Roster { today }
  by_name =
    everyone.filter(people.is_current).sorted_by(it => unicode.lower(account.name_of(db, it.id)))
  for done, member in by_name {
    invariant roster.today == today
    invariant every row in roster.growing {
      any it in by_name { is_row_of(db, it.id, row, today) }
    }

    invariant if is_mentor {
      every it in by_name[..done] { has_rows_of(db, it.id, roster.growing) }
    }

    invariant if is_mentor {
      roster.learners_behind == by_name[..done].count(it => brief.is_behind(db, it.id, today))
    }

    invariant if is_mentor {
      roster.learners_stalled == by_name[..done].count(it => brief.is_stalled(db, it.id, today))
    }

    roster.add(db, user, member)
  }

  roster
}

fn Roster.add(edit self, db: State, user: User, member: Member) {
  claim @today == old @today and (old @growing).is_prefix_of(@growing)
  claim every i in (old @growing.size)..@growing.size {
    is_row_of(db, member.id, @growing[i], @today)
  }

  claim if user.role >= Role.mentor.rank() { has_rows_of(db, member.id, @growing) }
  claim if user.role >= Role.mentor.rank() {
    @learners_behind
      == old @learners_behind + if brief.is_behind(db, member.id, @today) { 1 } else { 0 }
  }

  claim if user.role >= Role.mentor.rank() {
    @learners_stalled
      == old @learners_stalled + if brief.is_stalled(db, member.id, @today) { 1 } else { 0 }
  }

  rows = access.sowings_of(db, user, member.id)
  growing = rows.filter(it => not it.sowing.has_ended()).map(it => growing_row(db, it, @today))
  if not growing.is_empty() { @learners_growing += 1 }
  if growing.any(it => it.days_behind > 0) { @learners_behind += 1 }
  if growing.any(it => it.stall is not none) { @learners_stalled += 1 }
  if rows.is_empty() and member.role == Role.learner.rank() {
    @not_started.push(account.name_of(db, member.id))
  }

  @growing.extend(growing)
  @ended.extend(rows.filter_map(it => ended_row(db, it, @today)))
}

fn growing_row(db: State, row: SowingRow, today: Date) -> Growing {
  claim result.id == row.id
  claim brief.is_behind_by(row.sowing, brief.course_of(db, row.sowing), today, result.days_behind)
  claim outlook.is_stall_of(
    row.sowing,
    brief.course_of(db, row.sowing),
    brief.usual_times_of(db, row.sowing),
    today,
    result.stall,
  )
  claim marks.are_marks_of(
    row.sowing,
    brief.course_of(db, row.sowing),
    brief.usual_times_of(db, row.sowing),
    result.moved_dates,
  )

  sowing = sowings.summary(db, row, today)
  stage = sowing.dates.reached()
  since = if stage is some(milestone) { sowing.dates.on(milestone) } else { none }
  Growing {
    id: sowing.id,
    learner: sowing.learner,
    crop: sowing.crop,
    attempt: sowing.attempt,
    stage,
    days_at_stage: time.days_between(since else sowing.started_on, today),
    accepted: sowing.assignments.count(it => it.status is :accepted),
    task_count: sowing.assignments.size,
    days_behind: days_behind(sowing.assignments, today),
    late_tasks: sowing.assignments
      .filter(it => it.status is :late)
      .map(it => it.task.title)
      .join(", "),
    stall: sowing.outlook.stall,
    moved_dates: marks.moved_dates(
      row.sowing,
      access.crop_of(db, row),
      outlook.awaited(row.sowing, sowing.assignments),
    ),
  }
}

// How long the task that's latest has been late, or 0 if none is.
fn days_behind(tasks: [Assignment], today: Date) -> Int {
  claim every it in tasks {
    if it.status is :late and it.due is some(due) {
      today.day_number() - due.day_number() <= result
    }
  }

  claim result == 0 or any it in tasks {
    it.status is :late and it.due is some(due) and today.day_number() - due.day_number() == result
  }

  oldest = tasks.filter(it => it.status is :late).filter_map(it => it.due).min() else return 0
  time.days_between(oldest, today)
}

fn ended_row(db: State, row: SowingRow, today: Date) -> Ended? {
  if not row.sowing.has_ended() { return none }
  sowing = sowings.summary(db, row, today)
  sowings.ShownEnding { outcome, note, ended_on } = try sowing.ending
  Ended {
    id: sowing.id,
    learner: sowing.learner,
    crop: sowing.crop,
    attempt: sowing.attempt,
    outcome,
    note,
    ended_on,
  }
}

// ## What the claims mean

// Whether this row is one of the learner's growing sowings, with its true days behind, stall and
// marks.
spec fn is_row_of(db: State, learner_id: Text, row: Growing, today: Date) -> Bool {
  brief.sowing_of(db, learner_id, row.id) is some(sowing)
    and sowing.ending is none
    and brief.is_behind_by(sowing, brief.course_of(db, sowing), today, row.days_behind)
    and outlook.is_stall_of(
      sowing,
      brief.course_of(db, sowing),
      brief.usual_times_of(db, sowing),
      today,
      row.stall,
    )
    and marks.are_marks_of(
      sowing,
      brief.course_of(db, sowing),
      brief.usual_times_of(db, sowing),
      row.moved_dates,
    )
}

spec fn has_rows_of(db: State, learner_id: Text, rows: [Growing]) -> Bool {
  every id: Text {
    if brief.is_growing(db, learner_id, id) {
      any row in rows { row.id == id }
    }
  }
}
