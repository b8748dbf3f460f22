// The mentors' view of everyone: who is behind, who has stopped, and who hasn't begun.
import fields
import time { Date }
import unicode
import server/backend { Now, Staff }
import server/members { Member }
import ../share/milestones { Milestone }
import ../share/reporting { Outcome }
import ./access
import ./account
import ./assignments { Assignment }
import ./garden
import ./roles { Role }
import ./sowings { Summary }
import ./state { database, State }

// A sowing that's stuck before a milestone is never late, so `days_at_stage` is what shows it.
pub data Growing {
  id: Text,
  learner: Text,
  crop: Text,
  attempt: Int,
  stage: Milestone?,
  days_at_stage: Int,
  accepted: Int,
  task_count: Int,
  days_behind: Int,
  late_tasks: Text,
}

pub data Ended {
  id: Text,
  learner: Text,
  crop: Text,
  attempt: Int,
  outcome: Outcome,
  note: Text,
  ended_on: Date,
}

pub Growing is fields.Fields
pub Ended is fields.Fields

pub data Roster {
  today: Date,
  growing: List<Growing> = [],
  ended: List<Ended> = [],
  not_started: List<Text> = [],
  learners_growing: Int = 0,
  learners_behind: Int = 0,
}

// Someone who has left would otherwise be behind for ever.
pub fn current_members() -> List<Member> {
  database.members().list().items.filter(it => not it.disabled)
}

export query overview(mentor: Staff, now: Now) -> Roster {
  db = database.state()
  var roster = Roster { today: garden.today(db, now) }
  by_name = current_members().sorted_by(it => unicode.lower(account.name_of(db, it.id)))
  for member in by_name { roster.add(db, mentor, member) }
  roster
}

fn Roster.add(edit self, db: State, mentor: Staff, member: Member) {
  rows = access.sowings_of(db, backend.User.of_staff(mentor), member.id)
  summaries = rows.map(row => sowings.summary(db, row, @today))
  growing = summaries.filter(it => it.ending is none).map(it => growing_row(it, @today))
  if not growing.is_empty() { @learners_growing += 1 }
  if growing.any(it => it.days_behind > 0) { @learners_behind += 1 }
  if rows.is_empty() and member.role == Role.learner.rank() {
    @not_started.push(account.name_of(db, member.id))
  }

  @growing.extend(growing)
  @ended.extend(summaries.filter_map(it => ended_row(it)))
}

fn growing_row(sowing: Summary, today: Date) -> Growing {
  stage = sowing.dates.reached()
  since = if stage is some(milestone) { sowing.dates.on(milestone) } else { none }
  Growing {
    id: sowing.id,
    learner: sowing.learner,
    crop: sowing.crop,
    attempt: sowing.attempt,
    stage,
    days_at_stage: time.days_between(since else sowing.started_on, today),
    accepted: sowing.assignments.count(it => it.status is :accepted),
    task_count: sowing.assignments.size,
    days_behind: days_behind(sowing.assignments, today),
    late_tasks: sowing.assignments
      .filter(it => it.status is :late)
      .map(it => it.task.title)
      .join(", "),
  }
}

// How long the task that's latest has been late, or 0 if none is.
fn days_behind(tasks: [Assignment], today: Date) -> Int {
  oldest = tasks.filter(it => it.status is :late).filter_map(it => it.due).min() else return 0
  time.days_between(oldest, today)
}

fn ended_row(sowing: Summary) -> Ended? {
  sowings.ShownEnding { outcome, note, ended_on } = try sowing.ending
  Ended {
    id: sowing.id,
    learner: sowing.learner,
    crop: sowing.crop,
    attempt: sowing.attempt,
    outcome,
    note,
    ended_on,
  }
}
