// Starting a sowing, reading one, and recording its dates, or that one hasn't come yet.
import calls { Edit }
import time { Date }
import server/backend { Now, Tx, User }
import server/private_rows { Private }
import ../share/course { CropKind }
import ../share/milestones { Dates, Milestone }
import ../share/reporting { Outcome }
import ./access
import ./access { SowingRow }
import ./account
import ./assignments { Assignment }
import ./brief
import ./extensions { ShownExtension }
import ./garden
import ./outlook { Outlook }
import ./sowing { Sowing }
import ./sowing_rules
import ./state { State }
import ./threads { Thread }

pub data ShownEnding { outcome: Outcome, note: Text, ended_on: Date }

pub data Summary {
  key id: Text,
  learner: Text,
  crop_id: Text,
  crop: Text,
  kind: CropKind,
  attempt: Int,
  started_on: Date,
  dates: Dates,
  assignments: List<Assignment>,
  outlook: Outlook,
  ending: ShownEnding?,
}

pub fn summary(db: State, row: SowingRow, today: Date) -> Summary {
  spec course = brief.course_of(db, row.sowing)
  spec usual = brief.usual_times_of(db, row.sowing)
  claim result.id == row.id and result.dates == row.sowing.dates
  claim result.assignments == assignments.all(row.sowing, course, today)
  claim outlook.are_forecasts_of(row.sowing, course, usual, today, result.outlook.forecasts)
  claim outlook.is_stall_of(row.sowing, course, usual, today, result.outlook.stall)
  claim result.outlook.question == brief.question(row.sowing, course, usual, today)

  // A forecast is never a deadline: no task that has one is due, and none can be late.
  claim every it in result.assignments {
    result.outlook.forecasts.for_milestone(it.task.milestone) is none
      or (it.due is none and it.status is not :to_do | :late)
  }

  crop = access.crop_of(db, row)
  tasks = assignments.all(row.sowing, crop.tasks, today)
  Summary {
    id: row.id,
    learner: account.name_of(db, row.learner_id),
    crop_id: row.sowing.crop_id,
    crop: crop.details.name,
    kind: crop.details.kind,
    attempt: row.sowing.attempt,
    started_on: row.sowing.started_on,
    dates: row.sowing.dates,
    outlook: outlook.of(row.sowing, tasks, crop.details.usual_times, today),
    assignments: tasks,
    ending: row.sowing.ending.map(it => ShownEnding {
      outcome: it.outcome,
      note: it.note,
      ended_on: it.ended_on,
    }),
  }
}

pub data ShownMilestone {
  key milestone: Milestone,
  date: Date?,
  earlier_dates: List<Date>,
  is_locked: Bool,
}

fn shown_milestone(sowing: Sowing, milestone: Milestone) -> ShownMilestone {
  ShownMilestone {
    milestone,
    date: sowing.dates.on(milestone),
    earlier_dates: sowing.earlier_dates(milestone),
    is_locked: sowing.is_locked(milestone),
  }
}

pub data Attempt { key id: Text, number: Int, outcome: Outcome? }

fn attempts_beside(db: State, user: User, row: SowingRow) -> List<Attempt> {
  access.sowings_of(db, user, row.learner_id)
    .filter(it => it.sowing.crop_id == row.sowing.crop_id)
    .map(it => Attempt { id: it.id, number: it.sowing.attempt, outcome: it.sowing.ending?.outcome })
}

pub data ShownSowing {
  summary: Summary,
  today: Date,
  is_own: Bool,
  may_edit: Bool,
  may_review: Bool,
  may_extend: Bool,
  may_finish: Bool,
  milestones: List<ShownMilestone>,
  threads: List<Thread>,
  extensions: List<ShownExtension>,
  attempts: List<Attempt>,
}

export query one(user: User, db: State, now: Now, id: Text) -> ShownSowing {
  (row, today) = (access.sowing(db, user, id), garden.today(db, now))
  (shown, is_own) = (summary(db, row, today), access.is_own(user, row))
  may_edit = is_own and not row.sowing.has_ended()
  ShownSowing {
    summary: shown,
    today,
    is_own,
    may_edit,
    may_review: access.may_review(user, row),
    may_extend: access.may_extend(user, row),
    may_finish: may_edit and assignments.are_complete(shown.assignments),
    milestones: Milestone.all.map(milestone => shown_milestone(row.sowing, milestone)),
    threads: row.sowing.work.map((task_id, work) => threads.thread(db, row, task_id, work)),
    extensions: shown.assignments.filter_map(it => extensions.shown(db, row.sowing, it.task_id)),
    attempts: attempts_beside(db, user, row),
  }
}

// The id of the sowing of this crop that the user has growing, if there is one.
export query growing(user: User, db: State, crop_id: Text) -> Text? {
  access.growing_id(db, user, crop_id)
}

// Returns the sowing's id. Someone who is already growing this crop gets the sowing that they have,
// as when they press Start on a second device.
export mutation start(user: User, edit db: State, edit tx: Tx, crop_id: Text) -> Text {
  if access.growing_id(db, user, crop_id) is some(id) { return id }
  if not access.crop(db, user, crop_id).is_open {
    fail calls.invalid("This crop is closed, so nobody new can start it.")
  }

  earlier = access.own_sowings(db, user).count(row => row.sowing.crop_id == crop_id)
  add_blank(user, edit db, edit tx, crop_id, earlier + 1)
}

pub fn add_blank(user: User, edit db: State, edit tx: Tx, crop_id: Str, attempt: Int) -> Text {
  blank = Sowing { crop_id, attempt, started_on: garden.today(db, tx.now) }
  id = tx.new_id()
  db.sowings.insert(id, Private(user.id, blank))
  id
}

export mutation set_date(
  user: User,
  edit db: State,
  edit tx: Tx,
  id: Text,
  milestone: Milestone,
  change: Edit<Date?>,
) -> Date? {
  var row = access.own_sowing(db, user, id)
  date = change.over(row.sowing.dates.on(milestone))
  spec was = row.sowing
  row.sowing.set_date(milestone, date, garden.today(db, tx.now))

  // This step shortens a proof of `State.rules`.
  prove sowing_rules.is_dated_truly(was, row.sowing, db.garden.today(tx.now))
  row.save(edit db)
  date
}

export mutation not_yet(user: User, edit db: State, edit tx: Tx, id: Text, milestone: Milestone) {
  // The proofs of `State.rules` go by these claims, since the body is too long for them to read.
  claim identical(tx, old tx)
  claim if fails {
    identical(db, old db)
  } else {
    brief.is_own_step(old db, db, user.id, id, tx.now)
  }

  var row = access.own_sowing(db, user, id)
  (course, today) = (access.crop_of(db, row).tasks, garden.today(db, tx.now))
  spec was = row.sowing
  outlook.add_look(edit row.sowing, course, milestone, today)

  // These steps shorten the proof of the last claim.
  prove sowing_rules.keeps_the_record(was, row.sowing)
  prove sowing_rules.is_dated_truly(was, row.sowing, today)
  prove sowing_rules.only_hands_in(was, row.sowing, user.id)
  prove sowing_rules.follows_course(was, row.sowing, course)
  prove sowing_rules.ends_truly(was, row.sowing)
  prove identical(brief.sowing_of(db, user.id, id), some(was))
  prove identical(brief.course_of(db, was), course)
  row.save(edit db)
  prove identical(brief.sowing_of(db, user.id, id), some(row.sowing))
}
