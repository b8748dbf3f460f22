// The reports that are waiting for a mentor, and the mentor's answer.
import calls { Seen }
import time { Date }
import server/backend { Now, Staff, Tx, User }
import server/members { Members }
import ../share/course { CropKind }
import ../share/deadlines { Progress }
import ../share/reporting { Note, Verdict, max_reports_shown }
import ./access
import ./assignments { Assignment }
import ./brief
import ./extensions { ShownExtension }
import ./garden
import ./people
import ./sowing_rules
import ./sowings
import ./state { database, State }
import ./threads { Submission, Thread }

pub data WaitingReport {
  learner: Text,
  crop: Text,
  kind: CropKind,
  assignment: Assignment,
  extension: ShownExtension?,
  thread: Thread,
  waiting_since: Date,
}

// Each report comes with its whole thread, so all of them might not fit in a request's memory.
pub data Queue { today: Date, reports: List<WaitingReport>, more_waiting: Int }
  where reports.size <= max_reports_shown

// Whoever has waited longest comes first.
export query queue(mentor: Staff, now: Now) -> Queue {
  db = database.state()
  (user, today) = (User.of_staff(mentor), garden.today(db, now))
  places = places_in_queue(db, mentor, database.members(), today).sorted_by(it => it.order())
  shown = places[..min(places.size, max_reports_shown)]
  Queue {
    today,
    reports: shown.map(place => report_at(db, user, place, today)),
    more_waiting: places.size - shown.size,
  }
}

export query waiting_count(mentor: Staff, now: Now) -> Int {
  db = database.state()
  places_in_queue(db, mentor, database.members(), garden.today(db, now)).size
}

data Place { sowing_id: Text, task_id: Text, since: Date, queue_id: Text }

// Reports with no id are from an earlier release. So they came before all the others, and have only
// their day to go by.
fn Place.order(self) -> (Bool, Str, Date) {
  has_id = not @queue_id.is_empty()
  (has_id, @queue_id, @since)
}

fn places_in_queue(db: State, mentor: Staff, everyone: Members, today: Date) -> List<Place> {
  user = User.of_staff(mentor)
  var places = List<Place>()
  for sowing_id in access.growing_ids(db, mentor) {
    row = access.sowing(db, user, sowing_id)
    if not access.may_review(user, row) { continue }
    if everyone.get(row.learner_id) is some(learner) and not people.is_current(learner) { continue }
    for it in assignments.all(row.sowing, access.crop_of(db, row).tasks, today) {
      if it.status is not :in_review { continue }
      first = row.sowing.work.get(it.task_id)?.first_unanswered() else panic("it was handed in")
      places.push(Place {
        sowing_id,
        task_id: it.task_id,
        since: first.sent_on,
        queue_id: first.queue_id,
      })
    }
  }

  places
}

fn report_at(db: State, user: User, place: Place, today: Date) -> WaitingReport {
  row = access.sowing(db, user, place.sowing_id)
  summary = sowings.summary(db, row, today)
  work = row.sowing.work.get(place.task_id) else panic("it was handed in")
  assignment = summary.assignments.first_where(it => it.task_id == place.task_id)
    else panic("a sowing is held to each task that it has a report on")
  WaitingReport {
    learner: summary.learner,
    crop: summary.crop,
    kind: summary.kind,
    assignment,
    extension: extensions.shown(db, row.sowing, place.task_id),
    thread: threads.thread(db, row, place.task_id, work),
    waiting_since: place.since,
  }
}

const own_report = "Another mentor has to review your own report."

export mutation decide(
  mentor: Staff,
  edit db: State,
  edit tx: Tx,
  seen: Seen<Submission>,
  verdict: Verdict,
  note: Note,
) {
  spec id = seen.value.sowing_id

  // Messages are only ever added, so a report with as many as the mentor saw is the one they saw.
  claim if succeeds {
    brief.sowing_at(old db, id) is some(was)
      and was.work.get(seen.value.task_id) is some(report)
      and report.messages.size == seen.value.message_count
      and was.dates.on(report.task.milestone) == seen.value.date
  }

  // It's that report that gets their verdict, and no other, and nobody's extra time changes.
  claim if succeeds {
    brief.sowing_at(old db, id) is some(was)
      and brief.sowing_at(db, id) is some(now)
      and brief.progress(now, seen.value.task_id)
        == (if verdict is :accept { Progress.accepted } else { Progress.sent_back })
      and identical(now.extensions, was.extensions)
      and every other: Text {
        other == seen.value.task_id or now.work.get(other) == was.work.get(other)
      }
  }

  // The proofs of `State.rules` go by these claims, since the body is too long for them to read.
  claim identical(tx, old tx)
  claim if fails {
    identical(db, old db)
  } else {
    brief.is_mentors_step(old db, db, tx.user_id, id, tx.now)
  }

  task_id = seen.value.task_id
  var row = access.others_sowing(db, mentor, tx, seen.value.sowing_id, own_report)
  work = row.sowing.work.get(task_id) else fail calls.not_found()
  seen.check_unchanged(
    threads.submission(row, task_id, work),
    message: "This report, or its date, has changed since you saw it. Have another look.",
  )

  if verdict is :send_back and note.is_blank() {
    fail calls.invalid("Say what's still needed, so that they can put it right.", field: "note")
  }

  today = garden.today(db, tx.now)
  spec earlier = row.sowing
  row.sowing.review(task_id, verdict, tx.user_id, note, today)

  // These steps shorten the proof of the last claim.
  prove sowing_rules.keeps_the_record(earlier, row.sowing)
  prove sowing_rules.only_reviews(earlier, row.sowing, tx.user_id)
  prove sowing_rules.is_dated_truly(earlier, row.sowing, today)
  row.save(edit db)
}
