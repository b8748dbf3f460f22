// The reports that are waiting for a mentor, and the mentor's answer.
import calls { Seen }
import time { Date }
import server/backend { Now, Staff, Tx, User }
import ../share/course { CropKind }
import ../share/deadlines { Progress }
import ../share/reporting { Note, Verdict, max_reports_shown }
import ./access
import ./assignments { Assignment }
import ./brief
import ./garden
import ./sowing_rules
import ./sowings
import ./state { State }
import ./threads { Submission, Thread }

pub data WaitingReport {
  learner: Text,
  crop: Text,
  kind: CropKind,
  assignment: Assignment,
  thread: Thread,
  waiting_since: Date,
}

// Each report comes with its whole thread, so all of them might not fit in a request's memory.
pub data Queue { today: Date, reports: List<WaitingReport> } where reports.size <= max_reports_shown

// Whoever has waited longest comes first.
export query queue(mentor: Staff, db: State, now: Now) -> Queue {
  (user, today) = (User.of_staff(mentor), garden.today(db, now))
  var reports = List<WaitingReport>()
  for row in access.growing_sowings(db, mentor) {
    if not access.may_review(user, row) { continue }
    summary = sowings.summary(db, row, today)
    for assignment in summary.assignments {
      if assignment.status is not :in_review { continue }
      work = row.sowing.work.get(assignment.task_id) else panic("it was handed in")
      reports.push(WaitingReport {
        learner: summary.learner,
        crop: summary.crop,
        kind: summary.kind,
        assignment,
        thread: threads.thread(db, row, assignment.task_id, work),
        waiting_since: work.handed_in_on() else panic("it was handed in"),
      })
    }
  }

  Queue { today, reports: reports.sorted_by(report => report.waiting_since) }
}

export query waiting_count(mentor: Staff, db: State, now: Now) -> Int {
  queue(mentor, db, now).reports.size
}

export mutation decide(
  mentor: Staff,
  edit db: State,
  edit tx: Tx,
  seen: Seen<Submission>,
  verdict: Verdict,
  note: Note,
) {
  // Messages are only ever added, so a report with as many as the mentor saw is the one they saw.
  claim if succeeds {
    db.sowings.row(seen.value.sowing_id) is some(stored)
      and brief.sowing_of(old db, stored.owner, seen.value.sowing_id) is some(was)
      and was.work.get(seen.value.task_id) is some(report)
      and report.messages.size == seen.value.message_count
      and was.dates.on(report.task.milestone) == seen.value.date
  }

  // It's that report that gets their verdict, and no other.
  claim if succeeds {
    db.sowings.differs_only_at(old db.sowings, seen.value.sowing_id)
      and db.sowings.row(seen.value.sowing_id) is some(stored)
      and brief.sowing_of(old db, stored.owner, seen.value.sowing_id) is some(was)
      and brief.sowing_of(db, stored.owner, seen.value.sowing_id) is some(now)
      and brief.progress(now, seen.value.task_id)
        == (if verdict is :accept { Progress.accepted } else { Progress.sent_back })
      and every id: Text {
        id == seen.value.task_id or now.work.get(id) == was.work.get(id)
      }
  }

  task_id = seen.value.task_id
  var row = access.sowing_to_review(db, mentor, tx, seen.value.sowing_id)
  work = row.sowing.work.get(task_id) else fail calls.not_found()
  seen.check_unchanged(
    threads.submission(row, task_id, work),
    message: "This report, or its date, has changed since you saw it. Have another look.",
  )

  if verdict is :send_back and note.is_blank() {
    fail calls.invalid("Say what's still needed, so that they can put it right.", field: "note")
  }

  today = garden.today(db, tx.now)
  spec earlier = row.sowing
  row.sowing.review(task_id, verdict, tx.user_id, note, today)
  prove sowing_rules.keeps_the_record(earlier, row.sowing)
  row.save(edit db)
}
