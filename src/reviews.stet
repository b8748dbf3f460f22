// The reports that are waiting for a mentor, and the mentor's answer.
import calls { Seen }
import time { Date }
import server/backend { Now, Staff, Tx, User }
import ../share/course { CropKind }
import ../share/reporting { Note, Verdict }
import ./access
import ./assignments { Assignment }
import ./garden
import ./sowings
import ./state { State }
import ./threads { Submission, Thread }

pub data WaitingReport {
  learner: Text,
  crop: Text,
  kind: CropKind,
  assignment: Assignment,
  thread: Thread,
  waiting_since: Date,
}

pub data Queue { today: Date, reports: List<WaitingReport> }

// Whoever has waited longest comes first.
export query queue(mentor: Staff, db: State, now: Now) -> Queue {
  (user, today) = (User.of_staff(mentor), garden.today(db, now))
  var reports = List<WaitingReport>()
  for row in access.growing_sowings(db, mentor) {
    if not access.may_review(user, row) { continue }
    summary = sowings.summary(db, row, today)
    for assignment in summary.assignments {
      if assignment.status is not :in_review { continue }
      work = row.sowing.work.get(assignment.task_id) else panic("it was handed in")
      reports.push(WaitingReport {
        learner: summary.learner,
        crop: summary.crop,
        kind: summary.kind,
        assignment,
        thread: threads.thread(db, row, assignment.task_id, work),
        waiting_since: work.handed_in_on() else panic("it was handed in"),
      })
    }
  }

  Queue { today, reports: reports.sorted_by(report => report.waiting_since) }
}

export query waiting_count(mentor: Staff, db: State, now: Now) -> Int {
  queue(mentor, db, now).reports.size
}

export mutation decide(
  mentor: Staff,
  edit db: State,
  edit tx: Tx,
  seen: Seen<Submission>,
  verdict: Verdict,
  note: Note,
) {
  task_id = seen.value.task_id
  var row = access.sowing_to_review(db, mentor, tx, seen.value.sowing_id)
  work = row.sowing.work.get(task_id) else fail calls.not_found()
  seen.check_unchanged(
    threads.submission(row, task_id, work),
    message: "This report, or its date, has changed since you saw it. Have another look.",
  )

  if verdict is :send_back and note.is_blank() {
    fail calls.invalid("Say what's still needed, so that they can put it right.", field: "note")
  }

  row.sowing.review(task_id, verdict, tx.user_id, note, garden.today(db, tx.now))
  row.save(edit db)
}
