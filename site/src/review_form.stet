// Where a mentor accepts a report or sends it back.
import calls
import icons { Icon }
import time { Date }
import widgets/dialog
import ../../share/reporting { Note, Verdict }
import ../../src/assignments { Assignment }
import ../../src/reviews
import ../../src/threads { Submission }
import ./layout { TextBox }
import ./wording

pub view ReviewForm(submission: Submission, assignment: Assignment, learner: Str, today: Date) {
  live decision = calls.deciding_on(submission)
  live subject = "{assignment.task.title} by {learner}"

  // Accepting can't be undone, and the next report takes this one's place under the pointer.
  fn is_sure() -> Bool {
    date = submission.date else panic("a report only waits while its date is recorded")
    day = wording.day_with_year_if_other_or_far(date, today)
    detail = "This is final, and locks their day of {assignment.task.milestone.noun} at {day}."
    await dialog.confirm("Accept {learner}'s report?", detail: detail, accept: "Accept and lock")
  }

  fn decide(verdict: Verdict, note: Note) {
    if verdict is :send_back or await is_sure() {
      await Server.reviews.decide(@decision.seen, verdict, note)
    }
  }

  <form key={(submission.sowing_id, submission.task_id)} on.submit={await decide(form)}>
    if submission.date is some(date) and not submission.earlier_dates.is_empty() {
      (earlier, current) = (
        wording.days_with_year_if_far(submission.earlier_dates, today),
        wording.day_with_year_if_far(date, today),
      )
      <p class="alert warning">
        "The day of {assignment.task.milestone.noun} was changed from {earlier} to {current}."
      </p>
    }
    <TextBox label="Your reply" aria-label="Your reply to {@subject}" name="note"/>
    <div class="row">
      <button class="primary" name="verdict" value="accept" aria-label="Accept {@subject}">
        <Icon name={icons.check}/>
        "Accept"
      </button>
      <button name="verdict" value="send_back" aria-label="Send back {@subject}">
        "Send back"
      </button>
    </div>
  </form>
}
