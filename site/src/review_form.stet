// Where a mentor accepts a report or sends it back.
import calls
import icons { Icon }
import time { Date }
import ../../src/assignments { Assignment }
import ../../src/reviews
import ../../src/threads { Submission }
import ./layout { TextBox }
import ./wording

pub view ReviewForm(submission: Submission, assignment: Assignment, learner: Str, today: Date) {
  live decision = calls.deciding_on(submission)
  live subject = "{assignment.task.title} by {learner}"

  <form
    key={(submission.sowing_id, submission.task_id)}
    on.submit={
      await Server.reviews.decide(@decision.seen, form)
      form.reset()
    }
  >
    <TextBox label="Your reply" aria-label="Your reply to {@subject}" name="note"/>
    <div class="row">
      <button class="primary" name="verdict" value="accept" aria-label="Accept {@subject}">
        <Icon name={icons.check}/>
        "Accept"
      </button>
      <button name="verdict" value="send_back" aria-label="Send back {@subject}">
        "Send back"
      </button>
      if submission.date is some(date) {
        <span class="muted lock-notice">
          "Accepting is final, and locks the day of {assignment.task.milestone.noun} at {wording.day(date, today)}."
        </span>
      }
    </div>
  </form>
}
