// More time on a task, and the dialog in which a mentor gives it.
import calls { Edit }
import editing { Draft }
import icons { Icon }
import time { Date }
import widgets/dialog
import ../../share/deadlines { max_days_ahead }
import ../../src/assignments { Assignment }
import ../../src/extensions { ShownExtension }
import ../../src/sowings { ShownSowing }
import ./layout { Field, FormButtons }
import ./wording

pub view MoreTime(extension: ShownExtension, due: Date?, today: Date) {
  <p class="more-time">
    <strong>{wording.more_time(extension.until, today)}</strong>
    " · given by {extension.given_by}"
    if due is some(last_day) and last_day > extension.until { " · the usual deadline is now later" }
  </p>
}

pub view MoreTimeButtons(sowing: ShownSowing, assignment: Assignment, until: Date?) {
  live usual = deadlines.usual_deadline(assignment.task, sowing.summary.dates)
  live invitation = if until is none { "Give more time" } else { "Pick another day" }
  var is_choosing = false

  fn take_back() {
    _ = await Server.extensions.set(sowing.summary.id, assignment.task_id, Edit.of(until, none))
  }

  if @usual is not none or until is not none {
    <div class="row">
      if @usual is some(usual) {
        <button
          class="small"
          aria-label="{@invitation}: {assignment.task.title}"
          on.click={@is_choosing = true}
        >
          <Icon name={icons.calendar_clock}/>
          {@invitation}
        </button>
        if @is_choosing {
          <DayDialog
            sowing={sowing}
            assignment={assignment}
            usual={usual}
            until={until}
            on.close={@is_choosing = false}
          />
        }
      }
      if until is not none {
        <button
          class="ghost small"
          aria-label="Take the time back: {assignment.task.title}"
          on.click={await take_back()}
        >
          "Take the time back"
        </button>
      }
    </div>
  }
}

view DayDialog(sowing: ShownSowing, assignment: Assignment, usual: Date, until: Date?, on.close) {
  var draft = Draft.of(until)

  <dialog.Dialog aria-label="More time" on.close={on.close()}>
    <h2>"Give {sowing.summary.learner} more time"</h2>
    <form
      edits={edit @draft}
      key={(sowing.summary.id, assignment.task_id)}
      on.submit={
        await Server.extensions.set(sowing.summary.id, assignment.task_id, form)
        await on.close()
      }
    >
      usual_day = wording.day_with_year_if_other(usual, sowing.today)
      <p>"The usual deadline for “{assignment.task.title}” is {usual_day}."</p>
      <Field label="New deadline" type="date" value={edit @draft} required autofocus/>
      <p class="muted">
        "Choose a later day, from today to {max_days_ahead} days ahead. Nobody else's deadline moves."
      </p>
      <FormButtons accept="Save" on.cancel={on.close()}/>
    </form>
  </dialog.Dialog>
}
