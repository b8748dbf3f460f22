// One task in a sowing.
import time { Date }
import ../../share/deadlines { Status }
import ../../src/assignments { Assignment }
import ../../src/sowings { ShownSowing }
import ./messages { Messages, ReportForm }
import ./more_time { MoreTime, MoreTimeButtons }
import ./review_form { ReviewForm }
import ./wording

pub view StatusBadge(status: Status, due: Date?, today: Date) {
  live is_near = due is some(last_day) and time.days_between(today, last_day) <= 2

  <span
    class="badge"
    class.danger={status is :late}
    class.warning={status is :to_do and @is_near}
    class.hue-1={status is :in_review}
    class.success={status is :accepted}
  >
    {wording.standing(status, due, today)}
  </span>
}

pub view TaskCard(sowing: ShownSowing, assignment: Assignment) {
  live task = assignment.task
  live thread = sowing.threads.first_where(it => it.submission.task_id == assignment.task_id)
  live extension = sowing.extensions.first_where(it => it.task_id == assignment.task_id)

  <li id="task-{assignment.task_id}" class="card task is-{assignment.status.name}">
    <div class="task-head">
      <hgroup>
        <h3>{@task.title}</h3>
        <p>
          {@task.timing()}
          if assignment.due is some(due) {
            " · by {wording.day_with_year_if_other(due, sowing.today)}"
          }
        </p>
        if sowing.summary.outlook.forecasts.for_task(@task) is some(span) {
          <p class="forecast">{wording.likely_due(span, sowing.today)}</p>
        }
      </hgroup>
      <StatusBadge status={assignment.status} due={assignment.due} today={sowing.today}/>
    </div>
    if @extension is some(extension) {
      <MoreTime extension={extension} due={assignment.due} today={sowing.today}/>
    }
    if not @task.instructions.is_blank() { <p class="prose">{@task.instructions}</p> }
    if @thread is some(thread) {
      <Messages thread={thread} today={sowing.today}/>
      if sowing.may_review and assignment.status is :in_review {
        <ReviewForm
          submission={thread.submission}
          assignment={assignment}
          learner={sowing.summary.learner}
          today={sowing.today}
        />
      }
    }
    if sowing.may_extend and assignment.status is not :accepted {
      <MoreTimeButtons sowing={sowing} assignment={assignment} until={@extension?.until}/>
    }
    if sowing.may_edit and assignment.status is :to_do | :late | :in_review {
      <ReportForm sowing_id={sowing.summary.id} assignment={assignment}/>
    }
  </li>
}
