// The reports that are waiting for a mentor.
import time { Date }
import ../../src/reviews { WaitingReport }
import ./drawings { Emblem }
import ./layout { Shell }
import ./messages { Messages }
import ./more_time { MoreTime }
import ./review_form { ReviewForm }
import ./wording

view ReportsScreen() at "/reports" in Shell {
  live queue = await Server.reviews.queue()

  <title>"Reports"</title>
  <hgroup>
    <h1>"Reports"</h1>
    <p>"Whoever has waited longest comes first."</p>
  </hgroup>
  if @queue.reports.is_empty() {
    <p class="empty">"No reports are waiting. Time for some weeding."</p>
  }
  <ul class="stack bare-list reading-width">
    for report in @queue.reports
        key (report.thread.submission.sowing_id, report.assignment.task_id) {
      <ReportCard report={report} today={@queue.today}/>
    }
  </ul>
  if @queue.more_waiting > 0 {
    <p class="muted">"{@queue.more_waiting} more will appear as you answer these."</p>
  }
}

view ReportCard(report: WaitingReport, today: Date) {
  live task = report.assignment.task
  live submission = report.thread.submission
  live days_late = if report.assignment.due is some(due) {
    time.days_between(due, report.waiting_since)
  } else {
    0
  }

  <li class="card task">
    <div class="task-head">
      <span class="wide-only"><Emblem kind={report.kind}/></span>
      <hgroup>
        <h3>{@task.title}</h3>
        <p>
          <a href="/sowings/{@submission.sowing_id}">"{report.learner}: {report.crop}"</a>
          " · {@task.timing()}"
        </p>
      </hgroup>
      if @days_late > 0 {
        <span class="badge warning">"Came {wording.days(@days_late)} late"</span>
      } else {
        <span class="badge success">"Came on time"</span>
      }
    </div>
    if report.extension is some(extension) {
      <MoreTime extension={extension} due={report.assignment.due} today={today}/>
    }
    if not @task.instructions.is_blank() { <p class="prose muted">{@task.instructions}</p> }
    <Messages thread={report.thread} today={today}/>
    <ReviewForm
      submission={@submission}
      assignment={report.assignment}
      learner={report.learner}
      today={today}
    />
  </li>
}
