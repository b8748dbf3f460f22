// A learner's first screen: what to do next, what's growing, and what's on record.
import icons { Icon }
import locale
import time { Date }
import ../../share/milestones { Milestone }
import ../../src/assignments { Assignment }
import ../../src/plot { Reply }
import ../../src/sowings { Summary }
import ./drawings { Emblem, Plant }
import ./layout { Shell }
import ./question { Question }
import ./sowing_card { SowingCard }
import ./task_card { StatusBadge }
import ./wording

view PlotScreen() at "/plot" in Shell {
  live mine = await Server.plot.mine()
  live growing = @mine.sowings.filter(it => it.ending is none)
  live ended = @mine.sowings.filter(it => it.ending is not none).reversed()

  <title>"My plot"</title>
  <header>
    <hgroup><h1>"My plot"</h1><p>{locale.date(@mine.today, :full)}</p></hgroup>
    if not @growing.is_empty() {
      <a class="button" href="/crops"><Icon name={icons.plus}/>"Grow another crop"</a>
    }
  </header>
  if @growing.is_empty() {
    <BareSoil/>
  } else {
    <Questions growing={@growing} today={@mine.today}/>
    <div class="columns" style.--column-width="20rem">
      <ToDo growing={@growing} today={@mine.today}/>
      if not @mine.replies.is_empty() { <Replies replies={@mine.replies}/> }
    </div>
    <section>
      <h2>"Growing now"</h2>
      <ul class="cards">
        for sowing in @growing { <SowingCard sowing={sowing} today={@mine.today}/> }
      </ul>
    </section>
  }
  if not @ended.is_empty() { <Record ended={@ended} today={@mine.today}/> }
}

view BareSoil() {
  <div class="empty">
    <div class="row">
      for milestone in Milestone.all { <Plant kind={:flowers} stage={milestone}/> }
    </div>
    <h2>"Nothing is growing yet"</h2>
    <p>"Choose a crop and record the day that you sow it. Your deadlines follow from there."</p>
    <a class="button primary" href="/crops">"Choose a crop"</a>
  </div>
}

view Questions(growing: [Summary], today: Date) {
  if growing.any(it => it.outlook.question is not none) {
    <ul class="stack bare-list" aria-label="Questions about your plants">
      for sowing in growing {
        milestone = sowing.outlook.question else continue
        <Question key={milestone} sowing={sowing} milestone={milestone} today={today}/>
      }
    </ul>
  }
}

data OwedTask { sowing: Summary, assignment: Assignment }

fn owed_tasks(growing: [Summary]) -> List<OwedTask> {
  growing
    .flat_map(sowing => sowing.assignments.map(assignment => OwedTask { sowing, assignment }))
    .filter(it => it.assignment.status.is_owed())
    .sorted_by(
      it => it.assignment.due?.day_number() else panic("a task that's owed has a deadline")
    )
}

view ToDo(growing: [Summary], today: Date) {
  live owed = owed_tasks(growing)

  <section class="to-do">
    <h2>"To do"</h2>
    if @owed.is_empty() {
      <p class="empty">"Nothing is due. Keep an eye on your plants."</p>
    }
    <ul class="list linked-list">
      for it in @owed key (it.sowing.id, it.assignment.task_id) {
        <li>
          <Emblem kind={it.sowing.kind}/>
          <div>
            <a href="/sowings/{it.sowing.id}#task-{it.assignment.task_id}">
              {it.assignment.task.title}
            </a>
            <small>
              {it.sowing.crop}
              if it.assignment.progress is :sent_back { " · sent back" }
            </small>
          </div>
          <StatusBadge status={it.assignment.status} due={it.assignment.due} today={today}/>
        </li>
      }
    </ul>
  </section>
}

view Replies(replies: [Reply]) {
  <section class="replies">
    <h2>"From your mentors"</h2>
    <ul class="list linked-list">
      for reply in replies key (reply.sowing_id, reply.task_id) {
        <li>
          <div>
            <a href="/sowings/{reply.sowing_id}#task-{reply.task_id}">{reply.title}</a>
            <small>
              if reply.verdict is :accept { "Accepted" } else { "Sent back" }
              " by {reply.mentor}"
              if not reply.note.is_blank() { ": “{reply.note}”" }
            </small>
          </div>
        </li>
      }
    </ul>
  </section>
}

view Record(ended: [Summary], today: Date) {
  <section class="record">
    <h2>"On record"</h2>
    <ul class="list linked-list">
      for sowing in ended {
        ending = sowing.ending else continue
        <li>
          <Emblem kind={sowing.kind}/>
          <div>
            <a href="/sowings/{sowing.id}">"{sowing.crop}, attempt {sowing.attempt}"</a>
            <small>{ending.note}</small>
          </div>
          <span class="badge" class.success={ending.outcome is :finished}>
            "{ending.outcome.label} {wording.day_with_year_if_other(ending.ended_on, today)}"
          </span>
        </li>
      }
    </ul>
  </section>
}
