// One sowing, from seed to flower, as its learner or a mentor sees it.
import icons { Icon }
import time { Date }
import widgets/menus
import ../../share/reporting { Outcome }
import ../../src/outlook { Stall }
import ../../src/sowings { ShownEnding, ShownMilestone, ShownSowing }
import ./drawings { Emblem, Plant }
import ./ending_dialog { EndingDialog }
import ./layout { Shell }
import ./milestone_head { MilestoneHead }
import ./task_card { TaskCard }
import ./wording

view SowingScreen(id: Text) at "/sowings/{id}" in Shell {
  live sowing = await Server.sowings.one(id)
  live summary = @sowing.summary
  live accepted = @summary.assignments.count(it => it.status is :accepted)
  live heading = if @sowing.is_own {
    copy @summary.crop
  } else {
    "{@summary.learner}: {@summary.crop}"
  }

  <title>{@heading}</title>
  <header>
    <div class="page-title">
      <Emblem kind={@summary.kind}/>
      <hgroup>
        <h1>{@heading}</h1>
        <p>"Attempt {@summary.attempt} · {@accepted} of {@summary.assignments.size} accepted"</p>
      </hgroup>
    </div>
    if @sowing.may_edit { <EndingButtons sowing={@sowing}/> }
  </header>
  if @sowing.attempts.size > 1 { <Attempts sowing={@sowing}/> }
  if @summary.ending is some(ending) { <EndingNotice ending={ending} today={@sowing.today}/> }
  if @summary.outlook.stall is some(stall) { <StallNotice stall={stall} today={@sowing.today}/> }
  for shown in @sowing.milestones { <Stage sowing={@sowing} shown={shown}/> }
}

view EndingButtons(sowing: ShownSowing) {
  var asking: Outcome? = none

  <div class="row">
    if sowing.may_finish {
      <button class="primary" on.click={@asking = :finished}>
        <Icon name={icons.party_popper}/>"Finish this crop"
      </button>
    }
    if sowing.summary.dates.sown is not none {
      <button on.click={@asking = :failed}><Icon name={icons.rotate_ccw}/>"Start again"</button>
    }
    <menus.Menu class="icon" aria-label="More about this sowing">
      view label() { <Icon name={icons.ellipsis}/> }
      <menus.MenuItem on.click={@asking = :stopped}>"Stop growing this crop"</menus.MenuItem>
    </menus.Menu>
    if @asking is some(outcome) {
      <EndingDialog id={sowing.summary.id} outcome={outcome} on.close={@asking = none}/>
    }
  </div>
}

view Attempts(sowing: ShownSowing) {
  <nav class="row attempts" aria-label="Attempts">
    for attempt in sowing.attempts {
      <a href="/sowings/{attempt.id}" aria-current={if attempt.id == sowing.summary.id { "page" }}>
        "Attempt {attempt.number}: {attempt.outcome?.label else "Growing"}"
      </a>
    }
  </nav>
}

view EndingNotice(ending: ShownEnding, today: Date) {
  <div class="alert" class.success={ending.outcome is :finished}>
    <div>
      <strong>
        "{ending.outcome.label} on {wording.day_with_year_if_other(ending.ended_on, today)}"
      </strong>
      if not ending.note.is_blank() { <p class="prose">{ending.note}</p> }
    </div>
  </div>
}

view StallNotice(stall: Stall, today: Date) {
  <div class="alert warning stall">
    <div>
      <strong>"Stalled"</strong>
      <p>{wording.expected_by(stall, today)}</p>
      <p>{wording.last_look(stall, today)}</p>
    </div>
  </div>
}

view Stage(sowing: ShownSowing, shown: ShownMilestone) {
  <div class="stage">
    <Plant kind={sowing.summary.kind} stage={shown.milestone} is_reached={shown.date is not none}/>
    <MilestoneHead sowing={sowing} shown={shown}/>
    <ul class="stage-tasks">
      for assignment in sowing.summary.assignments if assignment.task.milestone == shown.milestone {
        <TaskCard sowing={sowing} assignment={assignment}/>
      }
    </ul>
  </div>
}
