// One sowing, from seed to flower, as its learner or a mentor sees it.
import ../../src/sowings { ShownMilestone, ShownSowing }
import ./drawings { Emblem, Plant }
import ./layout { Shell }
import ./milestone_head { MilestoneHead }
import ./task_card { TaskCard }

view SowingScreen(id: Text) at "/sowings/{id}" in Shell {
  live sowing = await Server.sowings.one(id)
  live summary = @sowing.summary
  live accepted = @summary.assignments.count(it => it.status is :accepted)
  live heading = if @sowing.is_own {
    copy @summary.crop
  } else {
    "{@summary.learner}: {@summary.crop}"
  }

  <title>{@heading}</title>
  <header>
    <div class="page-title">
      <Emblem kind={@summary.kind}/>
      <hgroup>
        <h1>{@heading}</h1>
        <p>"Attempt {@summary.attempt} · {@accepted} of {@summary.assignments.size} accepted"</p>
      </hgroup>
    </div>
  </header>
  for shown in @sowing.milestones { <Stage sowing={@sowing} shown={shown}/> }
}

view Stage(sowing: ShownSowing, shown: ShownMilestone) {
  <div class="stage">
    <Plant kind={sowing.summary.kind} stage={shown.milestone} is_reached={shown.date is not none}/>
    <MilestoneHead sowing={sowing} shown={shown}/>
    <ul class="stage-tasks">
      for assignment in sowing.summary.assignments if assignment.task.milestone == shown.milestone {
        <TaskCard sowing={sowing} assignment={assignment}/>
      }
    </ul>
  </div>
}
