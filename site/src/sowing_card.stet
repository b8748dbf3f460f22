// How far a growing sowing has got, with a button to record its next milestone.
import time { Date }
import ../../share/milestones { Milestone }
import ../../src/sowings { Summary }
import ./drawings { Plant }
import ./milestone_head { DateDialog }
import ./wording

pub view SowingCard(sowing: Summary, today: Date) {
  live accepted = sowing.assignments.count(it => it.status is :accepted)
  var recording: Milestone? = none

  <li class="card sowing-card">
    <h3>
      <a class="covers-card" href="/sowings/{sowing.id}">{sowing.crop}</a>
      if sowing.attempt > 1 { <span class="badge">"Attempt {sowing.attempt}"</span> }
    </h3>
    <ol class="track">
      for milestone in Milestone.all {
        date = sowing.dates.on(milestone)
        <li>
          <Plant kind={sowing.kind} stage={milestone} is_reached={date is not none}/>
          {milestone.label}
          <small class="muted">
            {date.map(day => wording.day_with_year_if_far(day, today)) else "not yet"}
          </small>
        </li>
      }
    </ol>
    <div class="row">
      <label>
        <small>"{@accepted} of {sowing.assignments.size} accepted"</small>
        <progress value={@accepted} max={max(1, sowing.assignments.size)}></progress>
      </label>
      if sowing.dates.awaited() is some(next) {
        <button aria-label="Record {next.noun} of {sowing.crop}" on.click={@recording = next}>
          "Record {next.noun}"
        </button>
      }
    </div>
    if @recording is some(milestone) {
      <DateDialog
        id={sowing.id}
        milestone={milestone}
        date={sowing.dates.on(milestone)}
        today={today}
        on.close={@recording = none}
      />
    }
  </li>
}
