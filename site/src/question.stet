// Asks a learner whether the milestone that their sowing awaits has come.
import time { Date }
import ../../share/milestones { Milestone }
import ../../src/sowings { Summary }
import ./drawings { Emblem }
import ./ending_dialog { EndingDialog }
import ./milestone_head { DateDialog }
import ./wording

table question_about(milestone: Milestone) -> Str {
  :sown     => "Have you sown it?"
  :sprouted => "Has it sprouted?"
  :flowered => "Has it flowered?"
}

pub view Question(sowing: Summary, milestone: Milestone, today: Date) {
  var is_recording = false
  var is_restarting = false

  <li class="card question">
    <Emblem kind={sowing.kind}/>
    <hgroup>
      <h2>{question_about(milestone)}</h2>
      <p>
        <a href="/sowings/{sowing.id}">{sowing.crop}</a>
        if sowing.outlook.stall is some(stall) { " · {wording.expected_by(stall, today)}" }
      </p>
    </hgroup>
    <div class="row">
      <button aria-label="Record the day: {sowing.crop}" on.click={@is_recording = true}>
        "Record the day"
      </button>
      <button
        aria-label="Not yet: {sowing.crop}"
        on.click={await Server.sowings.not_yet(sowing.id, milestone)}
      >
        "Not yet"
      </button>
      if sowing.outlook.stall is not none and sowing.dates.sown is not none {
        <button aria-label="Start again: {sowing.crop}" on.click={@is_restarting = true}>
          "Start again"
        </button>
      }
    </div>
    if @is_recording {
      <DateDialog
        id={sowing.id}
        milestone={milestone}
        date={sowing.dates.on(milestone)}
        today={today}
        on.close={@is_recording = false}
      />
    }
    if @is_restarting {
      <EndingDialog id={sowing.id} outcome={:failed} on.close={@is_restarting = false}/>
    }
  </li>
}
