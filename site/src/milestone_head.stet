// A milestone's date in a sowing, and the dialog in which the learner records it.
import calls { Edit }
import editing { Draft }
import icons { Icon }
import time { Date }
import widgets/dialog
import ../../share/milestones { Milestone }
import ../../src/sowings { ShownMilestone, ShownSowing }
import ./layout { Field }
import ./wording

table what_to_look_for(milestone: Milestone) -> Str {
  :sown     => "The day that the seeds went into the soil."
  :sprouted => "The day that you first saw a shoot above the soil."
  :flowered => "The day that the first flower opened."
}

pub view MilestoneHead(sowing: ShownSowing, shown: ShownMilestone) {
  live milestone = shown.milestone
  var is_editing = false

  <div class="stage-head">
    <hgroup>
      <h2>{@milestone.label}</h2>
      <DateLine shown={shown} today={sowing.today}/>
      if sowing.summary.outlook.forecasts.for_milestone(@milestone) is some(span) {
        <p class="forecast">{wording.expected(span, sowing.today)}</p>
      }
    </hgroup>
    if shown.is_locked {
      <span class="badge"><Icon name={icons.lock}/>"Locked by an accepted task"</span>
    } else if sowing.may_edit and shown.date is not none {
      <button
        class="ghost small"
        aria-label="Change the day of {@milestone.noun}"
        on.click={@is_editing = true}
      >
        <Icon name={icons.pencil}/>
        "Change date"
      </button>
    } else if sowing.may_edit and sowing.summary.dates.awaited() == @milestone {
      <button class="primary" on.click={@is_editing = true}>"Record {@milestone.noun}"</button>
    }
    if @is_editing {
      <DateDialog
        id={sowing.summary.id}
        milestone={@milestone}
        date={shown.date}
        today={sowing.today}
        on.close={@is_editing = false}
      />
    }
  </div>
}

view DateLine(shown: ShownMilestone, today: Date) {
  <p>
    if shown.date is some(date) {
      day = wording.day_with_year_if_other_or_far(date, today)
      "{day} · {wording.from_today(date, today)}"
    } else {
      "Not recorded"
    }
    if not shown.earlier_dates.is_empty() {
      " · changed from {wording.days_with_year_if_far(shown.earlier_dates, today)}"
    }
  </p>
}

pub view DateDialog(id: Str, milestone: Milestone, date: Date?, today: Date, on.close) {
  var draft = Draft.of(date).preset((edit new) => if date is none { new.set(today) })

  action clear() {
    skip if running

    _ = await Server.sowings.set_date(id, milestone, Edit.of(date, none))
    await on.close()
  }

  <dialog.Dialog aria-label="Day of {milestone.noun}" on.close={on.close()}>
    <h2>"Record {milestone.noun}"</h2>
    <form
      edits={edit @draft}
      key={(id, milestone)}
      on.submit={
        await Server.sowings.set_date(id, milestone, form)
        await on.close()
      }
    >
      <Field label="Day of {milestone.noun}" type="date" value={edit @draft} required autofocus/>
      <p class="muted">
        "{what_to_look_for(milestone)} You can change it until a mentor accepts a task that depends on it."
      </p>
      <footer>
        if date is not none {
          <button type="button" class="ghost" on.click={clear()}>"Clear date"</button>
        }
        <button type="button" on.click={on.close()}>"Cancel"</button>
        <button class="primary">"Save"</button>
      </footer>
    </form>
  </dialog.Dialog>
}
