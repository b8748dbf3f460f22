// One crop and its tasks, which a mentor edits in place.
import calls
import icons { Icon }
import router
import widgets/dialog
import widgets/menus
import ../../share/milestones { Milestone }
import ../../src/account
import ../../src/crops { CropTask, ShownCrop }
import ../../src/sowings
import ../../src/tasks
import ./crop_forms { EditCropDialog, EditTaskDialog, NewTaskDialog }
import ./drawings { Emblem, Plant }
import ./layout { Shell }
import ./wording

view CropScreen(id: Text) at "/crops/{id}" in Shell {
  live me = await Server.account.me()
  live crop = await Server.crops.one(id)
  live growing_id = await Server.sowings.growing(id)

  <title>{@crop.details.name}</title>
  <header>
    <div class="page-title">
      <Emblem kind={@crop.details.kind}/>
      <h1>{@crop.details.name}</h1>
    </div>
    <div class="row">
      if @growing_id is some(sowing_id) {
        <a class="button primary" href="/sowings/{sowing_id}">"Go to my sowing"</a>
      } else if @crop.is_open {
        <button
          class.primary={not @me.is_mentor}
          on.click={
            sowing_id = await Server.sowings.start(id)
            router.push("/sowings/{sowing_id}")
          }
        >
          "Start growing"
        </button>
      }
      if @me.is_mentor { <MentorTools crop={@crop}/> }
    </div>
  </header>
  if not @crop.details.about.is_blank() { <p class="prose">{@crop.details.about}</p> }
  if not @crop.is_open {
    <p class="alert">"This crop is closed, so nobody new can start it."</p>
  }
  for milestone in Milestone.all {
    <Stage crop={@crop} milestone={milestone} may_edit={@me.is_mentor}/>
  }
}

view MentorTools(crop: ShownCrop) {
  live decision = calls.deciding_on(crop)
  var is_editing = false

  <button
    class.primary={not crop.is_open}
    on.click={await Server.crops.set_open(crop.id, not crop.is_open)}
  >
    if crop.is_open { "Close to new learners" } else { "Open to learners" }
  </button>
  <menus.Menu class="icon" aria-label="More about this crop">
    view label() { <Icon name={icons.ellipsis}/> }
    <menus.MenuItem on.click={@is_editing = true}>"Edit crop"</menus.MenuItem>
    <menus.MenuItem on.click={delete()}>"Delete crop"</menus.MenuItem>
  </menus.Menu>
  if @is_editing {
    <EditCropDialog crop={crop} on.close={@is_editing = false}/>
  }

  action delete() {
    skip if running

    question = "Delete {crop.details.name} and its tasks?"
    if await dialog.confirm(question, accept: "Delete", is_destructive: true) {
      await Server.crops.delete(@decision.seen)
      router.replace("/crops")
    }
  }
}

view Stage(crop: ShownCrop, milestone: Milestone, may_edit: Bool) {
  live stage_tasks = crop.tasks.filter(it => it.task.milestone == milestone)
  var is_adding = false

  <div class="stage">
    <Plant kind={crop.details.kind} stage={milestone}/>
    <div class="stage-head">
      <hgroup>
        <h2>"After {milestone.noun}"</h2>
        if milestone.previous() is some(previous) {
          span = "from {previous.noun} to {milestone.noun}"
          if crop.details.usual_times.until(milestone) is some(range) {
            <p class="usual">"Usually {wording.day_range(range)} {span}"</p>
          } else if may_edit {
            <p>"No usual time {span}. Give one under “Edit crop”."</p>
          }
        }
      </hgroup>
      if may_edit {
        <button
          class="small"
          aria-label="Add a task after {milestone.noun}"
          on.click={@is_adding = true}
        >
          <Icon name={icons.plus}/>
          "Add a task"
        </button>
      }
    </div>
    <ul class="stage-tasks">
      if @stage_tasks.is_empty() { <li class="muted">"No tasks at this stage."</li> }
      for saved in @stage_tasks {
        <TaskRow crop_id={crop.id} saved={saved} may_edit={may_edit}/>
      }
    </ul>
    if @is_adding {
      <NewTaskDialog crop_id={crop.id} milestone={milestone} on.close={@is_adding = false}/>
    }
  </div>
}

view TaskRow(crop_id: Str, saved: CropTask, may_edit: Bool) {
  live title = saved.task.title
  live decision = calls.deciding_on(saved)
  var is_editing = false

  action remove() {
    skip if running

    detail = "Anyone who has already reported on it keeps it."
    if await dialog.confirm(
      "Remove “{@title}”?",
      detail: detail,
      accept: "Remove",
      is_destructive: true,
    ) {
      await Server.tasks.remove(crop_id, @decision.seen)
    }
  }

  <li class="card task">
    <div class="task-head">
      <hgroup><h3>{@title}</h3><p>{saved.task.timing()}</p></hgroup>
      if may_edit {
        <button class="ghost icon" aria-label="Edit {@title}" on.click={@is_editing = true}>
          <Icon name={icons.pencil}/>
        </button>
        <button class="ghost icon" aria-label="Remove {@title}" on.click={remove()}>
          <Icon name={icons.trash_2}/>
        </button>
      }
    </div>
    if not saved.task.instructions.is_blank() { <p class="prose">{saved.task.instructions}</p> }
    if @is_editing {
      <EditTaskDialog crop_id={crop_id} saved={saved} on.close={@is_editing = false}/>
    }
  </li>
}
