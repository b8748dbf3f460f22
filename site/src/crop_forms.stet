// The dialogs in which a mentor writes a crop and its tasks.
import editing { Draft }
import router
import widgets/dialog
import ../../share/course { CropDetails, CropKind, DayRange, Task }
import ../../share/milestones { Milestone }
import ../../src/crops { CropTask, ShownCrop }
import ../../src/tasks
import ./layout { Field, FormButtons, TextBox }

pub view NewCropDialog(on.close) {
  var draft = Draft<CropDetails>.blank()

  <dialog.Dialog aria-label="New crop" on.close={on.close()}>
    <h2>"New crop"</h2>
    <form
      edits={edit @draft}
      key={1}
      on.submit={
        id = await Server.crops.add(form)
        router.push("/crops/{id}")
      }
    >
      <CropFields crop={edit @draft}/>
      <FormButtons accept="Add crop" on.cancel={on.close()}/>
    </form>
  </dialog.Dialog>
}

pub view EditCropDialog(crop: ShownCrop, on.close) {
  var draft = Draft.of(crop.details)

  <dialog.Dialog aria-label="Edit this crop" on.close={on.close()}>
    <h2>"Edit this crop"</h2>
    <form
      edits={edit @draft}
      key={crop.id}
      on.submit={
        await Server.crops.update(crop.id, form)
        await on.close()
      }
    >
      <CropFields crop={edit @draft}/>
      <FormButtons accept="Save" on.cancel={on.close()}/>
    </form>
  </dialog.Dialog>
}

view CropFields(edit crop: Draft<CropDetails>) {
  <Field label="Name" value={edit @crop.name} required autofocus/>
  <label>
    "Kind"
    <select value={edit @crop.kind}>
      for kind in CropKind.all { <option value={kind.name}>{kind.label}</option> }
    </select>
  </label>
  <TextBox label="About this crop" value={edit @crop.about}/>
  <RangeFields span="sowing to sprouting" range={edit @crop.usual_times.to_sprout}/>
  <RangeFields span="sprouting to flowering" range={edit @crop.usual_times.to_flower}/>
  <p class="muted">"Learners' forecasts come from these. Leave a pair blank if you don't know."</p>
}

view RangeFields(span: Str, edit range: Draft<DayRange?>) {
  // Emptying both fields is how a range is blanked.
  fn follow_fields() {
    @range.switch(not @range.first.text().is_blank() or not @range.last.text().is_blank())
  }

  <fieldset on.input={follow_fields()}>
    <legend>"Usual days from {span}"</legend>
    <div class="columns" style.--column-width="6rem">
      <Field
        label="From"
        aria-label="From, in days from {span}"
        inputmode="numeric"
        value={edit @range.first}
      />
      <Field
        label="To"
        aria-label="To, in days from {span}"
        inputmode="numeric"
        value={edit @range.last}
      />
    </div>
  </fieldset>
}

pub view NewTaskDialog(crop_id: Str, milestone: Milestone, on.close) {
  var draft = Draft<Task>.blank().preset((edit new) => new.milestone.set(milestone))

  <dialog.Dialog aria-label="New task" on.close={on.close()}>
    <h2>"New task"</h2>
    <form
      edits={edit @draft}
      key={milestone}
      on.submit={
        await Server.tasks.add(crop_id, form)
        form.reset()
        await on.close()
      }
    >
      <TaskFields task={edit @draft}/>
      <FormButtons accept="Add task" on.cancel={on.close()}/>
    </form>
  </dialog.Dialog>
}

pub view EditTaskDialog(crop_id: Str, saved: CropTask, on.close) {
  var draft = Draft.of(saved.task)

  <dialog.Dialog aria-label="Edit this task" on.close={on.close()}>
    <h2>"Edit this task"</h2>
    <form
      edits={edit @draft}
      key={saved.id}
      on.submit={
        await Server.tasks.update(crop_id, saved.id, form)
        await on.close()
      }
    >
      <TaskFields task={edit @draft}/>
      <p class="muted">"Anyone who has already reported on this task keeps it as it was."</p>
      <FormButtons accept="Save" on.cancel={on.close()}/>
    </form>
  </dialog.Dialog>
}

view TaskFields(edit task: Draft<Task>) {
  <Field label="What to do" value={edit @task.title} required autofocus/>
  <div class="columns" style.--column-width="8rem">
    <Field label="Days to do it" type="number" value={edit @task.days_after} required/>
    <label>
      "Counted from"
      <select value={edit @task.milestone}>
        for milestone in Milestone.all { <option value={milestone.name}>{milestone.noun}</option> }
      </select>
    </label>
  </div>
  <TextBox label="How to do it" value={edit @task.instructions}/>
}
