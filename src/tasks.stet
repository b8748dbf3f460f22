// Writing a crop's tasks.
import calls { Edit, Seen }
import server/backend { Staff, Tx }
import ../share/course { Task }
import ./access
import ./crops { CropTask }
import ./state { Crop, State }

const max_tasks = 60

fn task_in(crop: Crop, id: Str) -> Task {
  copy (crop.tasks.get(id) else fail calls.not_found("That task has been removed."))
}

export mutation add(mentor: Staff, edit db: State, edit tx: Tx, crop_id: Text, task: Task) {
  var crop = access.crop_to_edit(db, mentor, crop_id)
  if crop.tasks.size >= max_tasks {
    fail calls.invalid("A crop can have up to {max_tasks} tasks.")
  }

  crop.tasks[tx.new_id()] = task
  db.crops.put(crop_id, crop)
}

export mutation update(
  mentor: Staff,
  edit db: State,
  crop_id: Text,
  id: Text,
  change: Edit<Task>,
) -> Task {
  var crop = access.crop_to_edit(db, mentor, crop_id)
  task = change.over(task_in(crop, id))
  crop.tasks[id] = task
  db.crops.put(crop_id, crop)
  task
}

export mutation remove(mentor: Staff, edit db: State, crop_id: Text, seen: Seen<CropTask>) {
  id = seen.value.id
  var crop = access.crop_to_edit(db, mentor, crop_id)
  seen.check_unchanged(CropTask { id, task: task_in(crop, id) })
  crop.tasks.retain((other_id, _) => other_id != id)
  if crop.is_open and crop.tasks.is_empty() {
    fail calls.invalid("An open crop needs a task. Close the crop first.")
  }

  db.crops.put(crop_id, crop)
}
