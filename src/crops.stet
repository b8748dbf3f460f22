// The course: the crops that mentors write. tasks.stet edits their tasks.
import calls { Edit, Seen }
import unicode
import server/backend { Staff, Tx, User }
import ../share/course { CropDetails, Task }
import ./access
import ./state { Crop, State }

pub data CropTask { key id: Text, task: Task }
pub data ShownCrop { key id: Text, details: CropDetails, is_open: Bool, tasks: List<CropTask> }

fn shown(id: Str, crop: Crop) -> ShownCrop {
  tasks = crop.tasks.map((task_id, task) => CropTask { id: task_id, task })
  ShownCrop {
    id,
    details: crop.details,
    is_open: crop.is_open,
    tasks: tasks.sorted_by(it => it.task.place_in_course()),
  }
}

export query list(user: User, db: State) -> List<ShownCrop> {
  access.crops(db, user)
    .map(((id, crop)) => shown(id, crop))
    .sorted_by(crop => unicode.lower(crop.details.name))
}

export query one(user: User, db: State, id: Text) -> ShownCrop {
  shown(id, access.crop(db, user, id))
}

// Returns the new crop's id.
export mutation add(_: Staff, edit db: State, edit tx: Tx, details: CropDetails) -> Text {
  id = tx.new_id()
  db.crops.insert(id, Crop { details })
  id
}

export mutation update(
  mentor: Staff,
  edit db: State,
  id: Text,
  change: Edit<CropDetails>,
) -> CropDetails {
  // Deadlines follow from just the sowings and the tasks, so no range can change one.
  claim identical(db.sowings, old db.sowings)
  claim every other: Text {
    db.crops.row(other)?.tasks == (old db).crops.row(other)?.tasks
  }

  crop = access.crop_to_edit(db, mentor, id)
  details = change.over(crop.details)
  db.crops.put(id, Crop { ..crop, details })
  details
}

export mutation set_open(mentor: Staff, edit db: State, id: Text, is_open: Bool) {
  crop = access.crop_to_edit(db, mentor, id)
  if is_open and crop.tasks.is_empty() {
    fail calls.invalid("Write at least one task before you open this crop.")
  }

  db.crops.put(id, Crop { ..crop, is_open })
}

export mutation delete(mentor: Staff, edit db: State, seen: Seen<ShownCrop>) {
  id = seen.value.id
  seen.check_unchanged(shown(id, access.crop_to_edit(db, mentor, id)))
  if db.sowings.count_by(it => it.crop, id) > 0 {
    fail calls.invalid("Someone has sown this crop, so it stays on record. Close it instead.")
  }

  db.crops.remove(id)
}
