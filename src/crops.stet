// The course: the crops that mentors write.
import unicode
import server/backend { Staff, Tx, User }
import ../share/course { CropDetails }
import ./access
import ./state { Crop, State }

pub data ListedCrop { key id: Text, details: CropDetails, is_open: Bool }

export query list(user: User, db: State) -> List<ListedCrop> {
  access.crops(db, user)
    .map(((id, crop)) => ListedCrop { id, details: crop.details, is_open: crop.is_open })
    .sorted_by(crop => unicode.lower(crop.details.name))
}

// Returns the new crop's id.
export mutation add(_: Staff, edit db: State, edit tx: Tx, details: CropDetails) -> Text {
  id = tx.new_id()
  db.crops.insert(id, Crop { details })
  id
}
