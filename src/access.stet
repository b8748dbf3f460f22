// Who may see and do what. Queries and mutations get their rows from these functions, and don't
// test the user themselves. An export that takes `Staff` is only for mentors and admins.
import calls
import server/backend { Staff, User }
import ./roles { Role }
import ./state { Crop, State }

pub fn is_mentor(user: User) -> Bool { user.role >= Role.mentor.rank() }
pub fn is_admin(user: User) -> Bool { user.role >= Role.admin.rank() }

// ## Crops

const no_such_crop = "That crop isn't part of the course any more."

fn may_see_crop(user: User, saved: Crop) -> Bool { saved.is_open or is_mentor(user) }

pub fn crops(db: State, user: User) -> List<(Text, Crop)> {
  db.crops.all().to_list().filter(((_, saved)) => may_see_crop(user, saved))
}

pub fn crop(db: State, user: User, id: Str) -> Crop {
  if db.crops.get(id) is some(saved) and may_see_crop(user, saved) { return saved }
  fail calls.not_found(no_such_crop)
}

// Mentors work as a team, so any of them may edit any crop.
pub fn crop_to_edit(db: State, _mentor: Staff, id: Str) -> Crop {
  db.crops.get(id) else fail calls.not_found(no_such_crop)
}
