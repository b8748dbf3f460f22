// Who may see and do what. Queries and mutations get their rows from these functions, and don't
// test the user themselves. An export that takes `Staff` is only for mentors and admins.
import server/backend { User }
import ./roles { Role }
import ./state { Crop, State }

pub fn is_mentor(user: User) -> Bool { user.role >= Role.mentor.rank() }
pub fn is_admin(user: User) -> Bool { user.role >= Role.admin.rank() }

// ## Crops

pub fn crops(db: State, user: User) -> List<(Text, Crop)> {
  db.crops.all().to_list().filter(((_, saved)) => saved.is_open or is_mentor(user))
}
