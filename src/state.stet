// What the server saves, and the rules that it follows. Rows are held in memory, and each change is
// synced to a log on disk before the reply is sent.
import server/members
import server/saved_state
import server/store
import ../share/course { CropDetails, Task }
import ./roles { Role }

pub type UserName = Text
  where not it.is_blank() and it.char_count() <= 100, "Enter a name of up to 100 characters."

pub type GardenName = Text
  where not it.is_blank() and it.char_count() <= 40, "Enter a name of up to 40 characters."

// The zone is a name such as Europe/Berlin. Until there's one, the garden goes by UTC.
pub data Garden { name: GardenName = "Sowing Day", zone: Text? = none }

// Learners can only start a crop while it's open, so a mentor has time to write its tasks.
pub data Crop {
  details: CropDetails,
  tasks: Map<Text, Task> = Map(),  // by id
  is_open: Bool = false,
}

pub type State {
  pub garden: Garden = Garden {},
  // By user id. Show these to others, and not email addresses.
  pub names: store.Table<Text, UserName> = store.Table(),
  pub crops: store.Table<Text, Crop> = store.Table(),  // by id
}

pub State is store.Tables

pub const database = saved_state.Database<State>.new()

// Users sign in with an email address that they've shown is theirs. Their session is in a cookie.
pub const store_options: saved_state.Options = saved_state.Options {
  members: members.Options {
    token_transport: :cookie,
    names: :confirmed_emails,
    top_role: Role.admin.rank(),  // so that an admin who leaves can be removed by another
  },
}

pub State is saved_state.Stored {
  keeps_members = true
  keeps_jobs = true
  staff_role = Role.mentor.rank()  // The lowest rank for an export that takes `Staff`.

  // This runs after every change, and nothing is saved if a rule is broken. Each `proved require`
  // has the prover show that no mutation can break its rule.
  fn rules(before: State, after: State, edit tx: saved_state.Tx) {
    State { garden, names, crops } = after
    is_mentor = tx.role >= Role.mentor.rank()

    only_own_name = names.all_changes(before.names, (member_id, _, _) => member_id == tx.user_id)
    tx.guard_rule("only a mentor can set someone else's name", only_own_name or is_mentor)

    garden_by_admins = garden == before.garden or tx.role >= Role.admin.rank()
    tx.guard_rule("only an admin changes the garden's settings", garden_by_admins)

    crops_by_mentors = crops.all_changes(before.crops, (_, _, _) => is_mentor)
    kept_crops = tx.keeps_rule("only a mentor writes crops and tasks", crops_by_mentors)
    proved require kept_crops
  }
}
