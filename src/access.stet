// Who may see and do what. Queries and mutations get their rows from these functions, and don't
// test the user themselves. An export that takes `Staff` is only for mentors and admins.
import calls
import server/backend { Staff, Tx, User }
import server/private_rows { Private }
import ./brief
import ./roles { Role }
import ./sowing { Sowing }
import ./state { Crop, State }

pub fn is_mentor(user: User) -> Bool { user.role >= Role.mentor.rank() }
pub fn is_admin(user: User) -> Bool { user.role >= Role.admin.rank() }

// ## Crops

const no_such_crop = "That crop isn't part of the course any more."

fn may_see_crop(user: User, saved: Crop) -> Bool { saved.is_open or is_mentor(user) }

pub fn crops(db: State, user: User) -> List<(Text, Crop)> {
  claim result == db.crops.entries().filter(it => it.1.is_open or user.role >= Role.mentor.rank())

  db.crops.all().to_list().filter(((_, saved)) => may_see_crop(user, saved))
}

pub fn crop(db: State, user: User, id: Str) -> Crop {
  claim succeeds
    == (db.crops.row(id) is some(it) and (it.is_open or user.role >= Role.mentor.rank()))
  claim if succeeds { db.crops.row(id) == result }

  if db.crops.get(id) is some(saved) and may_see_crop(user, saved) { return saved }
  fail calls.not_found(no_such_crop)
}

// Mentors work as a team, so any of them may edit any crop.
pub fn crop_to_edit(db: State, _mentor: Staff, id: Str) -> Crop {
  db.crops.get(id) else fail calls.not_found(no_such_crop)
}

// ## Sowings

pub data SowingRow { id: Text, learner_id: Text, sowing: Sowing }

pub fn SowingRow.save(self, edit db: State) { db.sowings.put(@id, Private(@learner_id, @sowing)) }

// This is the only way for an export to look inside a saved sowing.
pub fn open(user: User, id: Str, stored: Private<Sowing>) -> SowingRow? {
  claim (result is not none) == (stored.owner == user.id or user.role >= Role.mentor.rank())

  if stored.owner != user.id and not is_mentor(user) { return none }
  sowing = try stored.read(private_rows.read_as(stored.owner))
  SowingRow { id, learner_id: stored.owner, sowing }
}

pub fn is_own(user: User, row: SowingRow) -> Bool { row.learner_id == user.id }

// Another learner gets the same answer as for a sowing that doesn't exist.
pub fn sowing(db: State, user: User, id: Str) -> SowingRow {
  stored = db.sowings.get(id) else fail calls.not_found()
  open(user, id, stored) else fail calls.not_found()
}

pub fn own_sowing(db: State, user: User, id: Str) -> SowingRow {
  row = sowing(db, user, id)
  if not is_own(user, row) {
    fail calls.forbidden("Only the learner can do that for their own plot.")
  }

  row
}

pub fn may_review(user: User, row: SowingRow) -> Bool { is_mentor(user) and not is_own(user, row) }

pub fn may_extend(user: User, row: SowingRow) -> Bool {
  is_mentor(user) and not is_own(user, row) and not row.sowing.has_ended()
}

// For a step that no mentor may take on their own sowing. One who tries is given `refusal`.
pub fn others_sowing(db: State, mentor: Staff, tx: Tx, id: Str, refusal: Literal) -> SowingRow {
  row = sowing(db, User.of_staff(mentor), id)
  if row.learner_id == tx.user_id { fail calls.forbidden(refusal) }
  row
}

// Everyone's sowings that haven't ended. Open them one at a time, since together they might not fit
// in a request's memory.
pub fn growing_ids(db: State, _mentor: Staff) -> List<Text> {
  db.sowings.all_by(it => it.growing).keys()
}

// Those of a learner's sowings that the user may see, oldest first.
pub fn sowings_of(db: State, user: User, learner_id: Str) -> List<SowingRow> {
  spec may_see = learner_id == user.id or user.role >= Role.mentor.rank()
  claim every row in result {
    may_see
      and row.learner_id == learner_id
      and identical(brief.sowing_of(db, learner_id, row.id), some(row.sowing))
  }

  claim every id: Text {
    if may_see and brief.sowing_of(db, learner_id, id) is not none {
      any row in result { row.id == id }
    }
  }

  saved = db.sowings.all_with_key(it => it.learner, learner_id).to_list()

  // This step shortens the proof of the last claim.
  prove every id: Text {
    if db.sowings.row(id) is some(stored) and stored.owner == learner_id {
      any it in saved { it.0 == id and identical(it.1, stored) }
    }
  }

  saved.filter_map(((id, stored)) => open(user, id, stored))
}

pub fn own_sowings(db: State, user: User) -> List<SowingRow> { sowings_of(db, user, user.id) }

pub fn growing_id(db: State, user: User, crop_id: Str) -> Text? {
  (id, _) = try db.sowings.find(it => it.growing, (user.id, crop_id))
  id
}

// Whoever may see a sowing may see its crop, even once that's closed.
pub fn crop_of(db: State, row: SowingRow) -> Crop {
  db.crops.get(row.sowing.crop_id) else panic("a crop that has been sown isn't deleted")
}
