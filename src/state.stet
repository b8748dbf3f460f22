// What the server saves, and the rules that it follows. Rows are held in memory, and each change is
// synced to a log on disk before the reply is sent.
import time { Date }
import tzdata
import server/attachments
import server/members
import server/private_rows { Private }
import server/saved_state
import server/store
import ../share/course { CropDetails, Task }
import ./allowance
import ./roles { Role }
import ./sowing { Sowing }
import ./sowing_rules

pub type UserName = Text
  where not it.is_blank() and it.char_count() <= 100, "Enter a name of up to 100 characters."

pub type GardenName = Text
  where not it.is_blank() and it.char_count() <= 40, "Enter a name of up to 40 characters."

pub data Garden {
  name: GardenName = "Sowing Day",
  zone: Text? = none,  // a name such as Europe/Berlin. Until there's one, the garden goes by UTC.
  day_reached: Date? = none,  // what day it was when the zone last changed under anyone's sowing
  held_from: Moment = Moment.epoch(),  // when that was, by the server's clock
}

// No zone turns the day back, since that would put recorded dates in the future. After a move to a
// zone that's behind, the garden stays on the day that it had reached until that zone catches up.
// A hold that hasn't begun was made by a clock that was fast, and has since been put right.
pub fn Garden.today(self, now: Moment) -> Date {
  local = date_in(@zone, now)
  if @day_reached is some(reached) and reached > local and now >= @held_from {
    reached
  } else {
    local
  }
}

fn date_in(zone_name: Text?, now: Moment) -> Date {
  name = zone_name else return time.date(now)
  zone = tzdata.load(name) else panic("only a known zone is saved")
  zone.to_local(now).date
}

// Learners can only start a crop while it's open, so a mentor has time to write its tasks.
pub data Crop {
  details: CropDetails,
  tasks: Map<Text, Task> = Map(),  // by id
  is_open: Bool = false,
}

pub data SowingIndexes {
  learner: store.Index<Text>,  // which also adds up the room that their sowings take
  crop: store.Index<Text>,
  growing: store.Index<(Text, Text)>,  // by learner and crop, so nobody has two of one crop growing
}

pub SowingIndexes is store.Indexes<Text, Private<Sowing>> {
  fn add_keys(edit self, _id: Text, stored: Private<Sowing>) {
    sowing = stored.read_for_index(@crop)
    @learner.add_amount(stored.owner, allowance.bytes_in(sowing))
    @crop.add(sowing.crop_id)
    if not sowing.has_ended() { @growing.add_unique((stored.owner, sowing.crop_id)) }
  }
}

// By id. A row's owner is the learner.
pub type Sowings = store.Table<Text, Private<Sowing>, store.InMemory, SowingIndexes>

pub type State {
  pub garden: Garden = Garden {},
  // By user id. Show these to others, and not email addresses.
  pub names: store.Table<Text, UserName> = store.Table(),
  pub crops: store.Table<Text, Crop> = store.Table(),  // by id
  pub sowings: Sowings = store.Table(),
  // An invitation's sponsor is whoever last sent it or set its role. This has their id, under the
  // invited person's. An invitation that an earlier release sent has no row.
  pub sponsors: store.Table<Text, Text> = store.Table(),
}

pub State is store.Tables

pub const database = saved_state.Database<State>.new()

// Users sign in with an email address that they've shown is theirs. Their session is in a cookie.
pub const store_options: saved_state.Options = saved_state.Options {
  members: members.Options {
    token_transport: :cookie,
    names: :confirmed_emails,
    top_role: Role.admin.rank(),  // so that an admin who leaves can be removed by another
  },
  files: attachments.Options { max_bytes_per_owner: 500_000_000, max_files_per_owner: 1_000 },
}

pub State is saved_state.Stored {
  keeps_members = true
  keeps_jobs = true
  keeps_files = true
  staff_role = Role.mentor.rank()  // The lowest rank for an export that takes `Staff`.

  // This runs after every change, and nothing is saved if a rule is broken. Each `proved require`
  // has the prover show that no mutation can break its rule.
  //
  // The order matters. For each mutation, a rule's proof reads all the rules above it, and that's
  // near the most that the prover takes. So the rules that are only checked come last. And if a
  // change breaks several, only the first is reported, which src/state.tests relies on.
  fn rules(before: State, after: State, edit tx: saved_state.Tx) {
    State { garden, names, crops, sowings, sponsors } = after
    is_mentor = tx.role >= Role.mentor.rank()

    // ## Proved: the garden and its crops

    garden_by_admins = garden == before.garden or tx.role >= Role.admin.rank()
    kept_garden = tx.keeps_rule("only an admin changes the garden's settings", garden_by_admins)
    proved require kept_garden

    crops_by_mentors = crops.all_changes(before.crops, (_, _, _) => is_mentor)
    kept_crops = tx.keeps_rule("only a mentor writes crops and tasks", crops_by_mentors)
    proved require kept_crops

    // This isn't an invariant, since an earlier release may have saved such a crop.
    have_tasks = crops.all_changes(before.crops, (_, old_crop, new_crop) => {
      not is_open_and_empty(new_crop) or is_open_and_empty(old_crop)
    })

    kept_tasks = tx.keeps_rule("no crop is left open with no task", have_tasks)
    proved require kept_tasks

    // ## Proved: whose a sowing is, and who may change what in it

    start_blank = sowings.all_changes(before.sowings, (_, old_row, new_row) => {
      (none, some(added)) = (old_row, new_row) else return true
      added.owner == tx.user_id and sowing_rules.is_blank(contents(added))
    })

    kept_blank =
      tx.keeps_rule("a new sowing is the learner's own, with nothing carried over", start_blank)
    proved require kept_blank

    on_record = sowings.all_changes(before.sowings, (_, old_row, new_row) => {
      was = old_row else return true
      now = new_row else return false
      now.owner == was.owner and sowing_rules.stays_on_record(contents(was), contents(now))
    })

    kept_record = tx.keeps_rule("a sowing stays on record", on_record)
    proved require kept_record

    own_dates = all_edits(before.sowings, sowings, (learner_id, was, now) => {
      learner_id == tx.user_id
        or (now.dates == was.dates and now.looks == was.looks and now.ending == was.ending)
    })

    kept_own_dates =
      tx.keeps_rule("only the learner records dates, says not yet or ends a sowing", own_dates)
    proved require kept_own_dates

    own_part = all_edits(before.sowings, sowings, (learner_id, was, now) => {
      if learner_id == tx.user_id { return sowing_rules.only_hands_in(was, now, tx.user_id) }
      is_mentor and sowing_rules.only_reviews(was, now, tx.user_id)
    })

    kept_own_part =
      tx.keeps_rule("the learner reports, and a mentor who isn't them reviews", own_part)
    proved require kept_own_part

    time_from_mentors = all_edits(before.sowings, sowings, (learner_id, was, now) => {
      now.extensions == was.extensions
        or (is_mentor
          and learner_id != tx.user_id
          and sowing_rules.extends_truly(was, now, tx.user_id))
    })

    kept_time =
      tx.keeps_rule("more time is from another mentor, and not once accepted", time_from_mentors)
    proved require kept_time

    // ## Proved: what a sowing keeps, whoever changes it

    stay_accepted = all_edits(
      before.sowings,
      sowings,
      (_, was, now) => sowing_rules.keeps_accepted_tasks(was, now),
    )
    kept_accepted = tx.keeps_rule("an accepted task stays as it was", stay_accepted)
    proved require kept_accepted

    stay_locked =
      all_edits(before.sowings, sowings, (_, was, now) => sowing_rules.keeps_locked_dates(was, now))
    kept_locked =
      tx.keeps_rule("a date is locked by an accepted task that depends on it", stay_locked)
    proved require kept_locked

    reports_stay =
      all_edits(before.sowings, sowings, (_, was, now) => sowing_rules.keeps_reports(was, now))
    kept_reports = tx.keeps_rule("a report keeps its task and its messages", reports_stay)
    proved require kept_reports

    corrections_stay =
      all_edits(before.sowings, sowings, (_, was, now) => sowing_rules.keeps_corrections(was, now))
    kept_corrections = tx.keeps_rule("a date that's replaced stays on record", corrections_stay)
    proved require kept_corrections

    from_course = all_edits(before.sowings, sowings, (_, was, now) => {
      crop = before.crops.get(was.crop_id) else return true  // The invariants refuse that.
      sowing_rules.follows_course(was, now, crop.tasks)
    })

    kept_course = tx.keeps_rule("a sowing keeps the tasks that the mentor wrote", from_course)
    proved require kept_course

    true_outcomes =
      all_edits(before.sowings, sowings, (_, was, now) => sowing_rules.ends_truly(was, now))
    kept_outcomes = tx.keeps_rule("a sowing's outcome fits its record", true_outcomes)
    proved require kept_outcomes

    // ## Proved: days

    // With the next rule, this keeps every saved date out of the future.
    today = before.garden.today(tx.now)
    true_days = sowings.all_changes(before.sowings, (_, old_row, new_row) => {
      now = new_row else return true
      was = old_row else return contents(now).started_on == today
      sowing_rules.is_dated_truly(contents(was), contents(now), today)
    })

    kept_days = tx.keeps_rule("nothing is dated in the future, or backdated", true_days)
    proved require kept_days

    day_stays = garden == before.garden or sowings.size() == 0 or garden.today(tx.now) >= today
    kept_day = tx.keeps_rule("the garden's day doesn't go back", day_stays)
    proved require kept_day

    // ## Only checked: names, invitations and room

    only_own_name = names.all_changes(before.names, (member_id, _, _) => member_id == tx.user_id)
    tx.guard_rule("only a mentor can set someone else's name", only_own_name or is_mentor)

    true_sponsors = sponsors.all_new_values(before.sponsors, id => id, id => id == tx.user_id)
    tx.guard_rule("an invitation's sponsor is whoever changed it", true_sponsors)

    // Only an admin can give a role or remove an admin, so nobody else waits for this walk.
    fit_sponsors = tx.role < Role.admin.rank()
      or sponsors.all()
        .to_list()
        .all(((id, sponsor_id)) => has_fit_sponsor(tx.members, id, sponsor_id))
    tx.guard_rule("an invitation to be a mentor or an admin has an admin as sponsor", fit_sponsors)

    // A mentor can still answer someone whose record is full.
    room_taken = sowings.sum_by(it => it.learner, tx.user_id)
    room_before = before.sowings.sum_by(it => it.learner, tx.user_id)
    only_ends = sowings.all_changes(before.sowings, (_, old_row, new_row) => {
      (some(was), some(now)) = (old_row, new_row) else return false
      allowance.needs_no_room(contents(was), contents(now))
    })

    tx.guard_rule(
      "nobody takes more room than they're allowed",
      only_ends or room_taken <= max(allowance.max_bytes, room_before),
      message: "Your plot's record is full, so that can't be added to it.",
    )
  }

  // A reference takes two rules, since it can be broken from either end.
  fn invariants(before: State, after: State, edit checks: saved_state.Checks) {
    State { crops, sowings, .. } = after
    crop_exists = sowings.all_new_values(
      before.sowings,
      stored => contents(stored).crop_id,
      id => crops.has(id),
    )
    checks.guard_rule("a sowing's crop exists", crop_exists)

    none_sown = crops.all_changes(
      before.crops,
      (id, _, _) => crops.has(id) or sowings.count_by(it => it.crop, id) == 0,
    )
    checks.guard_rule("a crop that has been sown isn't deleted", none_sown)
  }
}

// An unused invitation to be a mentor or an admin needs a sponsor who is still an enabled admin.
fn has_fit_sponsor(everyone: members.Members, id: Str, sponsor_id: Str) -> Bool {
  member = everyone.get(id) else return true
  if not member.invited or member.role < Role.mentor.rank() { return true }
  everyone.get(sponsor_id) is some(it) and it.role >= Role.admin.rank() and not it.disabled
}

fn is_open_and_empty(row: Crop?) -> Bool {
  row is some(crop) and crop.is_open and crop.tasks.size == 0
}

// The rules look inside everyone's sowings. The claim in main.stet keeps exports from calling this.
fn contents(stored: Private<Sowing>) -> read Sowing {
  from stored

  stored.read(private_rows.read_as(stored.owner)) else panic("its owner can read a row")
}

// Tests each sowing that was edited, given its learner's id and what it was and is.
fn all_edits(before: Sowings, after: Sowings, rule: fn(Str, Sowing, Sowing) -> Bool) -> Bool {
  after.all_changes(before, (_, old_row, new_row) => {
    (some(was), some(now)) = (old_row, new_row) else return true
    rule(was.owner, contents(was), contents(now))
  })
}
