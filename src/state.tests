// These tests break each rule in `State.rules` on purpose. The mutations never do, so nothing else
// would notice if a rule were weakened or removed.
import ../share/deadlines { Progress }
import ../share/milestones { Dates, Milestone, march }
import ../share/reporting { Outcome, Verdict }
import ./assignments { course_with }
import ./sowing {
  Correction, Ending, Extension, Message, report_by, sprouted_beans, thinned_beans, thinning,
}

// Returns the name of the rule that refuses this edit as March 12 begins, or "" if it's allowed.
fn broken_rule(before: State, user_id: Str, role: Role, make_edit: fn(edit State)) -> Text {
  var after = copy before, tx = saved_state.fake_tx(user_id, march(12).start_of_day(), role.rank())
  make_edit(edit after)
  saved_state.run_rules(before, after, edit tx)
  if tx.broken_rule is some(rule) { "{rule.text()}" } else { "" }
}

test "only a mentor can set someone else's name" {
  expect broken_rule(State {}, "ann", :learner, db => db.names.put("ann", "Ann")) == ""
  expect broken_rule(State {}, "mo", :mentor, db => db.names.put("ann", "Ann")) == ""
  expect broken_rule(State {}, "bo", :learner, db => db.names.put("ann", "Ann"))
    == "only a mentor can set someone else's name"
}

test "only a mentor writes crops and tasks" {
  beans = Crop { details: CropDetails { name: "Beans", about: "" } }
  expect broken_rule(State {}, "mo", :mentor, db => db.crops.put("beans", beans)) == ""
  expect broken_rule(State {}, "ann", :learner, db => db.crops.put("beans", beans))
    == "only a mentor writes crops and tasks"
}

test "no crop is left open with no task, but one that already was can be edited" {
  rule = "no crop is left open with no task"
  closed = Crop { details: CropDetails { name: "Beans", about: "" } }
  empty = Crop { ..closed, is_open: true }
  for was in [none, some(copy closed), some(Crop { ..empty, tasks: course_with(thinning) })] {
    var before = State {}
    if was is some(crop) { before.crops.put("beans", crop) }
    expect broken_rule(before, "mo", :mentor, db => db.crops.put("beans", empty)) == rule
    expect broken_rule(before, "mo", :mentor, db => db.crops.put("beans", closed)) == ""
  }

  var earlier = State {}
  earlier.crops.put("beans", empty)
  renamed = Crop { ..empty, details: CropDetails { name: "Peas", about: "" } }
  expect broken_rule(earlier, "mo", :mentor, db => db.crops.put("beans", renamed)) == ""
}

test "only an admin changes the garden's settings" {
  expect broken_rule(State {}, "al", :admin, db => db.garden.name = "Mill Lane") == ""
  expect broken_rule(State {}, "mo", :mentor, db => db.garden.name = "Mill Lane")
    == "only an admin changes the garden's settings"
}

// ## Invitations

test "an invitation's sponsor is whoever changed it" {
  expect broken_rule(State {}, "mo", :mentor, db => db.sponsors.put("lee", "mo")) == ""
  expect broken_rule(State {}, "mo", :mentor, db => db.sponsors.put("lee", "al"))
    == "an invitation's sponsor is whoever changed it"
}

fn add_member(edit tx: saved_state.Tx, name: Str, role: Role) -> Text {
  id = members.add_account(edit tx, "{name}@example.com", members.no_password(), database).id
  members.set_role(edit tx, id, role.rank(), members.allowed_by_app(), database)
  copy id
}

test "an invitation to be a mentor or an admin has an admin as sponsor" {
  (offered, sponsors_role, is_disabled) = (each(Role.all), each(Role.all), each(false, true))
  var tx = saved_state.fake_tx("al", march(12).start_of_day(), Role.admin.rank()), db = State {}
  pat_id = add_member(edit tx, "pat", sponsors_role)
  if is_disabled {
    members.disable(edit tx, pat_id, members.allowed_by_app(), database)
  }

  db.sponsors.put(add_member(edit tx, "quin", offered), pat_id)
  saved_state.run_rules(db, db, edit tx)
  expect (tx.broken_rule is none)
    == (offered is :learner or (sponsors_role is :admin and not is_disabled))
}

// ## Sowings

// Ann has one sowing, whose id is "first".
fn garden_with(sowing: Sowing) -> State {
  var db = State {}
  details = CropDetails { name: "Beans", about: "" }
  db.crops.put("beans", Crop { details, tasks: course_with(thinning) })
  db.sowings.put("first", Private("ann", sowing))
  db
}

fn broken_by_edit(user_id: Str, role: Role, was: Sowing, now: Sowing) -> Text {
  broken_rule(garden_with(was), user_id, role, db => db.sowings.put("first", Private("ann", now)))
}

fn ending_as(outcome: Outcome) -> Ending {
  Ending { outcome, note: "", ended_on: march(12), tasks: course_with(thinning) }
}

fn ended(sowing: Sowing, ending: Ending) -> Sowing { Sowing { ..sowing, ending } }
fn failed(sowing: Sowing) -> Sowing { ended(sowing, ending_as(:failed)) }

fn sprouted_later(sowing: Sowing) -> Sowing {
  Sowing {
    ..sowing,
    dates: Dates { sown: march(1), sprouted: march(9) },
    corrections: [Correction { milestone: :sprouted, was: march(8) }],
  }
}

fn review_by(author_id: Str, verdict: Verdict) -> Message {
  Message { ..report_by(author_id), kind: :review(verdict) }
}

// Ann's beans, with these messages about the thinning.
fn thread(progress: Progress, messages: List<Message>, task: Task = thinning) -> Sowing {
  var beans = sprouted_beans()
  beans.work["thin"] = sowing.Work { task, progress, messages }
  beans
}

fn reviewed_by(mentor_id: Str, verdict: Verdict) -> Sowing {
  progress: Progress = if verdict is :accept { :accepted } else { :sent_back }
  thread(progress, [report_by("ann"), review_by(mentor_id, verdict)])
}

test "a new sowing is the learner's own, with nothing carried over" {
  rule = "a new sowing is the learner's own, with nothing carried over"
  (first, blank) =
    (thinned_beans(:accepted), Sowing { crop_id: "beans", attempt: 2, started_on: march(12) })
  before = garden_with(failed(first))
  expect broken_rule(before, "ann", :learner, db => db.sowings.put("second", Private("ann", blank)))
    == ""
  expect broken_rule(before, "al", :admin, db => db.sowings.put("second", Private("ann", blank)))
    == rule
  for second in [
    Sowing { ..blank, work: first.work },
    Sowing { ..blank, dates: first.dates },
    looked_on(blank, march(12)),
    extended(blank, "mo"),
    Sowing { ..blank, corrections: sprouted_later(first).corrections },
  ] {
    expect broken_rule(
      before,
      "ann",
      :learner,
      db => db.sowings.put("second", Private("ann", second)),
    ) == rule
  }
}

test "a sowing stays on record" {
  (rule, beans) = ("a sowing stays on record", sprouted_beans())
  expect broken_rule(garden_with(beans), "ann", :learner, db => db.sowings.remove("first")) == rule
  expect broken_rule(
    garden_with(beans),
    "ann",
    :learner,
    db => db.sowings.put("first", Private("bo", beans)),
  ) == rule
  expect broken_by_edit("ann", :learner, beans, failed(beans)) == ""
  expect broken_by_edit("ann", :learner, failed(beans), beans) == rule
  expect broken_by_edit("ann", :learner, failed(beans), failed(sprouted_later(beans))) == rule
  expect broken_by_edit("ann", :learner, thinned_beans(:sent_back), beans) == rule
  expect broken_by_edit("ann", :learner, beans, Sowing { ..beans, started_on: march(2) }) == rule
}

test "only the learner records dates, says not yet or ends a sowing" {
  beans = sprouted_beans()
  expect broken_by_edit("ann", :learner, beans, sprouted_later(beans)) == ""
  expect broken_by_edit(
    "bo",
    each(Role.all),
    beans,
    each(sprouted_later(beans), looked_on(beans, march(12)), failed(beans)),
  ) == "only the learner records dates, says not yet or ends a sowing"
}

test "the learner reports, and a mentor who isn't them reviews" {
  rule = "the learner reports, and a mentor who isn't them reviews"
  (beans, handed_in) = (sprouted_beans(), thinned_beans(:handed_in))
  verdict = each(Verdict.all)
  reviewed = reviewed_by("mo", verdict)
  expect broken_by_edit("ann", :learner, beans, handed_in) == ""
  expect broken_by_edit("mo", :mentor, handed_in, reviewed) == ""
  expect broken_by_edit("mo", :mentor, beans, each(copy handed_in, copy reviewed)) == rule
  expect broken_by_edit("bo", :learner, handed_in, reviewed_by("bo", verdict)) == rule
  expect broken_by_edit("ann", :admin, handed_in, reviewed_by("ann", verdict)) == rule

  dates = Dates { sown: march(1) }
  expect broken_by_edit("ann", :learner, Sowing { ..beans, dates }, Sowing { ..handed_in, dates })
    == rule
  expect broken_by_edit("mo", :mentor, Sowing { ..handed_in, dates }, Sowing { ..reviewed, dates })
    == rule
}

test "a step adds one message, which says truly who did what" {
  rule = "the learner reports, and a mentor who isn't them reviews"
  (report, handed_in) = (report_by("ann"), thinned_beans(:handed_in))
  expect broken_by_edit("ann", :learner, handed_in, thread(:handed_in, [report, report])) == ""
  for forged in [report_by("mo"), review_by("mo", :accept), review_by("ann", :accept)] {
    expect broken_by_edit("ann", :learner, sprouted_beans(), thread(:handed_in, [forged])) == rule
    additions: List<List<Message>> = [[forged], [forged, report], [report, forged]]
    for added in additions {
      expect broken_by_edit("ann", :learner, handed_in, thread(:handed_in, [report] + added))
        == rule
    }
  }

  for forged in [report_by("mo"), review_by("al", :accept), review_by("mo", :send_back)] {
    expect broken_by_edit("mo", :mentor, handed_in, thread(:accepted, [report, forged])) == rule
  }

  expect broken_by_edit("ann", :learner, sprouted_beans(), thread(:handed_in, [])) == rule
  expect broken_by_edit("mo", :mentor, handed_in, thread(:accepted, [report])) == rule
}

test "a report keeps its task and its messages" {
  rule = "a report keeps its task and its messages"
  (report, reply) = (report_by("ann"), review_by("mo", :send_back))
  sent_back = thread(:sent_back, [report, reply])
  expect broken_by_edit("ann", :learner, sent_back, thread(:handed_in, [report, reply, report]))
    == ""

  reworded = Message { ..report, note: "Done, and well." }
  for messages in [[reworded, reply, report], [report, report, report], [reply, report, report]] {
    expect broken_by_edit("ann", :learner, sent_back, thread(:handed_in, messages)) == rule
  }

  handed_in = thinned_beans(:handed_in)
  expect broken_by_edit("mo", :mentor, handed_in, thread(:sent_back, [reworded, reply])) == rule
  for task in [Task { ..thinning, days_after: 30 }, Task { ..thinning, milestone: :sown }] {
    expect broken_by_edit("ann", :learner, handed_in, thread(:handed_in, [report, report], task))
      == rule
    expect broken_by_edit("mo", :mentor, handed_in, thread(:sent_back, [report, reply], task))
      == rule
  }

  // Dropping a message breaks the rule about adding one too, which comes first.
  expect broken_by_edit("ann", :learner, sent_back, thread(:handed_in, [report]))
    == "the learner reports, and a mentor who isn't them reviews"
}

test "a date that's replaced stays on record" {
  rule = "a date that's replaced stays on record"
  (beans, corrected) = (sprouted_beans(), sprouted_later(sprouted_beans()))
  wiped = Sowing { ..corrected, corrections: [] }
  expect broken_by_edit("ann", :learner, each(copy beans, copy corrected), wiped) == rule
  expect broken_by_edit("mo", :mentor, corrected, wiped) == rule
  expect broken_by_edit("ann", :learner, beans, Sowing { ..beans, dates: Dates {} }) == rule

  made_up = Correction { milestone: :sown, was: march(each(1, 2)) }
  expect broken_by_edit("mo", :mentor, beans, Sowing { ..beans, corrections: [made_up] }) == rule
}

test "an accepted task stays as it was" {
  reopened = thread(:handed_in, [report_by("ann"), report_by("ann")])
  expect broken_by_edit("ann", :learner, thinned_beans(:accepted), reopened)
    == "an accepted task stays as it was"
}

test "a date is locked by an accepted task that depends on it" {
  (handed_in, accepted) = (thinned_beans(:handed_in), thinned_beans(:accepted))
  expect broken_by_edit("ann", :learner, handed_in, sprouted_later(handed_in)) == ""
  cleared = Sowing { ..accepted, dates: Dates { sown: march(1) } }
  expect broken_by_edit("ann", :learner, accepted, each(sprouted_later(accepted), cleared))
    == "a date is locked by an accepted task that depends on it"
}

test "a sowing keeps the tasks that the mentor wrote" {
  (rule, beans) = ("a sowing keeps the tasks that the mentor wrote", sprouted_beans())
  task = each(Task { ..thinning, days_after: 30 }, Task { ..thinning, milestone: :sown })
  expect broken_by_edit("ann", :learner, beans, thread(:handed_in, [report_by("ann")], task))
    == rule

  var made_up = sprouted_beans()
  made_up.report("weed", thinning, report_by("ann"))
  expect broken_by_edit("ann", :learner, beans, made_up) == rule

  for tasks in [course_with(task), Map()] {
    ending = Ending { ..ending_as(:stopped), tasks }
    expect broken_by_edit("ann", :learner, beans, ended(beans, ending)) == rule
  }
}

test "a sowing's outcome fits its record" {
  (rule, finish) = ("a sowing's outcome fits its record", ending_as(:finished))
  (accepted, unsown) = (thinned_beans(:accepted), Sowing { ..sprouted_beans(), dates: Dates {} })
  expect broken_by_edit("ann", :learner, accepted, ended(accepted, finish)) == ""
  for unfinished in [sprouted_beans(), thinned_beans(:handed_in), thinned_beans(:sent_back)] {
    expect broken_by_edit("ann", :learner, unfinished, ended(unfinished, finish)) == rule
  }

  expect broken_by_edit("ann", :learner, unsown, ended(unsown, ending_as(:stopped))) == ""
  expect broken_by_edit("ann", :learner, unsown, failed(unsown)) == rule
}

fn flowered_on(day: Date) -> Sowing {
  Sowing { ..sprouted_beans(), dates: Dates { sown: march(1), sprouted: march(8), flowered: day } }
}

test "nothing is dated in the future, or backdated" {
  (rule, beans) = ("nothing is dated in the future, or backdated", sprouted_beans())
  expect broken_by_edit("ann", :learner, beans, flowered_on(march(12))) == ""
  expect broken_by_edit("ann", :learner, beans, flowered_on(march(13))) == rule

  day = march(each(11, 13))
  report = Message { ..report_by("ann"), sent_on: day }
  expect broken_by_edit("ann", :learner, beans, thread(:handed_in, [report])) == rule
  ending = Ending { ..ending_as(:stopped), ended_on: day }
  expect broken_by_edit("ann", :learner, beans, ended(beans, ending)) == rule
  bos = Private("bo", Sowing { crop_id: "beans", attempt: 1, started_on: day })
  expect broken_rule(garden_with(beans), "bo", :learner, db => db.sowings.put("second", bos))
    == rule
}

fn looked_on(take sowing: Sowing, day: Date) -> Sowing {
  sowing.looks[Milestone.flowered] = day
  sowing
}

test "a look is dated today" {
  earlier = looked_on(sprouted_beans(), march(10))
  was = each(sprouted_beans(), copy earlier)
  expect broken_by_edit("ann", :learner, was, looked_on(was, march(12))) == ""
  expect broken_by_edit("ann", :learner, was, looked_on(was, march(each(11, 13))))
    == "nothing is dated in the future, or backdated"
  expect broken_by_edit("ann", :learner, earlier, sprouted_later(earlier)) == ""
}

fn extended(take sowing: Sowing, mentor_id: Str, until: Date = march(25)) -> Sowing {
  sowing.extensions["thin"] = Extension { until, given_by: mentor_id }
  sowing
}

test "more time is from another mentor, and not once accepted" {
  (rule, beans) = ("more time is from another mentor, and not once accepted", sprouted_beans())
  given = extended(beans, "jo")
  for (user_id, role, broken) in [
    ("mo", Role.mentor, ""),
    ("ann", Role.learner, rule),
    ("ann", Role.admin, rule),
    ("bo", :learner, "the learner reports, and a mentor who isn't them reviews"),
  ] {
    expect broken_by_edit(user_id, role, beans, extended(beans, user_id)) == broken
    expect broken_by_edit(user_id, role, given, extended(beans, user_id, march(26))) == broken
    expect broken_by_edit(user_id, role, given, beans) == broken
  }

  expect broken_by_edit("mo", :mentor, beans, given) == rule
  expect broken_by_edit("mo", :mentor, given, extended(beans, "jo", march(26))) == rule
  accepted = thinned_beans(:accepted)
  expect broken_by_edit("mo", :mentor, accepted, extended(accepted, "mo")) == rule
  expect broken_by_edit("mo", :mentor, extended(accepted, "mo"), accepted) == rule
  expect broken_by_edit("mo", :mentor, failed(beans), failed(extended(beans, "mo")))
    == "a sowing stays on record"
}

test "the garden's day doesn't go back" {
  (sown, behind) = (garden_with(sprouted_beans()), Garden { zone: "America/Chicago" })
  expect broken_rule(sown, "al", :admin, db => db.garden = behind)
    == "the garden's day doesn't go back"
  expect broken_rule(sown, "al", :admin, db => db.garden = Garden {
    ..behind,
    day_reached: march(12),
  }) == ""

  expect broken_rule(sown, "al", :admin, db => db.garden.zone = "Asia/Tokyo") == ""
  expect broken_rule(State {}, "al", :admin, db => db.garden = behind) == ""
}

test "a sowing's crop exists" {
  before = garden_with(sprouted_beans())
  expect broken_rule(before, "mo", :mentor, db => db.crops.remove("beans"))
    == "a crop that has been sown isn't deleted"
  peas = Sowing { crop_id: "peas", attempt: 1, started_on: march(12) }
  expect broken_rule(before, "ann", :learner, db => db.sowings.put("second", Private("ann", peas)))
    == "a sowing's crop exists"
}

// Ann's earlier sowings each have 20 tasks, with as many characters as a task and a report may
// have.
fn garden_after(earlier_sowings: Int) -> State {
  text = reporting.Note.of("x".repeat(2_000)) else panic("that's short enough")
  (task, report) =
    (Task { ..thinning, instructions: text }, Message { ..report_by("ann"), note: text })
  var past = sprouted_beans(), ending = ending_as(:stopped)
  for number in 0..20 {
    past.report("{number}", task, report)
    ending.tasks["{number}"] = task
  }

  var db = garden_with(thinned_beans(:handed_in))
  for number in 0..earlier_sowings {
    db.sowings.put("{number}", Private("ann", ended(past, ending)))
  }

  db
}

test "a keen learner has room for years of crops, and a full record stops only their additions" {
  (keen, full) = (garden_after(70), garden_after(80))
  added_to = Private("ann", thread(:handed_in, [report_by("ann"), report_by("ann")]))
  expect broken_rule(keen, "ann", :learner, db => db.sowings.put("first", added_to)) == ""
  expect broken_rule(full, "ann", :learner, db => db.sowings.put("first", added_to))
    == "Your plot's record is full, so that can't be added to it."

  reviewed = Private("ann", reviewed_by("mo", :accept))
  expect broken_rule(full, "mo", :mentor, db => db.sowings.put("first", reviewed)) == ""
  expect broken_rule(full, "ann", :learner, db => db.names.put("ann", "Ann")) == ""

  given = Private("ann", extended(thinned_beans(:handed_in), "mo"))
  expect broken_rule(full, "mo", :mentor, db => db.sowings.put("first", given)) == ""

  looked = Private("ann", looked_on(thinned_beans(:handed_in), march(12)))
  expect broken_rule(full, "ann", :learner, db => db.sowings.put("first", looked)) == ""
}

test "a full record takes a stop, but not a failure, and nothing else along with a stop" {
  (full, refusal) = (garden_after(80), "Your plot's record is full, so that can't be added to it.")
  (beans, stop) = (thinned_beans(:handed_in), ending_as(:stopped))
  stopped = Private("ann", ended(beans, stop))
  expect broken_rule(full, "ann", :learner, db => db.sowings.put("first", stopped)) == ""

  added_to = thread(:handed_in, [report_by("ann"), report_by("ann")])
  for now in [failed(beans), ended(added_to, stop), ended(sprouted_later(beans), stop)] {
    expect broken_rule(full, "ann", :learner, db => db.sowings.put("first", Private("ann", now)))
      == refusal
  }

  blank = Private("ann", Sowing { crop_id: "beans", attempt: 2, started_on: march(12) })
  expect broken_rule(full, "ann", :learner, db => {
    db.sowings.put("first", stopped)
    db.sowings.put("second", blank)
  }) == refusal
}
