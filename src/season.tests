// Plays a season of generated steps on the real server, and on the model in season_model.tests.
// After each, they have to agree on what's allowed, what's on record, what's due or expected, and
// who is behind or stalled.
import calls { Edit, Seen }
import time { Date }
import server/scenarios { TestClient, day, move_clock }
import ../share/course { CropDetails, DayRange, Task }
import ../share/milestones { Milestone, march }
import ./account { joined, signed_in }
import ./calendar { Entry }
import ./crops { CropTask }
import ./endings
import ./extensions
import ./main { play }
import ./outlook { Stall }
import ./people
import ./plot
import ./reports
import ./reviews
import ./roster
import ./scenes { record, set_usual_times, set_zone, task_named }
import ./season_model { Attempt, Homework, Learner, Model, Move, Range, Step, Timing }
import ./sowings { ShownSowing }
import ./tasks

with scenarios

fn date_of(number: Int) -> Date { march(1).plus_days(number) else panic("it's near 2027") }
fn number_of(date: Date) -> Int { time.days_between(march(1), date) }

// A task's title is its number in the model.
fn task_for(number: Int, timing: Timing) -> Task {
  Task { title: "{number}", milestone: timing.milestone, days_after: timing.days, instructions: "" }
}

fn range_for(range: Range) -> DayRange {
  DayRange { first: range.fewest, last: range.fewest + range.extra }
}

// ## Taking a step on the server

type Garden {
  mentor: TestClient,
  learners: List<TestClient>,
  crop_id: Text,
  written: List<CropTask> = [],  // by number, as each was last written, even if it's been removed
  latest_ids: List<Text> = [],   // by learner
}

// Returns whether the server allowed the step.
fn Garden.apply(edit self, step: Step, model: Model) -> Bool {
  {
    match step {
      :plot(who, move) => return @move(who, move, model.today)
      :add_task(timing) => @add_task(timing)
      :edit_task(number, timing) => {
        edit it = @written.get(number) else return false
        change = Edit.of(it.task, task_for(number, timing))
        it.task = @mentor.send(Server.tasks.update(@crop_id, it.id, change))
      }
      :remove_task(number) => {
        seen = Seen.of(@written.get(number) else return false)
        @mentor.send(Server.tasks.remove(@crop_id, seen))
      }
      :set_ranges(to_sprout, to_flower) => {
        set_usual_times(@mentor, @crop_id, to_sprout.map(range_for), to_flower.map(range_for))
      }
      :set_disabled(who, is_disabled) => @set_disabled(who, is_disabled)
      // Steps are taken just after 09:00 UTC, when it's still the day before in Pago Pago.
      :move_zone(is_day_behind) => {
        set_zone(@mentor, if is_day_behind { "Pacific/Pago_Pago" } else { "Europe/London" })
      }
      :pass(pause) => @come_back_after(pause, model)
    }
  } catch refusal {
    expect refusal.kind == kind_of_refusal(step, model)
    return false
  }

  true
}

fn kind_of_refusal(step: Step, model: Model) -> calls.CallErrorKind {
  match step {
    :plot(who, move) if model.is_shut_out(who, move) => :signed_out
    :edit_task(number, _) | :remove_task(number) if not model.course.has(number) => :not_found
    else => :invalid
  }
}

fn Garden.move(edit self, who: Learner, move: Move, today: Int) -> Bool {
  learner = @learners[Int(who)]
  edit id = @latest_ids[Int(who)]
  match move {
    :set_date(milestone, offset) => record(learner, id, milestone, date_of(today + offset))
    :clear(milestone) => record(learner, id, milestone, none)
    :not_yet(milestone) => learner.send(Server.sowings.not_yet(id, milestone))
    :report(number) => {
      task_id = @written.get(number)?.id else "never written"
      learner.send(Server.reports.send(id, task_id, "Done.", none))
    }
    :review(number, is_accepted) => {
      shown = @mentor.send(Server.sowings.one(id)).threads.map(it => it.submission)
      seen =
        Seen.of(shown.first_where(it => @written.get(number)?.id == it.task_id) else return false)
      @mentor.send(
        Server.reviews.decide(seen, if is_accepted { :accept } else { :send_back }, "Noted.")
      )
    }
    :give_time(number, ahead) => @set_time(id, number, date_of(today + ahead.days()))
    :take_time_back(number) => @set_time(id, number, none)
    :end(:failed) => id = learner.send(Server.endings.start_again(id, ""))
    :end(:stopped) => learner.send(Server.endings.stop(id, ""))
    :end(:finished) => learner.send(Server.endings.finish(id, ""))
    :start => id = learner.send(Server.sowings.start(@crop_id))
  }

  true
}

fn Garden.set_time(self, id: Str, number: Int, until: Date?) {
  task_id = @written.get(number)?.id else "never written"
  seen = @mentor.send(Server.sowings.one(id)).extensions.first_where(it => it.task_id == task_id)
  _ = @mentor.send(Server.extensions.set(id, task_id, Edit.of(seen?.until, until)))
}

fn Garden.add_task(edit self, timing: Timing) {
  task = task_for(@written.size, timing)
  @mentor.send(Server.tasks.add(@crop_id, task))
  @written.push(task_named(@mentor, @crop_id, task.title))
}

fn Garden.set_disabled(edit self, who: Learner, is_disabled: Bool) {
  @mentor.send(Server.people.set_disabled(people.id_of(@mentor, who.name), is_disabled))
  if not is_disabled { @learners[Int(who)] = signed_in(who.name) }
}

// A season is longer than a session, so everyone signs in again.
fn Garden.come_back_after(edit self, pause: Int, model: Model) {
  move_clock(pause * day)
  @mentor = signed_in("admin")
  for who in Learner.all {
    if not model.disabled[Int(who)] { @learners[Int(who)] = signed_in(who.name) }
  }
}

// ## Comparing what it shows

fn Garden.compare_with(self, model: Model) {
  for who in Learner.all {
    (learner, attempts) = (@learners[Int(who)], model.attempts[Int(who)])
    if model.disabled[Int(who)] {
      shown = @mentor.send(Server.sowings.one(@latest_ids[Int(who)]))
      @compare_sowing(shown, attempts[attempts.size - 1], model)
      continue
    }

    ids = learner.send(Server.plot.mine()).sowings.map(it => it.id)
    expect ids.size == attempts.size
    for at, id in ids {
      shown = learner.send(Server.sowings.one(id))
      expect shown.summary.attempt == at + 1 and number_of(shown.today) == model.today
      @compare_sowing(shown, attempts[at], model)
    }

    expect lines_of(learner.send(Server.calendar.mine()).entries) == own_lines(attempts, model)
  }

  @compare_mentors_screens(model)
}

fn Garden.compare_sowing(self, shown: ShownSowing, attempt: Attempt, model: Model) {
  expect shown.summary.ending?.outcome == attempt.outcome
  homework = shown.summary.assignments.map(it => Homework {
    number: it.task.title.to_int() else panic("a title is a number"),
    due: it.due.map(number_of),
    status: it.status,
  })

  expect homework.sorted_by(it => it.number) == model.homework(attempt)
  for it in model.homework(attempt) {
    extension = shown.extensions.first_where(given => given.task_id == @written[it.number].id)
    expect extension.map(given => number_of(given.until)) == attempt.given_until.get(it.number)
  }

  outlook = shown.summary.outlook
  expect outlook.stall.map(numbers_of) == model.stall(attempt)
  expect outlook.question == model.question(attempt)
  for at, it in shown.milestones {
    expect outlook.forecasts.for_milestone(it.milestone)
        .map(span => (number_of(span.first), number_of(span.last)))
      == model.forecast(attempt, it.milestone)
    expect it.date.map(number_of) == attempt.days[at]
    expect it.is_locked == attempt.is_locked(it.milestone)
    earlier =
      attempt.earlier_days.filter(was => was.0 == it.milestone and attempt.days[at] != was.1)
    expect it.earlier_dates.map(number_of) == earlier.map(was => was.1)
  }

  expect shown.threads.map(it => (it.submission.task_id, it.messages.map(said => said.author)))
    == attempt.reports.map((number, report) => (@written[number].id, report.authors))
}

fn numbers_of(stall: Stall) -> (Milestone, Int, Int?) {
  (stall.milestone, number_of(stall.expected_by), stall.looked_on.map(number_of))
}

fn Garden.compare_mentors_screens(self, model: Model) {
  var growing = List<(Text, Int, Int)>(), owed = List<Text>(), waiting = List<(Learner, Int)>()
  var marks = List<List<(Milestone, Int, Int?)>>(), stalls = List<(Milestone, Int, Int?)?>()
  current = Learner.all.filter(who => not model.disabled[Int(who)])
  for who in current {
    for attempt in model.attempts[Int(who)].filter(it => it.outcome is none) {
      homework = model.homework(attempt)
      accepted = homework.count(it => it.status is :accepted)
      growing.push((who.name, model.days_behind(attempt), accepted))
      marks.push(model.marks(attempt))
      stalls.push(model.stall(attempt))
      for it in homework {
        if it.status is :to_do | :late { owed.push("{who.name}: {line_for(it)}") }
        if it.status is :in_review { waiting.push((who, it.number)) }
      }
    }
  }

  overview = @mentor.send(Server.roster.overview())
  expect overview.growing.map(it => (it.learner, it.days_behind, it.accepted)) == growing
  expect overview.growing.map(row => {
    row.moved_dates.map(it => (it.milestone, number_of(it.earliest), it.current.map(number_of)))
  }) == marks

  expect overview.growing.map(row => row.stall.map(numbers_of)) == stalls
  expect overview.learners_stalled == stalls.count(it => it is not none)
  expect overview.growing.all(it => it.days_at_stage >= 0)
  expect overview.learners_growing == growing.size
  expect overview.learners_behind == growing.count(it => it.1 > 0)
  expect overview.ended.map(it => it.outcome)
    == current.flat_map(who => model.attempts[Int(who)].filter_map(it => it.outcome))

  expect lines_of(@mentor.send(Server.calendar.mine()).entries) == owed.sorted()
  queue = @mentor.send(Server.reviews.queue()).reports
  expect queue.map(it => Text("{it.learner}: {it.assignment.task.title}"))
    == model.handed_in
      .filter(it => waiting.has(it))
      .map(((who, number)) => Text("{who.name}: {number}"))
  expect @mentor.send(Server.reviews.waiting_count()) == waiting.size
}

// A calendar is compared as sorted lines of text.
fn lines_of(entries: [Entry]) -> List<Text> {
  lines = entries.map(entry => {
    whose = entry.learner.map(name => Text("{name}: ")) else ""
    status: Text = match entry.event {
      :milestone(_) => "recorded"
      :deadline(_, it) => it.name
      :expected(_, last) => "expected until {number_of(last)}"
      :likely_due(_, last) => "likely until {number_of(last)}"
    }

    Text("{whose}{entry.title} on day {number_of(entry.date)}, {status}")
  })

  lines.sorted()
}

fn line_for(it: Homework) -> Text {
  "{it.number} on day {it.due else panic("it has a deadline")}, {it.status.name}"
}

fn own_lines(attempts: [Attempt], model: Model) -> List<Text> {
  var lines = List<Text>()
  for attempt in attempts {
    for milestone in Milestone.all {
      if model.forecast(attempt, milestone) is some((first, last)) {
        lines.push("Beans {milestone.noun} on day {first}, expected until {last}")
      }

      number = attempt.days[Int(milestone)] else continue
      lines.push("Beans {milestone.name} on day {number}, recorded")
    }

    for it in model.homework(attempt) {
      if it.due is not none and it.status is not :left_undone { lines.push(line_for(it)) }
      if model.likely_due(attempt, it) is some((first, last)) {
        lines.push("{it.number} on day {first}, likely until {last}")
      }
    }
  }

  lines.sorted()
}

// ## Seasons

// Two of them depend on the day of sowing.
const first_tasks: List<Timing> = [
  Timing { milestone: :sown, days: 2 },
  Timing { milestone: :sprouted, days: 10 },
  Timing { milestone: :flowered, days: 14 },
  Timing { milestone: :sown, days: 9 },
]

// Ann and Bo each begin with a blank sowing. Returns the steps that were refused.
fn play_season(steps: [Step]) -> List<Step> {
  mentor = signed_in("admin")
  crop_id = mentor.send(Server.crops.add(CropDetails { name: "Beans", about: "" }))
  var garden = Garden { mentor, learners: Learner.all.map(who => joined(who.name)), crop_id }
  var model = Model {}, refused = List<Step>()
  for timing in first_tasks {
    garden.add_task(timing)
    expect model.apply(:add_task(timing))
  }

  mentor.send(Server.crops.set_open(crop_id, true))
  garden.latest_ids = garden.learners.map(it => it.send(Server.sowings.start(crop_id)))
  for step in steps {
    is_allowed = garden.apply(step, model)
    expect is_allowed == model.apply(step)
    if not is_allowed { refused.push(step) }
    garden.compare_with(model)
  }

  refused
}

// Random steps seldom get far by themselves, so each run may begin partway through this season.
const opening: List<Step> = [
  :plot(:ann, :set_date(:sown, -12)),
  :plot(:bo, :set_date(:sown, -5)),
  :plot(:ann, :report(0)),
  :plot(:ann, :set_date(:sprouted, -8)),
  :plot(:ann, :report(1)),
  :plot(:ann, :set_date(:flowered, -2)),
  :plot(:ann, :review(1, true)),
  :plot(:bo, :report(3)),
  :edit_task(0, Timing { milestone: :sprouted, days: 1 }),
  :plot(:bo, :review(3, false)),
  :remove_task(3),
  :plot(:ann, :report(2)),
  :plot(:ann, :review(0, true)),
  :plot(:ann, :review(2, true)),
  :plot(:bo, :end(:failed)),
  :plot(:ann, :end(:finished)),
]

type HeadStart = Int where 0 <= it <= 16

test "the server agrees with a plain model of the brief" (
  to_sprout: Range?,
  to_flower: Range?,
  head_start: HeadStart,
  steps: List<Step>,
) {
  set_time_limit(5m)
  play(() => {
    _ = play_season([Step.set_ranges(to_sprout, to_flower)] + opening[..head_start] + steps)
  })
}

test "the server agrees with the model once both learners have been given more time" (
  steps: List<Step>,
) {
  set_time_limit(5m)
  gifts: List<Step> = [
    :plot(:ann, :give_time(0, :near(1))),
    :plot(:ann, :give_time(1, :near(4))),
    :plot(:bo, :give_time(0, :near(0))),
    :plot(:bo, :give_time(3, :near(6))),
  ]

  play(() => { _ = play_season(opening[..4] + gifts + steps) })
}

test "the server agrees with the model once both learners have reports waiting" (
  steps: List<Step>,
) {
  set_time_limit(5m)
  line: List<Step> = [
    :plot(:bo, :report(3)),
    :plot(:ann, :report(1)),
    :plot(:bo, :report(0)),
    :plot(:ann, :review(0, false)),
  ]

  play(() => { _ = play_season(opening[..4] + line + steps) })
}

test "a season goes on through a new course, a stop and a new zone, with no fair step refused" {
  rest: List<Step> = [
    :add_task(Timing { milestone: :sown, days: 0 }),
    :edit_task(2, Timing { milestone: :sown, days: 3 }),
    :plot(:bo, :set_date(:sown, 0)),
    :move_zone(true),
    :pass(2),
    :plot(:bo, :set_date(:sown, -4)),
    :plot(:bo, :end(:stopped)),
    :remove_task(4),
    :plot(:ann, :start),
    :plot(:bo, :start),
  ]

  play(() => { expect play_season(opening + rest).is_empty() })
}

test "a moved date is marked while a task follows it, even one that only a report keeps" {
  rest: List<Step> = [
    :plot(:ann, :set_date(:flowered, -1)),
    :plot(:ann, :set_date(:sown, -10)),
    :remove_task(2),
    :remove_task(0),
    :remove_task(3),
    :edit_task(1, Timing { milestone: :flowered, days: 0 }),
    :plot(:ann, :clear(:flowered)),
    :plot(:ann, :end(:failed)),
  ]

  play(() => { expect play_season(opening[..6] + rest).is_empty() })
}

test "a season of waiting has forecasts, questions and stalls, and no fair look is refused" {
  ranges = Step.set_ranges(Range { fewest: 2, extra: 3 }, Range { fewest: 4, extra: 1 })
  waiting: List<Step> = [
    :plot(:bo, :not_yet(:sown)),
    :plot(:ann, :set_date(:sown, -1)),
    :pass(1),
    :plot(:ann, :not_yet(:sprouted)),
    :pass(2),
    :pass(1),
    :pass(1),
    :remove_task(0),
    :remove_task(3),
    :plot(:ann, :set_date(:sown, -3)),
    :plot(:ann, :set_date(:sprouted, 0)),
    :pass(6),
    :plot(:ann, :not_yet(:flowered)),
    :remove_task(2),
    :plot(:ann, :clear(:sprouted)),
    :plot(:ann, :end(:failed)),
    :pass(3),
    :pass(1),
  ]

  play(() => { expect play_season([ranges] + waiting).is_empty() })
}

test "more time lasts through reports, edits and moved dates, and no fair gift of it is refused" {
  steps: List<Step> = [
    :plot(:ann, :set_date(:sown, -12)),
    :plot(:ann, :give_time(0, :near(0))),
    :plot(:ann, :give_time(3, :far(60))),
    :plot(:ann, :report(0)),
    :plot(:ann, :give_time(0, :near(2))),
    :plot(:ann, :review(0, false)),
    :pass(2),
    :pass(1),
    :edit_task(3, Timing { milestone: :sprouted, days: 1 }),
    :plot(:ann, :set_date(:sprouted, -3)),
    :plot(:ann, :give_time(3, :near(0))),
    :plot(:ann, :set_date(:sprouted, 0)),
    :plot(:ann, :clear(:sprouted)),
    :set_disabled(:ann, true),
    :plot(:ann, :take_time_back(3)),
    :plot(:ann, :give_time(0, :near(5))),
    :set_disabled(:ann, false),
    :plot(:ann, :end(:failed)),
    :plot(:ann, :set_date(:sown, -12)),
  ]

  play(() => { expect play_season(steps).is_empty() })
}

test "someone who is disabled leaves all of the mentors' screens, and comes back as they were" {
  rest: List<Step> = [
    :set_disabled(:ann, true),
    :plot(:ann, :report(2)),
    :plot(:ann, :review(0, true)),
    :pass(2),
    :set_disabled(:ann, false),
  ]

  play(() => { expect play_season(opening[..6] + rest) == [rest[1]] })
}

test "a season's course can be cut down to one task, and no further" {
  steps: List<Step> = [:remove_task(0), :remove_task(1), :remove_task(2), :remove_task(3)]
  play(() => { expect play_season(steps) == [steps[3]] })
}

test "a waiting report is full at 50 messages" {
  set_time_limit(2m)
  reporting = Step.plot(:ann, :report(0))
  play(() => {
    expect play_season(opening[..1] + List.filled(51, reporting)) == [reporting]
  })
}
