// A slow, plain model of a season with one crop, written from the brief and NOTES.md. It shares
// only the names of cases with the server. Days are counted from March 1.
import ../share/deadlines { Status }
import ../share/milestones { Milestone }
import ../share/reporting { Outcome }

pub type Learner = ann | bo
pub type Offset = Int where -12 <= it <= 1  // from today, so a few are in the future
pub type Pause = Int where 1 <= it <= 6
pub type Days = Int where 0 <= it <= 14

// Tasks are numbered as they're written. A step picks from the first few, so that steps overlap.
pub type Pick = Int where 0 <= it <= 4

// Most days that a mentor picks are near today, and the rest are around the limit of 60.
pub type Near = Int where -1 <= it <= 14
pub type Far = Int where 59 <= it <= 61
pub type Ahead = near(Near) | far(Far)

pub fn Ahead.days(self) -> Int {
  match self {
    :near(days) => days
    :far(days) => days
  }
}

pub type Wait = Int where 1 <= it <= 6
pub data Range { fewest: Wait, extra: Pick }

pub data Timing { milestone: Milestone, days: Days }

// What can happen to a learner's latest sowing.
pub type Move =
  | set_date(Milestone, Offset)
  | clear(Milestone)
  | not_yet(Milestone)
  | report(Pick)
  | review(Pick, is_accepted: Bool)
  | give_time(Pick, Ahead)
  | take_time_back(Pick)
  | end(Outcome)  // One that has failed is started again.
  | start

pub type Step =
  | plot(Learner, Move)
  | add_task(Timing)
  | edit_task(Pick, Timing)
  | remove_task(Pick)
  | set_ranges(to_sprout: Range?, to_flower: Range?)
  | set_disabled(Learner, Bool)
  | move_zone(is_day_behind: Bool)
  | pass(Pause)

pub type Stage = waiting | sent_back | approved
pub data Report { timing: Timing, stage: Stage, authors: List<Text> }

pub data Attempt {
  started: Int = 0,
  days: List<Int?> = [none, none, none],  // by milestone
  looks: List<Int?> = [none, none, none],
  earlier_days: List<(Milestone, Int)> = [],
  reports: Map<Int, Report> = Map(),
  given_until: Map<Int, Int> = Map(),  // by task
  outcome: Outcome? = none,
  course_at_end: Map<Int, Timing> = Map(),
}

pub data Model {
  utc_day: Int = 0,
  is_day_behind: Bool = false,
  today: Int = 0,
  disabled: List<Bool> = [false, false],  // by learner
  tasks_written: Int = 0,
  course: Map<Int, Timing> = Map(),
  ranges: List<Range?> = [none, none, none],  // by the milestone that each leads to
  attempts: List<List<Attempt>> = [[Attempt {}], [Attempt {}]],  // by learner, oldest first
  handed_in: List<(Learner, Int)> = [],  // each task, in the order that it last began to wait
}

// Returns whether the step is allowed.
pub fn Model.apply(edit self, step: Step) -> Bool {
  match step {
    :plot(who, move) => return not @is_shut_out(who, move) and @move(who, move)
    :add_task(timing) => {
      if @course.size >= 60 { return false }
      @course[@tasks_written] = timing
      @tasks_written += 1
    }
    :edit_task(number, timing) => {
      if not @course.has(number) { return false }
      @course[number] = timing
    }
    // The crop is open all season, so it keeps its last task.
    :remove_task(number) => return @course.size > 1 and @course.swap_remove(number) is not none
    :set_ranges(to_sprout, to_flower) => @ranges = [none, to_sprout, to_flower]
    :set_disabled(who, is_disabled) => @disabled[Int(who)] = is_disabled
    :move_zone(is_day_behind) => @is_day_behind = is_day_behind
    :pass(pause) => @utc_day += pause
  }

  @today = max(@today, @utc_day - if @is_day_behind { 1 } else { 0 })
  true
}

// Someone who is disabled can do nothing, but can still be reviewed or given more time.
pub fn Model.is_shut_out(self, who: Learner, move: Move) -> Bool {
  @disabled[Int(who)] and move is not :review(_, _) | :give_time(_, _) | :take_time_back(_)
}

fn Model.move(edit self, who: Learner, move: Move) -> Bool {
  latest = @attempts[Int(who)].size - 1
  var attempt = copy @attempts[Int(who)][latest]
  is_allowed = match move {
    :start => {
      if attempt.outcome is not none { @attempts[Int(who)].push(Attempt { started: @today }) }
      true
    }
    _ if attempt.outcome is not none => false
    :set_date(milestone, offset) => offset <= 0 and attempt.set(milestone, @today + offset)
    :clear(milestone) => attempt.set(milestone, none)
    :not_yet(milestone) => {
      attempt.looks[Int(milestone)] = @today
      @awaited(attempt) == milestone
    }
    :report(number) => attempt.report(number, @course, who.name)
    :review(number, is_accepted) => attempt.review(number, is_accepted)
    :give_time(number, ahead) =>
      0 <= ahead.days() <= 60 and attempt.give_time(number, @course, @today + ahead.days())
    :take_time_back(number) => {
      attempt.given_until.retain((other, _) => other != number)
      attempt.unaccepted(number, @course) is not none
    }
    :end(outcome) => attempt.end(outcome, @course)
  }

  if not is_allowed { return false }
  if move is :report(number)
      and @attempts[Int(who)][latest].reports.get(number)?.stage != Stage.waiting {
    @handed_in.retain(it => it != (who, number))
    @handed_in.push((who, number))
  }

  @attempts[Int(who)][latest] = attempt
  if move is :end(:failed) { @attempts[Int(who)].push(Attempt { started: @today }) }
  true
}

fn Attempt.set(edit self, milestone: Milestone, to: Int?) -> Bool {
  if @days[Int(milestone)] is some(day) and to != day and not @earlier_days.has((milestone, day)) {
    @earlier_days.push((milestone, day))
  }

  @days[Int(milestone)] = to
  for later in 1..3 {
    day = @days[later] else continue
    if (@days[later - 1] else return false) > day { return false }
  }

  not @is_locked(milestone)
}

pub fn Attempt.is_locked(self, milestone: Milestone) -> Bool {
  @reports.any((_, it) => it.stage is :approved and it.timing.milestone == milestone)
}

fn Attempt.report(edit self, number: Int, course: Map<Int, Timing>, author: Str) -> Bool {
  timing = @timing(number, course) else return false
  if @days[Int(timing.milestone)] is none { return false }
  edit report = @reports.get_or_insert(number, Report { timing, stage: :waiting, authors: [] })
  if report.stage is :approved { return false }
  if report.stage is :waiting and report.authors.size >= 50 { return false }
  report.stage = :waiting
  report.authors.push(author)
  true
}

fn Attempt.review(edit self, number: Int, is_accepted: Bool) -> Bool {
  edit report = @reports.get(number) else return false
  if report.stage is not :waiting or @days[Int(report.timing.milestone)] is none { return false }
  report.stage = if is_accepted { :approved } else { :sent_back }
  report.authors.push("Admin")
  true
}

fn Attempt.unaccepted(self, number: Int, course: Map<Int, Timing>) -> Timing? {
  if @reports.get(number)?.stage == Stage.approved { none } else { @timing(number, course) }
}

fn Attempt.give_time(edit self, number: Int, course: Map<Int, Timing>, until: Int) -> Bool {
  timing = @unaccepted(number, course) else return false
  start = @days[Int(timing.milestone)] else return false
  @given_until[number] = until
  until > start + timing.days
}

fn Attempt.end(edit self, outcome: Outcome, course: Map<Int, Timing>) -> Bool {
  numbers = course.keys() + @reports.keys()
  is_done =
    numbers.size > 0 and numbers.all(number => @reports.get(number)?.stage == Stage.approved)
  if outcome is :finished and not is_done { return false }
  if outcome is :failed and @days[0] is none { return false }
  @outcome = outcome
  @course_at_end = course
  true
}

fn Attempt.timing(self, number: Int, course: Map<Int, Timing>) -> Timing? {
  if @reports.get(number) is some(report) { return report.timing }
  if @outcome is none { course.get(number) } else { @course_at_end.get(number) }
}

pub data Homework { number: Int, due: Int?, status: Status }

// An attempt's tasks, in the order that they were written.
pub fn Model.homework(self, attempt: Attempt) -> List<Homework> {
  var found = List<Homework>()
  for number in 0..@tasks_written {
    timing = attempt.timing(number, @course) else continue
    usual = attempt.days[Int(timing.milestone)].map(day => day + timing.days)
    due = usual.map(day => max(day, attempt.given_until.get(number) else day))
    stage = attempt.reports.get(number)?.stage
    var status = Status.waiting
    if due is some(day) {
      status = if day < @today { :late } else { :to_do }
    }

    if due is not none and stage == Stage.waiting { status = :in_review }
    if attempt.outcome is not none { status = :left_undone }
    if stage == Stage.approved { status = :accepted }
    found.push(Homework { number, due, status })
  }

  found
}

pub fn Model.days_behind(self, attempt: Attempt) -> Int {
  late = @homework(attempt).filter(it => it.status is :late)
  late.filter_map(it => @today - (try it.due)).max() else 0
}

// Each milestone that the Learners screen marks, with its earliest day and its day now.
pub fn Model.marks(self, attempt: Attempt) -> List<(Milestone, Int, Int?)> {
  var found = List<(Milestone, Int, Int?)>()
  for milestone in Milestone.all {
    is_followed =
      @homework(attempt).any(it => attempt.timing(it.number, @course)?.milestone == milestone)
    next = Int(milestone) + 1
    starts_a_range = @awaited(attempt) is not none
      and next < 3
      and attempt.days[next] is none
      and @ranges[next] is not none
    if not (is_followed or starts_a_range) or attempt.is_locked(milestone) { continue }
    now = attempt.days[Int(milestone)]
    had = attempt.earlier_days.filter(it => it.0 == milestone).map(it => it.1).sorted()
    if had.any(day => day < (now else day + 1)) { found.push((milestone, had[0], now)) }
  }

  found
}

// ## Forecasts and stalls

fn Model.awaited(self, attempt: Attempt) -> Milestone? {
  if attempt.outcome is not none or not @homework(attempt).any(it => it.due is none) { return none }
  Milestone.all[attempt.days.count(it => it is not none)]
}

// Adds up the ranges since the last milestone that was recorded.
fn Model.expected(self, attempt: Attempt, milestone: Milestone) -> (Int, Int)? {
  recorded = attempt.days.count(it => it is not none)
  if recorded == 0 or Int(milestone) < recorded { return none }
  var first = try attempt.days[recorded - 1], last = first
  for at in recorded..=Int(milestone) {
    range = try @ranges[at]
    first += range.fewest
    last += range.fewest + range.extra
  }

  (first, last)
}

// The milestone that's overdue, the day that it was expected by, and its latest look.
pub fn Model.stall(self, attempt: Attempt) -> (Milestone, Int, Int?)? {
  milestone = try @awaited(attempt)
  last = if milestone is :sown {
    attempt.started + 14
  } else {
    (try @expected(attempt, milestone)).1
  }

  if @today <= last { return none }
  (milestone, last, attempt.looks[Int(milestone)])
}

pub fn Model.forecast(self, attempt: Attempt, milestone: Milestone) -> (Int, Int)? {
  if @awaited(attempt) is none or @stall(attempt) is not none { return none }
  @expected(attempt, milestone)
}

pub fn Model.likely_due(self, attempt: Attempt, task: Homework) -> (Int, Int)? {
  if task.due is not none { return none }
  timing = try attempt.timing(task.number, @course)
  (first, last) = try @forecast(attempt, timing.milestone)
  (first + timing.days, last + timing.days)
}

pub fn Model.question(self, attempt: Attempt) -> Milestone? {
  milestone = try @awaited(attempt)
  for ago in 0..=2 {
    if attempt.looks[Int(milestone)] == @today - ago { return none }
  }

  if @stall(attempt) is none and @today < (try @expected(attempt, milestone)).0 { return none }
  milestone
}
