// One learner's attempt at one crop, and each step that changes it. Nothing here knows who is
// asking, which is for access.stet to decide.
import calls
import time { Date }
import server/backend_uploads { SavedFile }
import server/store
import ../share/course { Task }
import ../share/deadlines { Progress }
import ../share/milestones { Dates, Milestone }
import ../share/reporting { MessageKind, Note, Outcome, Verdict }
import ./sowing_rules

pub data Message {
  kind: MessageKind,
  author_id: Text,
  note: Note,
  sent_on: Date,
  photo: SavedFile? = none,
  // A report's id for the queue, which sorts after every earlier report's, whatever the clock does.
  // It's blank for a mentor's reply, and for a report that an earlier release saved.
  queue_id: Text = "",
}

pub Message is store.Row { queue_id as "arrival" }

// What has been said about one task. It keeps the task as it was when it was first reported on, so
// a later edit to the course can't move its deadline or change which date it locks.
pub data Work { task: Task, progress: Progress, messages: List<Message> = [] }

// The first report that no mentor has answered, if there is one.
pub fn Work.first_unanswered(self) -> read Message? {
  answered = @messages.find_last_where(it => it.kind is not :report) else -1
  @messages.get(answered + 1)
}

// A date that a milestone once had. Mentors see these, since moving a date moves its deadlines.
pub data Correction { milestone: Milestone, was: Date }

// More time on one task. `given_by` is the mentor's id.
pub data Extension { until: Date, given_by: Text }

// `tasks` is the course as it stood, so that later edits don't rewrite the record.
pub data Ending { outcome: Outcome, note: Note, ended_on: Date, tasks: Map<Text, Task> }

pub data Sowing {
  crop_id: Text,
  attempt: Int,  // 1 for the learner's first sowing of this crop
  started_on: Date,
  dates: Dates = Dates {},
  corrections: List<Correction> = [],
  looks: Map<Milestone, Date> = Map(),       // when the learner last said "Not yet" about each
  work: Map<Text, Work> = Map(),             // by task id
  extensions: Map<Text, Extension> = Map(),  // by task id
  ending: Ending? = none,
}

pub fn Sowing.has_ended(self) -> Bool { @ending is not none }

pub fn Sowing.check_growing(self) {
  if @has_ended() {
    fail calls.invalid("This sowing has ended, so it can't be changed.")
  }
}

// ## Dates

// Someone may join with a crop that's already in the ground. Anything older is a mistyped year.
const max_days_before_start = 365

pub fn Sowing.is_locked(self, milestone: Milestone) -> Bool {
  @work.any((_, work) => work.progress is :accepted and work.task.milestone == milestone)
}

// Each other day that a milestone has had.
pub fn Sowing.earlier_dates(self, milestone: Milestone) -> List<Date> {
  @corrections
    .filter(it => it.milestone == milestone and @dates.on(milestone) != it.was)
    .map(it => it.was)
}

// Records a milestone, corrects it, or clears it if the date is none.
pub fn Sowing.set_date(edit self, milestone: Milestone, date: Date?, today: Date) {
  claim if succeeds { @dates.on(milestone) == date }
  claim if succeeds and date is some(day) { day <= today }

  // Nothing but an accepted task locks a date, so a learner can put a slip right until then.
  spec is_free = every _, work in old @work {
    work.progress is not :accepted or work.task.milestone != milestone
  }

  spec is_likely = if date is some(day) {
    day <= today and day.day_number() >= old @started_on.day_number() - 365
  }

  spec is_in_order = (old @dates).changed(milestone, date) is not none
  claim succeeds == ((old @ending) is none and is_free and is_likely and is_in_order)

  @check_growing()
  if @is_locked(milestone) {
    fail calls.invalid(
      "That date is locked, since a mentor has accepted a task that depends on it."
    )
  }

  if date is some(day) {
    if day > today {
      fail calls.invalid("That day hasn't come yet. Record it once it has happened.")
    }

    if time.days_between(day, @started_on) > max_days_before_start {
      fail calls.invalid("That's over a year before you started this crop. Check the year.")
    }
  }

  dates = @dates.changed(milestone, date)
    else fail calls.invalid(why_out_of_order(@dates, milestone, date))
  if @dates.on(milestone) is some(was) and date != was {
    correction = Correction { milestone, was }
    if not @corrections.has(correction) { @corrections.push(correction) }
  }

  @dates = dates
}

fn why_out_of_order(dates: Dates, milestone: Milestone, date: Date?) -> Text {
  if date is some(day) and milestone.previous() is some(previous) {
    earliest = dates.on(previous) else return "Record the day of {previous.noun} first."
    if day < earliest {
      return "The day of {milestone.noun} can't be before the day of {previous.noun}."
    }
  }

  next = milestone.next() else panic("only a later date is left to be in the way")
  if date is none { return "Clear the day of {next.noun} first." }
  "The day of {milestone.noun} can't be after the day of {next.noun}."
}

// ## Reports

// This only limits adding to a report that's waiting, so it never stops a task from being handed
// in.
const max_messages = 50

// Hands a task in, adds to a report that's waiting, or answers one that was sent back.
pub fn Sowing.report(edit self, task_id: Str, task: Task, take message: Message) {
  claim if succeeds {
    @work.get(task_id) is some(saved) and saved.messages.last() == old message
  }

  claim if succeeds { sowing_rules.keeps_the_record(old self, self) }
  claim identical(@extensions, old @extensions)

  @check_growing()
  var work = copy @work.get(task_id) else Work { task, progress: :unreported }
  if work.progress is :accepted { fail calls.invalid("That task has already been accepted.") }
  if @dates.on(work.task.milestone) is none {
    fail calls.invalid(
      "Record the day of {work.task.milestone.noun} before you report on this task."
    )
  }

  if work.progress is :handed_in and work.messages.size >= max_messages {
    fail calls.invalid("This report is full. Wait for a mentor to read it.")
  }

  work.progress = :handed_in
  work.messages.push(message)
  @work[task_id] = work
}

pub fn Sowing.review(
  edit self,
  task_id: Str,
  verdict: Verdict,
  mentor_id: Str,
  note: Note,
  today: Date,
) {
  @check_growing()
  edit work = @work.get(task_id) else fail calls.invalid("There's no report on that task yet.")
  if work.progress is not :handed_in {
    fail calls.invalid("That report has already been reviewed.")
  }

  if @dates.on(work.task.milestone) is none {
    fail calls.invalid("The learner has cleared the date that this task depends on.")
  }

  work.progress = if verdict is :accept { :accepted } else { :sent_back }
  work.messages.push(Message { kind: :review(verdict), author_id: mentor_id, note, sent_on: today })
}
