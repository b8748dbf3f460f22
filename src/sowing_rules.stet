// How a saved sowing may change. `State.rules` holds every change to these. They're written apart
// from the steps in sowing.stet, and call none of them, so that one slip can't spoil both.
import time { Date }
import ../share/course { Task }
import ../share/milestones { Milestone }
import ../share/reporting { MessageKind }
import ./sowing { Correction, Message, Sowing }

pub fn is_blank(sowing: Sowing) -> Bool {
  sowing.dates.sown is none
    and sowing.dates.sprouted is none
    and sowing.dates.flowered is none
    and sowing.corrections.size == 0
    and sowing.looks.size == 0
    and sowing.work.size == 0
    and sowing.extensions.size == 0
    and sowing.ending is none
}

pub fn stays_on_record(was: Sowing, now: Sowing) -> Bool {
  if was.ending is not none { return now == was }
  now.crop_id == was.crop_id
    and now.attempt == was.attempt
    and now.started_on == was.started_on
    and was.work.all((id, _) => now.work.has(id))
}

// The task that's kept with a report decides its deadline, and which date accepting it locks.
pub fn keeps_reports(was: Sowing, now: Sowing) -> Bool {
  was.work.all((id, earlier) => {
    work = now.work.get(id) else return false
    work.task == earlier.task and begins_with(work.messages, earlier.messages)
  })
}

// The corrections are just the dates that were replaced or cleared: none is lost, and none made up.
pub fn keeps_corrections(was: Sowing, now: Sowing) -> Bool {
  begins_with(now.corrections, was.corrections)
    and now.corrections.all(it => was.corrections.has(it) or is_replaced(was, now, it))
    and Milestone.all.all(milestone => {
      date = was.dates.on(milestone) else return true
      correction = Correction { milestone, was: date }
      not is_replaced(was, now, correction) or now.corrections.has(correction)
    })
}

fn is_replaced(was: Sowing, now: Sowing, correction: Correction) -> Bool {
  was.dates.on(correction.milestone) == correction.was
    and now.dates.on(correction.milestone) != correction.was
}

fn begins_with<T: Equal>(items: [T], earlier: [T]) -> Bool {
  items.size >= earlier.size and items[..earlier.size] == earlier
}

pub fn keeps_accepted_tasks(was: Sowing, now: Sowing) -> Bool {
  was.work.all((id, work) => work.progress is not :accepted or now.work.get(id) == work)
}

pub fn keeps_locked_dates(was: Sowing, now: Sowing) -> Bool {
  now.work.all((_, work) => {
    milestone = work.task.milestone
    work.progress is not :accepted or now.dates.on(milestone) == was.dates.on(milestone)
  })
}

// All that a learner can do to a task is hand it in with a report, once its milestone is recorded.
pub fn only_hands_in(was: Sowing, now: Sowing, learner_id: Str) -> Bool {
  now.work.all((id, work) => {
    earlier = was.work.get(id)
    earlier == work
      or (work.progress is :handed_in
        and adds_one(work.messages, earlier?.messages.size else 0, :report, learner_id)
        and now.dates.on(work.task.milestone) is not none)
  })
}

// All that a mentor can do to a task is accept it or send it back, once it has been handed in, with
// a message that says which they did.
pub fn only_reviews(was: Sowing, now: Sowing, mentor_id: Str) -> Bool {
  now.work.all((id, work) => {
    earlier = was.work.get(id) else return false
    if earlier == work { return true }
    kind: MessageKind = match work.progress {
      :accepted => :review(:accept)
      :sent_back => :review(:send_back)
      else => return false
    }

    earlier.progress is :handed_in
      and adds_one(work.messages, earlier.messages.size, kind, mentor_id)
      and now.dates.on(work.task.milestone) is not none
  })
}

fn adds_one(messages: [Message], count_before: Size, kind: MessageKind, author_id: Str) -> Bool {
  messages.size == count_before + 1
    and messages[count_before].kind == kind
    and messages[count_before].author_id == author_id
}

// More time bears the name of the mentor who gave it, and an accepted task keeps what it had.
pub fn extends_truly(was: Sowing, now: Sowing, mentor_id: Str) -> Bool {
  now.extensions.all((id, it) => was.extensions.get(id) == it or it.given_by == mentor_id)
    and was.work.all((id, work) => {
      work.progress is not :accepted or now.extensions.get(id) == was.extensions.get(id)
    })
}

// A first report keeps the task that the mentor wrote, and an ending keeps all of them.
pub fn follows_course(was: Sowing, now: Sowing, course: Map<Text, Task>) -> Bool {
  now.work.all((id, work) => was.work.has(id) or course.get(id) == work.task)
    and (was.ending is not none or now.ending is none or now.ending?.tasks == course)
}

// Nothing fails before it's sown, and nothing is finished until every task has been accepted.
pub fn ends_truly(was: Sowing, now: Sowing) -> Bool {
  (none, some(ending)) = (was.ending, now.ending) else return true
  match ending.outcome {
    :stopped => true
    :failed => now.dates.sown is not none
    :finished => ending.tasks.all((id, _) => now.work.has(id))
      and now.work.all((_, work) => work.progress is :accepted)
  }
}

// A milestone is never given a day that hasn't come. Messages, looks and endings have the day that
// they were saved, so a late report can't be backdated.
pub fn is_dated_truly(was: Sowing, now: Sowing, today: Date) -> Bool {
  dates_have_come = Milestone.all.all(milestone => {
    date = now.dates.on(milestone) else return true
    was.dates.on(milestone) == date or date <= today
  })

  sent_today = now.work.all((id, work) => {
    was.work.get(id) == work or work.messages.last()?.sent_on == today
  })

  looked_today = now.looks.all((milestone, day) => was.looks.get(milestone) == day or day == today)
  dates_have_come
    and sent_today
    and looked_today
    and (now.ending == was.ending or now.ending?.ended_on == today)
}

// The rules that any step keeps, whoever takes it. A step states this to shorten their proofs.
pub spec fn keeps_the_record(was: Sowing, now: Sowing) -> Bool {
  stays_on_record(was, now)
    and keeps_accepted_tasks(was, now)
    and keeps_locked_dates(was, now)
    and keeps_reports(was, now)
    and keeps_corrections(was, now)
}
