// How a saved sowing may change. `State.rules` holds every change to these. They're written apart
// from the steps in sowing.stet, and call none of them, so that one slip can't spoil both.
import ./sowing { Sowing }

pub fn is_blank(sowing: Sowing) -> Bool {
  sowing.dates.sown is none
    and sowing.dates.sprouted is none
    and sowing.dates.flowered is none
    and sowing.work.size == 0
    and sowing.ending is none
}

pub fn stays_on_record(was: Sowing, now: Sowing) -> Bool {
  if was.ending is not none { return now == was }
  now.crop_id == was.crop_id
    and now.attempt == was.attempt
    and was.work.all((id, _) => now.work.has(id))
}

pub fn keeps_accepted_tasks(was: Sowing, now: Sowing) -> Bool {
  was.work.all((id, work) => work.progress is not :accepted or now.work.get(id) == work)
}

pub fn keeps_locked_dates(was: Sowing, now: Sowing) -> Bool {
  now.work.all((_, work) => {
    milestone = work.task.milestone
    work.progress is not :accepted or now.dates.on(milestone) == was.dates.on(milestone)
  })
}

// All that a learner can do to a task is hand it in, once its milestone is recorded.
pub fn only_hands_in(was: Sowing, now: Sowing) -> Bool {
  now.work.all((id, work) => {
    was.work.get(id) == work
      or (work.progress is :handed_in and now.dates.on(work.task.milestone) is not none)
  })
}

// All that a mentor can do to a task is accept it or send it back, once it has been handed in.
pub fn only_reviews(was: Sowing, now: Sowing) -> Bool {
  now.work.all((id, work) => {
    earlier = was.work.get(id) else return false
    earlier == work
      or (earlier.progress is :handed_in
        and work.progress is :accepted | :sent_back
        and work.task == earlier.task
        and now.dates.on(work.task.milestone) is not none)
  })
}
