// How much room one learner's sowings may take. Anyone may join, nothing in a sowing is ever
// removed, and a mentor's screens read a whole plot at a time, so without this one account could
// stop them.
import ../share/course { Task }
import ./sowing { Ending, Message, Sowing, Work }

// Photos are on disk, and have a quota of their own.
pub const max_bytes = 10_000_000

// Stopping or finishing needs no room, so that nobody is left with a crop that they can't be rid
// of. A sowing only ends once, and starting one does need room, so a record still has a limit.
pub fn needs_no_room(was: Sowing, now: Sowing) -> Bool {
  (none, some(ending)) = (was.ending, now.ending) else return false
  ending.outcome is :stopped | :finished
    and now.work == was.work
    and now.corrections == was.corrections
}

// These are charged on top of any text, so that empty things run out too. A sowing's charge covers
// its dates and its looks, of which there are at most three, so "Not yet" never needs room. It also
// covers more time, which only a mentor can add, once for each task.
const bytes_per_sowing = 10_000
const bytes_per_part = 100

// Each record is taken apart in full, so that a new field won't compile until it's counted.
pub fn bytes_in(sowing: Sowing) -> Size {
  Sowing {
    crop_id: _,
    attempt: _,
    started_on: _,
    dates: _,
    corrections,
    looks: _,
    work,
    extensions: _,
    ending,
  } = sowing

  bytes_per_sowing
    + corrections.size * bytes_per_part
    + work.map((_, it) => bytes_in_work(it)).sum()
    + (ending.map(bytes_in_ending) else 0)
}

fn bytes_in_work(work: Work) -> Int {
  Work { task, progress: _, messages } = work
  bytes_in_task(task) + messages.sum(bytes_in_message)
}

fn bytes_in_message(message: Message) -> Int {
  Message { kind: _, author_id: _, note, sent_on: _, photo, queue_id: _ } = message
  bytes_per_part + note.size + (photo?.name.size else 0)
}

fn bytes_in_ending(ending: Ending) -> Int {
  Ending { outcome: _, note, ended_on: _, tasks } = ending
  note.size + tasks.map((_, it) => bytes_in_task(it)).sum()
}

fn bytes_in_task(task: Task) -> Int {
  Task { title, milestone: _, days_after: _, instructions } = task
  bytes_per_part + title.size + instructions.size
}
