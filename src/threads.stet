// What a learner and the mentors have said about one task, as the page shows it.
import time { Date }
import ../share/reporting { MessageKind }
import ./access { SowingRow }
import ./account
import ./sowing { Work }
import ./state { State }

pub data ShownMessage {
  kind: MessageKind,
  author: Text,
  note: Text,
  sent_on: Date,
  has_photo: Bool,
}

// A report as a mentor saw it when they decided on it. Each step adds a message, so the count tells
// if anything has been said since. The date is the one that accepting would lock, and its
// earlier ones show whether the deadline was moved.
pub data Submission {
  sowing_id: Text,
  task_id: Text,
  message_count: Int,
  date: Date?,
  earlier_dates: List<Date> = [],
}

pub data Thread { submission: Submission, messages: List<ShownMessage> }

pub fn submission(row: SowingRow, task_id: Str, work: Work) -> Submission {
  date = row.sowing.dates.on(work.task.milestone)
  earlier_dates = row.sowing.earlier_dates(work.task.milestone)
  Submission { sowing_id: row.id, task_id, message_count: work.messages.size, date, earlier_dates }
}

pub fn thread(db: State, row: SowingRow, task_id: Str, work: Work) -> Thread {
  messages = work.messages.map(message => ShownMessage {
    kind: message.kind,
    author: account.name_of(db, message.author_id),
    note: message.note,
    sent_on: message.sent_on,
    has_photo: message.photo is not none,
  })

  Thread { submission: submission(row, task_id, work), messages }
}
