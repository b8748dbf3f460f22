// A learner's own plot: all of their sowings, and what the mentors have lately said about them.
import time { Date }
import server/backend { Now, User }
import ../share/reporting { Verdict }
import ./access
import ./access { SowingRow }
import ./account
import ./garden
import ./sowings { Summary }
import ./state { State }

pub data Reply {
  sowing_id: Text,
  task_id: Text,
  title: Text,
  mentor: Text,
  verdict: Verdict,
  note: Text,
  sent_on: Date,
}

pub data Plot { today: Date, sowings: List<Summary>, replies: List<Reply> }

const days_of_replies = 7

export query mine(user: User, db: State, now: Now) -> Plot {
  (rows, today) = (access.own_sowings(db, user), garden.today(db, now))
  replies = rows
    .flat_map(row => last_replies(db, row))
    .filter(reply => time.days_between(reply.sent_on, today) <= days_of_replies)

  Plot {
    today,
    sowings: rows.map(row => sowings.summary(db, row, today)),
    replies: replies.sorted_by(reply => -reply.sent_on.day_number()),
  }
}

// The tasks of a growing sowing on which a mentor has had the last word.
fn last_replies(db: State, row: SowingRow) -> List<Reply> {
  var replies = List<Reply>()
  if row.sowing.has_ended() { return replies }
  for task_id, work in row.sowing.work {
    message = work.messages.last() else continue
    :review(verdict) = message.kind else continue
    replies.push(Reply {
      sowing_id: row.id,
      task_id,
      title: work.task.title,
      mentor: account.name_of(db, message.author_id),
      verdict,
      note: message.note,
      sent_on: message.sent_on,
    })
  }

  replies
}
