// A learner's reports on their tasks.
import calls
import server/backend { Now, User }
import ../share/reporting { Note }
import ./access
import ./assignments
import ./garden
import ./sowing { Message }
import ./state { State }

export mutation send(user: User, edit db: State, now: Now, id: Text, task_id: Text, note: Note) {
  var row = access.own_sowing(db, user, id)
  if note.is_blank() { fail calls.invalid("Say what you did.", field: "note") }

  tasks = assignments.tasks_for(row.sowing, access.crop_of(db, row).tasks)
  task = tasks.get(task_id) else fail calls.invalid("That task has been removed from the course.")
  message = Message { kind: :report, author_id: user.id, note, sent_on: garden.today(db, now) }
  row.sowing.report(task_id, task, message)
  row.save(edit db)
}
