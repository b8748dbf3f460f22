// A learner's reports on their tasks, and the photos that go with them.
import calls
import server/backend { After, Request, Tx, User }
import server/backend_uploads { SavedFile }
import server/http
import ../share/reporting { Note }
import ./access
import ./assignments
import ./brief
import ./garden
import ./photos/photo { Photo, clean }
import ./sowing { Message }
import ./sowing_rules
import ./state { database, State }

// A file has to be stored before the transaction, which is NewReport's `save`.
export mutation send(
  _: User,
  id: Text,
  task_id: Text,
  note: Note,
  photo: Photo?,
) -> After<NewReport, ()> {
  After(NewReport { id, task_id, note, photo: photo.map(clean) })
}

data NewReport { id: Text, task_id: Text, note: Note, photo: Photo? }

NewReport is backend_uploads.Change {
  fn save(self, user: User, edit db: State, edit tx: Tx, photo: SavedFile?) {
    // The proofs of `State.rules` go by these claims, since the body is too long for them to read.
    claim tx.user_id == old tx.user_id and tx.role == old tx.role and tx.now == old tx.now
    claim if fails {
      identical(db, old db)
    } else {
      brief.is_own_step(old db, db, user.id, @id, tx.now)
    }

    var row = access.own_sowing(db, user, @id)
    if @note.is_blank() { fail calls.invalid("Say what you did.", field: "note") }
    tasks = assignments.tasks_for(row.sowing, access.crop_of(db, row).tasks)
    task =
      tasks.get(@task_id) else fail calls.invalid("That task has been removed from the course.")
    sent_on = garden.today(db, tx.now)
    spec was = row.sowing
    row.sowing.report(@task_id, task, Message {
      kind: :report,
      author_id: user.id,
      note: @note,
      sent_on,
      photo,
      queue_id: tx.new_id(),
    })

    // These steps shorten the proof of the last claim.
    prove row.sowing.extensions == was.extensions
    prove sowing_rules.only_hands_in(was, row.sowing, user.id)
    prove sowing_rules.follows_course(was, row.sowing, access.crop_of(db, row).tasks)
    prove sowing_rules.is_dated_truly(was, row.sowing, sent_on)
    prove sowing_rules.ends_truly(was, row.sowing)
    prove identical(brief.sowing_of(db, user.id, @id), some(was))
    row.save(edit db)
    prove identical(brief.sowing_of(db, user.id, @id), some(row.sowing))
  }
}

// `position` is the message's place in its thread, which never changes.
pub fn send_photo(
  caller: http.SignedIn<Text>,
  edit out: http.Stream,
  request: Request,
  id: Str,
  task_id: Str,
  position: Int,
) {
  folder = database.upload_folder()
  backend_uploads.send(request, caller, database.state(), folder, edit out, (db, user) => {
    row = access.sowing(db, user, id)
    work = row.sowing.work.get(task_id) else fail calls.not_found()
    work.messages.get(position)?.photo else fail calls.not_found()
  })
}
