// The three ways in which a learner ends a sowing. Each leaves it on record.
import calls
import server/backend { Tx, User }
import ../share/reporting { Note, Outcome }
import ./access
import ./access { SowingRow }
import ./assignments
import ./brief
import ./garden
import ./sowing { Ending, Sowing }
import ./sowing_rules
import ./sowings
import ./state { State }

fn end(edit db: State, take row: SowingRow, outcome: Outcome, note: Note, now: Moment) {
  row.sowing.check_growing()
  spec was = row.sowing
  tasks = access.crop_of(db, row).tasks
  row.sowing.ending = Ending { outcome, note, ended_on: garden.today(db, now), tasks }

  // These steps shorten the proofs of `State.rules`.
  prove sowing_rules.keeps_the_record(was, row.sowing)
  prove row.sowing.extensions == was.extensions
  prove sowing_rules.only_hands_in(was, row.sowing, row.learner_id)
  prove sowing_rules.follows_course(was, row.sowing, tasks)
  prove sowing_rules.is_dated_truly(was, row.sowing, db.garden.today(now))
  row.save(edit db)
}

// Returns the new sowing's id. This works on a closed crop too, since the learner is already on it.
export mutation start_again(user: User, edit db: State, edit tx: Tx, id: Text, note: Note) -> Text {
  row = access.own_sowing(db, user, id)
  if row.sowing.dates.sown is none {
    fail calls.invalid("Nothing has been sown yet, so nothing has failed.")
  }

  end(edit db, row, :failed, note, tx.now)
  sowings.add_blank(user, edit db, edit tx, row.sowing.crop_id, row.sowing.attempt + 1)
}

export mutation stop(user: User, edit db: State, edit tx: Tx, id: Text, note: Note) {
  // Nothing here keeps a learner from stopping. That no rule then refuses it is only tested.
  claim succeeds == brief.is_growing(old db, user.id, id)

  // The proofs of `State.rules` go by these claims, since the body is too long for them to read.
  claim identical(tx, old tx)
  claim if fails {
    identical(db, old db)
  } else {
    brief.is_own_step(old db, db, user.id, id, tx.now)
  }

  end(edit db, access.own_sowing(db, user, id), :stopped, note, tx.now)
}

export mutation finish(user: User, edit db: State, edit tx: Tx, id: Text, note: Note) {
  // The proofs of `State.rules` go by these claims, since the body is too long for them to read.
  claim identical(tx, old tx)
  claim if fails {
    identical(db, old db)
  } else {
    brief.is_own_step(old db, db, user.id, id, tx.now)
  }

  row = access.own_sowing(db, user, id)
  tasks = assignments.all(row.sowing, access.crop_of(db, row).tasks, garden.today(db, tx.now))
  if not assignments.are_complete(tasks) {
    fail calls.invalid("A crop is finished once all of its tasks have been accepted.")
  }

  // The list leaves no task out, so each of the course's has a report, and each report is accepted.
  prove every task_id, _ in access.crop_of(db, row).tasks {
    row.sowing.ending is not none or row.sowing.work.has(task_id)
  }

  prove every task_id, _ in row.sowing.work {
    any it in tasks { it.task_id == task_id }
  }

  prove every _, work in row.sowing.work { work.progress is :accepted }

  // The steps around the save shorten the proof of the last claim.
  prove identical(brief.sowing_of(db, user.id, id), some(row.sowing))
  spec was = row.sowing
  spec course = brief.course_of(db, was)
  end(edit db, row, :finished, note, tx.now)
  prove brief.sowing_of(db, user.id, id) is some(now)
    and identical(now, Sowing { ..was, ending: now.ending })
    and now.ending is some(ending)
    and ending.outcome is :finished
    and identical(ending.tasks, course)
    and sowing_rules.ends_truly(was, now)
}
