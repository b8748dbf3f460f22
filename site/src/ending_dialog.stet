// Asks a learner whether to end a sowing, and what to put on its record.
import router
import widgets/dialog
import ../../share/reporting { Note, Outcome }
import ../../src/endings
import ./layout { FormButtons, TextBox }

table question(outcome: Outcome) -> Str {
  :failed   => "Start again?"
  :stopped  => "Stop growing this crop?"
  :finished => "Finish this crop?"
}

table consequence(outcome: Outcome) -> Str {
  :failed   => "Every gardener loses a sowing now and then. This attempt stays on record as it is, and gets no more reviews. The new one has no dates, and you'll do each task afresh."
  :stopped  => "This attempt stays on record as it is, and gets no more reviews. You can't reopen it, but you can sow the crop again while it's open."
  :finished => "This attempt goes on your record as finished, and can't be changed afterward."
}

table prompt(outcome: Outcome) -> Str {
  :failed   => "What went wrong?"
  :stopped  => "Why are you stopping?"
  :finished => "How was the harvest?"
}

table answer(outcome: Outcome) -> Str {
  :failed   => "Start a new attempt"
  :stopped  => "Stop growing it"
  :finished => "Mark as finished"
}

pub view EndingDialog(id: Str, outcome: Outcome, on.close) {
  fn end(note: Note) {
    match outcome {
      :failed => {
        new_id = await Server.endings.start_again(id, note)
        router.push("/sowings/{new_id}")
      }
      :stopped => await Server.endings.stop(id, note)
      :finished => await Server.endings.finish(id, note)
    }
  }

  <dialog.Dialog aria-label={question(outcome)} on.close={on.close()}>
    <h2>{question(outcome)}</h2>
    <form
      key={(id, outcome)}
      on.submit={
        await end(form)
        await on.close()
      }
    >
      <p>{consequence(outcome)}</p>
      <TextBox label={prompt(outcome)} name="note" placeholder="Optional" autofocus/>
      <FormButtons accept={answer(outcome)} on.cancel={on.close()}/>
    </form>
  </dialog.Dialog>
}
