// The conversation about a task, and the form in which a learner adds to it.
import avatar { Avatar }
import time { Date }
import widgets/toasts
import ../../share/reporting { MessageKind }
import ../../src/assignments { Assignment }
import ../../src/reports
import ../../src/threads { Thread }
import ./layout { FormButtons, TextBox }
import ./wording

table verb(kind: MessageKind) -> Str {
  :report             => "reported"
  :review(:accept)    => "accepted this"
  :review(:send_back) => "sent this back"
}

pub view Messages(thread: Thread, today: Date) {
  <ol class="messages">
    for i, message in thread.messages key i {
      <li
        class.accepted={message.kind is :review(:accept)}
        class.sent-back={message.kind is :review(:send_back)}
      >
        <Avatar name={message.author}/>
        <div>
          <p class="muted byline">
            <strong>{message.author}</strong>
            " {verb(message.kind)} · {wording.day(message.sent_on, today)}"
          </p>
          if not message.note.is_blank() { <p class="prose">{message.note}</p> }
        </div>
      </li>
    }
  </ol>
}

pub view ReportForm(sowing_id: Str, assignment: Assignment) {
  live invitation = match assignment.progress {
    :handed_in => "Add to my report"
    :sent_back => "Report again"
    else => "Write my report"
  }

  var is_writing = false

  if @is_writing {
    <form
      key={(sowing_id, assignment.task_id)}
      on.submit={
        await Server.reports.send(sowing_id, assignment.task_id, form)
        form.reset()
        @is_writing = false
        toasts.show("Handed in. A mentor will take a look.", kind: :success)
      }
    >
      <TextBox label="What did you do, and what did you notice?" name="note" required autofocus/>
      <FormButtons accept="Hand in" on.cancel={@is_writing = false}/>
    </form>
  } else {
    <div>
      <button
        class="small"
        aria-label="{@invitation}: {assignment.task.title}"
        on.click={@is_writing = true}
      >
        {@invitation}
      </button>
    </div>
  }
}
