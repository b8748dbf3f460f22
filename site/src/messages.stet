// The conversation about a task, and the form in which a learner adds to it.
import avatar { Avatar }
import time { Date }
import extra/zoomable { Zoomable }
import widgets/dialog
import widgets/toasts
import ../../share/reporting { MessageKind }
import ../../src/assignments { Assignment }
import ../../src/reports
import ../../src/threads { Submission, Thread }
import ./layout { FormButtons, TextBox }
import ./wording

table verb(kind: MessageKind) -> Str {
  :report             => "reported"
  :review(:accept)    => "accepted this"
  :review(:send_back) => "sent this back"
}

pub view Messages(thread: Thread, today: Date) {
  <ol class="messages">
    for i, message in thread.messages key i {
      <li
        class.accepted={message.kind is :review(:accept)}
        class.sent-back={message.kind is :review(:send_back)}
      >
        <Avatar name={message.author}/>
        <div>
          <p class="muted byline">
            <strong>{message.author}</strong>
            " {verb(message.kind)} · {wording.day_with_year_if_other(message.sent_on, today)}"
          </p>
          if not message.note.is_blank() { <p class="prose">{message.note}</p> }
          if message.has_photo {
            <Photo about={thread.submission} position={i} author={message.author}/>
          }
        </div>
      </li>
    }
  </ol>
}

view Photo(about: Submission, position: Int, author: Str) {
  live address: Url = "/photos/{about.sowing_id}/{about.task_id}/{position}"
  var is_enlarged = false

  <button
    class="plain thumbnail"
    aria-label="Enlarge {author}'s photo"
    on.click={@is_enlarged = true}
  >
    <img src={@address} alt="{author}'s photo" loading="lazy"/>
  </button>
  if @is_enlarged {
    <dialog.Dialog class="enlarged" aria-label="{author}'s photo" on.close={@is_enlarged = false}>
      <Zoomable label="{author}'s photo"><img src={@address} alt="{author}'s photo"/></Zoomable>
      <footer><button on.click={@is_enlarged = false}>"Close"</button></footer>
    </dialog.Dialog>
  }
}

pub view ReportForm(sowing_id: Str, assignment: Assignment) {
  live invitation = match assignment.progress {
    :handed_in => "Add to my report"
    :sent_back => "Report again"
    else => "Write my report"
  }

  var is_writing = false

  if @is_writing {
    <form
      key={(sowing_id, assignment.task_id)}
      on.submit={
        await Server.reports.send(sowing_id, assignment.task_id, form)
        form.reset()
        @is_writing = false
        toasts.show("Handed in. A mentor will take a look.", kind: :success)
      }
    >
      <TextBox label="What did you do, and what did you notice?" name="note" required autofocus/>
      <div>
        <label>
          "Add a photo"
          <input type="file" name="photo" accept="image/jpeg,image/png,image/webp,image/gif"/>
          <small>"Optional, and up to 10 MB. Only you and the mentors see it."</small>
        </label>
      </div>
      <FormButtons accept="Hand in" on.cancel={@is_writing = false}/>
    </form>
  } else {
    <div>
      <button
        class="small"
        aria-label="{@invitation}: {assignment.task.title}"
        on.click={@is_writing = true}
      >
        {@invitation}
      </button>
    </div>
  }
}
