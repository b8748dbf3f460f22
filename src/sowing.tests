import ../share/milestones { march }

pub const thinning = Task { title: "Thin", milestone: :sprouted, days_after: 10, instructions: "" }

// Sown on March 1, and sprouted on March 8.
pub fn sprouted_beans() -> Sowing {
  Sowing {
    crop_id: "beans",
    attempt: 1,
    started_on: march(1),
    dates: Dates { sown: march(1), sprouted: march(8) },
  }
}

pub fn report_by(author_id: Str) -> Message {
  Message { kind: :report, author_id, note: "Done.", sent_on: march(12) }
}

// The same, with the thinning at this stage.
pub fn thinned_beans(progress: Progress) -> Sowing {
  var beans = sprouted_beans()
  beans.work["thin"] = Work { task: thinning, progress, messages: [report_by("ann")] }
  beans
}

// Returns why the date is refused on March 20, or "" if it isn't.
fn refusal(take sowing: Sowing, milestone: Milestone, date: Date?) -> Text {
  sowing.set_date(milestone, date, march(20)) catch error { return error.message }
  ""
}

test "a date may be today, but not in the future or in a mistyped year" {
  expect refusal(sprouted_beans(), :flowered, march(20)) == ""
  expect refusal(sprouted_beans(), :flowered, each(Date.of(2027, 3, 21), Date.of(9999, 12, 31)))
    == "That day hasn't come yet. Record it once it has happened."
  expect refusal(sprouted_beans(), :sown, Date.of(2026, 3, 1)) == ""
  expect refusal(sprouted_beans(), :sown, each(Date.of(2026, 2, 28), Date.of(27, 3, 1)))
    == "That's over a year before you started this crop. Check the year."
}

test "a date that's out of order is refused with the reason" {
  unsown = Sowing { crop_id: "beans", attempt: 1, started_on: march(1) }
  expect refusal(unsown, :sprouted, march(8)) == "Record the day of sowing first."
  expect refusal(sprouted_beans(), :sown, none) == "Clear the day of sprouting first."
  expect refusal(sprouted_beans(), :sown, march(9))
    == "The day of sowing can't be after the day of sprouting."
  expect refusal(sprouted_beans(), :flowered, march(7))
    == "The day of flowering can't be before the day of sprouting."
}

test "only an accepted task locks a date, and only the one that it depends on" {
  expect refusal(thinned_beans(each(Progress.handed_in, Progress.sent_back)), :sprouted, march(9))
    == ""
  expect refusal(thinned_beans(:accepted), :sprouted, each(some(march(9)), none)).contains("locked")
  expect refusal(thinned_beans(:accepted), :sown, march(2)) == ""
  expect refusal(thinned_beans(:accepted), :flowered, march(20)) == ""
}

test "each date that a milestone once had is kept, once" {
  var beans = sprouted_beans()
  for day in [8, 9, 8, 9, 10] { beans.set_date(:sprouted, march(day), march(20)) }
  beans.set_date(:sprouted, none, march(20))
  expect beans.corrections.map(it => it.was) == [march(8), march(9), march(10)]
}

test "a task is reported on once its milestone is recorded, and until it's accepted" {
  var beans = sprouted_beans()
  picking = Task { ..thinning, milestone: :flowered }
  expect beans.report("pick", picking, report_by("ann")) fails e
    and e.message == "Record the day of flowering before you report on this task."

  beans.report("thin", thinning, report_by("ann"))
  beans.review("thin", :send_back, "mo", "More.", march(13))
  expect beans.review("thin", :accept, "mo", "", march(13)) fails _
  beans.report("thin", thinning, report_by("ann"))
  beans.review("thin", :accept, "mo", "", march(14))
  expect beans.report("thin", thinning, report_by("ann")) fails _
  expect beans.work.get("thin")?.messages.size == 4
}

test "a report can't be accepted while its date is cleared" {
  var beans = thinned_beans(:handed_in)
  beans.set_date(:sprouted, none, march(20))
  expect beans.review("thin", :accept, "mo", "", march(20)) fails _
}

test "a report that's full takes no more, until it's sent back" {
  var beans = sprouted_beans()
  for _ in 0..max_messages { beans.report("thin", thinning, report_by("ann")) }
  expect beans.report("thin", thinning, report_by("ann")) fails e and e.message.contains("full")
  beans.review("thin", :send_back, "mo", "More.", march(13))
  beans.report("thin", thinning, report_by("ann"))
}

test "a report that was sent back has waited only since it was handed in again" {
  var beans = thinned_beans(:handed_in)
  beans.review("thin", :send_back, "mo", "More.", march(13))
  for day in [15, 16] {
    beans.report("thin", thinning, Message { ..report_by("ann"), sent_on: march(day) })
  }

  expect beans.work.get("thin")?.first_unanswered()?.sent_on == march(15)
}
