// What learners and mentors say about a sowing.

pub type Note = Text where it.char_count() <= 2_000, "Keep this to 2,000 characters."

pub type Verdict = accept | send_back
pub type MessageKind = report | review(Verdict)

pub table Outcome | label: Str {
  failed          | "Failed"
  stopped         | "Stopped"
  finished        | "Finished"
}

// How many waiting reports a mentor is shown at a time.
pub const max_reports_shown = 50
