import ./milestones { march }

const thinning = Task { title: "Thin", milestone: :sprouted, days_after: 10, instructions: "" }

test "a deadline is counted from the task's own milestone" {
  expect usual_deadline(thinning, Dates { sown: march(1) }) is none
  expect usual_deadline(thinning, Dates { sown: march(1), sprouted: march(8) }) == march(18)
}

test "a deadline runs over the end of a month, a leap day and a year" {
  for (start, due) in [
    ("2027-02-25", "2027-03-07"), ("2028-02-25", "2028-03-06"), ("2027-12-31", "2028-01-10"),
  ] {
    day = Date.parse(start)
    expect usual_deadline(thinning, Dates { sown: day, sprouted: day }) == Date.parse(due)
  }
}

test "a task is on time on its last day, and late on the next" {
  progress = each(Progress.unreported, Progress.sent_back)
  expect status(march(18), progress, false, march(18)) is :to_do
  expect status(march(18), progress, false, march(19)) is :late
}

test "nobody is late while they wait for the plant or the mentor, or once it's over" (today: Date) {
  expect status(none, each(Progress.unreported, Progress.handed_in), false, today) is :waiting
  expect status(march(1), :handed_in, false, today) is :in_review
  expect status(march(1), :accepted, each(false, true), today) is :accepted
  expect status(march(1), each(Progress.unreported, Progress.handed_in), true, today)
    is :left_undone
}
