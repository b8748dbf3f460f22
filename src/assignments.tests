import ../share/milestones { march }
import ./sowing { Ending, sprouted_beans, thinned_beans, thinning }

pub fn course_with(task: Task) -> Map<Text, Task> { Map.of([task], it => (Text("thin"), copy it)) }

test "an edit to the course moves a deadline, unless the task has been reported on" {
  course = course_with(Task { ..thinning, milestone: :sown, days_after: 3 })
  expect all(sprouted_beans(), course, march(20)).map(it => it.due) == [some(march(4))]
  expect all(thinned_beans(:accepted), course, march(20)).map(it => it.due) == [some(march(18))]
}

test "a task that's removed from the course stays with those who reported on it" {
  expect all(sprouted_beans(), Map(), march(20)).is_empty()
  expect all(thinned_beans(:handed_in), Map(), march(20)).map(it => it.status) == [Status.in_review]
}

test "a sowing that has ended keeps the course as it stood" {
  ending = Ending { outcome: :failed, note: "", ended_on: march(9), tasks: course_with(thinning) }
  course = course_with(Task { ..thinning, title: "Thin well" })
  found = all(Sowing { ..sprouted_beans(), ending }, course, march(20))
  expect found.size == 1 and found[0].task == thinning and found[0].status is :left_undone
}
