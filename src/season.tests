// Plays a season of generated steps on the real server, and on a plain model that's written from
// the brief and NOTES.md. They have to agree on what's allowed, what's due and who is behind.
import time { Date }
import server/scenarios { TestClient, day, move_clock }
import ../share/milestones { Milestone, march }
import ./account { joined, signed_in }
import ./crops { open_beans }
import ./endings
import ./main { play }
import ./reports { hand_in }
import ./reviews { as_seen }
import ./roster
import ./sowings { record }

type Offset = Int where -12 <= it <= 1  // from today, so a few are in the future
type Pause = Int where 1 <= it <= 6

type Step =
  | set_date(Milestone, Offset)
  | clear(Milestone)
  | report(Milestone)
  | review(Milestone, is_accepted: Bool)
  | restart
  | pass(Pause)

// Beans have one task for each milestone, so both go by the same position.
const titles: List<Text> = ["Water", "Thin", "Pick"]
const days_allowed = [2, 10, 14]

type Report = not_sent | waiting | approved

// Days are counted from March 1.
type Model {
  today: Int = 0,
  days: List<Int?> = [none, none, none],
  reports: List<Report> = [:not_sent, :not_sent, :not_sent],
  messages: List<Int> = [0, 0, 0],
}

// Returns whether the step is allowed.
fn Model.apply(edit self, step: Step) -> Bool {
  match step {
    :set_date(milestone, offset) => return offset <= 0 and @set(Int(milestone), @today + offset)
    :clear(milestone) => return @set(Int(milestone), none)
    :report(milestone) => {
      at = Int(milestone)
      if @days[at] is none or @reports[at] is :approved { return false }
      if @reports[at] is :waiting and @messages[at] >= 50 { return false }
      @reports[at] = :waiting
      @messages[at] += 1
    }
    :review(milestone, is_accepted) => {
      at = Int(milestone)
      if @days[at] is none or @reports[at] is not :waiting { return false }
      @reports[at] = if is_accepted { :approved } else { :not_sent }
      @messages[at] += 1
    }
    :restart => {
      if @days[0] is none { return false }
      self = Model { today: @today }
    }
    :pass(pause) => @today += pause
  }

  true
}

fn Model.set(edit self, at: Int, to: Int?) -> Bool {
  var days = copy @days
  days[at] = to
  for later in 1..3 {
    number = days[later] else continue
    if (days[later - 1] else return false) > number { return false }
  }

  if @reports[at] is :approved { return false }
  @days = days
  true
}

fn Model.due(self, at: Int) -> Int? { (try @days[at]) + days_allowed[at] }

fn Model.days_late(self, at: Int) -> Int {
  if @reports[at] is :not_sent and @due(at) is some(due) { max(0, @today - due) } else { 0 }
}

fn date_of(number: Int) -> Date { march(1).plus_days(number) else panic("it's in 2027") }

type Garden { learner: TestClient, mentor: TestClient, id: Text }

// Returns whether the server allowed the step.
fn Garden.apply(edit self, step: Step, today: Int) -> Bool {
  {
    match step {
      :set_date(milestone, offset) => record(@learner, @id, milestone, date_of(today + offset))
      :clear(milestone) => record(@learner, @id, milestone, none)
      :report(milestone) => hand_in(@learner, @id, titles[Int(milestone)])
      :review(milestone, is_accepted) => return @review(titles[Int(milestone)], is_accepted)
      :restart => @id = @learner.send(Server.endings.start_again(@id, ""))
      :pass(pause) => @come_back_after(pause)
    }
  } catch refusal {
    expect refusal.kind is :invalid
    return false
  }

  true
}

// A season is longer than a session, so both sign in again.
fn Garden.come_back_after(edit self, pause: Pause) {
  move_clock(pause * day)
  @learner = signed_in("ann")
  @mentor = signed_in("admin")
}

fn Garden.review(self, title: Str, is_accepted: Bool) -> Bool {
  shown = @mentor.send(Server.sowings.one(@id))
  if shown.summary.assignments.any(it => it.task.title == title and it.progress is :unreported) {
    return false
  }

  seen = as_seen(@mentor, @id, title)
  @mentor.send(
    Server.reviews.decide(seen, if is_accepted { :accept } else { :send_back }, "Noted.")
  )
  true
}

fn Garden.compare_with(self, model: Model) {
  shown = @learner.send(Server.sowings.one(@id))
  for at, it in shown.summary.assignments {
    expect it.due == model.due(at).map(number => date_of(number))
    expect (it.status is :late) == (model.days_late(at) > 0)
    expect shown.milestones[at].is_locked == (model.reports[at] is :approved)
  }

  growing = @mentor.send(Server.roster.overview()).growing
  expect growing.size == 1
    and growing[0].days_behind == [0, 1, 2].map(at => model.days_late(at)).max()
}

// Random steps seldom get far by themselves, so each run may begin partway through the season.
const opening: List<Step> = [
  :set_date(:sown, -12),
  :report(:sown),
  :set_date(:sprouted, -8),
  :report(:sprouted),
  :set_date(:flowered, -2),
  :review(:sprouted, true),
]

type HeadStart = Int where 0 <= it <= 6

test "the server agrees with a plain model of the brief" (head_start: HeadStart, steps: List<Step>)
    with scenarios {
  set_time_limit(5m)
  play(() => {
    (mentor, learner) = (signed_in("admin"), joined("ann"))
    id = learner.send(Server.sowings.start(open_beans(mentor)))
    var garden = Garden { learner, mentor, id }, model = Model {}
    for step in opening[..head_start] + steps {
      expect garden.apply(step, model.today) == model.apply(step)
      garden.compare_with(model)
    }
  })
}
