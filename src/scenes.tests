// The helpers that scenes share. One that a single file uses stays in that file, and those for
// accounts are where Stet's guide has them, in account.tests and people.tests.
//
// A scene begins on Monday, March 1, 2027.
import calls { Edit, Seen }
import codec
import test_tabs { BrowserTab, css }
import time { Date }
import server/scenarios { TestClient }
import ../share/course { Advice, CropDetails, DayRange, Task, UsualTimes }
import ../share/milestones { Milestone, february, march }
import ../share/reporting { Note }
import ./crops { CropTask }
import ./endings
import ./examples
import ./extensions
import ./garden { Settings }
import ./reports
import ./reviews
import ./roster
import ./sowings
import ./tasks
import ./threads { Submission }

// ## The garden and its crops

pub fn set_zone(admin: TestClient, zone: Str) {
  saved = admin.send(Server.garden.settings())
  _ = admin.send(Server.garden.update(Edit.of(saved, Settings { ..saved, zone: Text(zone) })))
}

// The example crop. The course has to be empty.
pub fn open_bush_beans(mentor: TestClient) -> Text {
  mentor.send(Server.examples.add())
  id = copy mentor.send(Server.crops.list())[0].id
  mentor.send(Server.crops.set_open(id, true))
  id
}

// Its first tasks, which are due 1 day after sowing, and 3 and 10 days after sprouting.
pub const water = "Water in and label the row"
pub const slugs = "Check for slugs"
pub const thin = "Thin the seedlings"

// Writes a crop and its tasks, opens it, and returns its id.
pub fn open_crop(mentor: TestClient, details: CropDetails, course: [Task]) -> Text {
  id = mentor.send(Server.crops.add(details))
  for task in course { mentor.send(Server.tasks.add(id, task)) }
  mentor.send(Server.crops.set_open(id, true))
  id
}

// A plainer crop, with no usual times. Its tasks are written out of order on purpose.
pub fn open_beans(mentor: TestClient) -> Text {
  open_crop(mentor, CropDetails { name: "Beans", about: "" }, [
    Task { title: "Thin", milestone: :sprouted, days_after: 10, instructions: "Leave 10 cm." },
    Task { title: "Pick", milestone: :flowered, days_after: 14, instructions: "" },
    Task { title: "Water", milestone: :sown, days_after: 2, instructions: "" },
  ])
}

// A crop of any size, whose tasks are all alike.
pub fn open_weedy_beans(mentor: TestClient, task_count: Size, instructions: Advice = "") -> Text {
  weeding = Task { title: "Weed", instructions }
  open_crop(mentor, CropDetails { name: "Beans", about: "" }, List.filled(task_count, weeding))
}

// Its only task follows sowing.
pub fn open_radishes(mentor: TestClient) -> Text {
  weeding = Task { title: "Weed", days_after: 5, instructions: "" }
  open_crop(mentor, CropDetails { name: "Radishes", kind: :roots, about: "" }, [weeding])
}

// Its only task follows sprouting.
pub fn open_cress(mentor: TestClient) -> Text {
  cutting = Task { title: "Cut", milestone: :sprouted, days_after: 5, instructions: "" }
  id = open_crop(mentor, CropDetails { name: "Cress", kind: :leaves, about: "" }, [cutting])
  set_usual_times(mentor, id, DayRange { first: 2, last: 4 }, DayRange { first: 20, last: 30 })
  id
}

pub fn set_usual_times(mentor: TestClient, id: Str, to_sprout: DayRange?, to_flower: DayRange?) {
  seen = mentor.send(Server.crops.one(id)).details
  usual_times = UsualTimes { to_sprout, to_flower }
  _ = mentor.send(Server.crops.update(id, Edit.of(seen, CropDetails { ..seen, usual_times })))
}

pub fn task_named(mentor: TestClient, crop_id: Str, title: Str) -> CropTask {
  crop = mentor.send(Server.crops.one(crop_id))
  copy (crop.tasks.first_where(it => it.task.title == title) else panic("no such task"))
}

pub fn remove_task(mentor: TestClient, crop_id: Str, title: Str) {
  mentor.send(Server.tasks.remove(crop_id, Seen.of(task_named(mentor, crop_id, title))))
}

// ## Steps on a sowing

pub fn record(learner: TestClient, id: Str, milestone: Milestone, date: Date?) {
  seen = learner.send(Server.sowings.one(id)).summary.dates.on(milestone)
  _ = learner.send(Server.sowings.set_date(id, milestone, Edit.of(seen, date)))
}

pub fn task_id(client: TestClient, id: Str, title: Str) -> Text {
  all = client.send(Server.sowings.one(id)).summary.assignments
  copy (all.first_where(it => it.task.title == title) else panic("no such task")).task_id
}

pub fn hand_in(learner: TestClient, id: Str, title: Str, note: Note = "Done.") {
  learner.send(Server.reports.send(id, task_id(learner, id, title), note, none))
}

// A picture of one pixel.
pub fn photo() -> calls.Upload<10_000_000> {
  png = "iVBORw0KGgoAAAANSUhEUgAAAAEAAAABCAYAAAAfFcSJAAAADUlEQVR42mNk+M9QDwADhgGAWjR9awAAAABJRU5ErkJggg=="
  bytes = codec.from_base64(png) else panic("that's base64")
  calls.Upload { client_file_name: "row.png", client_content_type: "image/png", bytes }
}

pub fn as_seen(client: TestClient, id: Str, title: Str) -> Seen<Submission> {
  wanted = task_id(client, id, title)
  all = client.send(Server.sowings.one(id)).threads.map(it => it.submission)
  Seen.of(all.first_where(it => it.task_id == wanted) else panic("it hasn't been reported on"))
}

pub fn accept(mentor: TestClient, id: Str, title: Str) {
  mentor.send(Server.reviews.decide(as_seen(mentor, id, title), :accept, ""))
}

// `was` is the day that the mentor has seen, if there's one to replace.
pub fn give(mentor: TestClient, id: Str, title: Str, until: Date?, was: Date? = none) {
  _ = mentor.send(Server.extensions.set(id, task_id(mentor, id, title), Edit.of(was, until)))
}

// ## Sowings that are under way
//
// Each of these starts a crop, and returns the sowing's id.

pub fn sown_on(learner: TestClient, crop_id: Str, date: Date?) -> Text {
  id = learner.send(Server.sowings.start(crop_id))
  record(learner, id, :sown, date)
  id
}

pub fn sprouted_on(learner: TestClient, crop_id: Str, sown: Date?, date: Date?) -> Text {
  id = sown_on(learner, crop_id, sown)
  record(learner, id, :sprouted, date)
  id
}

// For the plain beans, Water was then due on February 12, and Thin on the 27th.
pub fn sprouted(learner: TestClient, crop_id: Str) -> Text {
  sprouted_on(learner, crop_id, february(10), february(17))
}

// Bush beans with their first task accepted, so that nothing is due.
pub fn watered(learner: TestClient, mentor: TestClient, beans: Str, sown: Date) -> Text {
  id = sown_on(learner, beans, sown)
  hand_in(learner, id, water)
  accept(mentor, id, water)
  id
}

// Cress that sprouted in January, with its task handed in.
pub fn cut_cress(learner: TestClient, cress: Str) -> Text {
  id = sprouted_on(learner, cress, Date.of(2027, 1, 1), Date.of(2027, 1, 4))
  hand_in(learner, id, "Cut")
  id
}

// Plain beans with every task accepted.
pub fn completed(learner: TestClient, mentor: TestClient, beans: Str) -> Text {
  id = sprouted(learner, beans)
  record(learner, id, :flowered, march(1))
  for title in ["Water", "Thin", "Pick"] {
    hand_in(learner, id, title)
    expect learner.send(Server.endings.finish(id, "")) fails e and e.kind is :invalid
    accept(mentor, id, title)
  }

  id
}

// ## Reading back

pub fn texts_at(client: TestClient, address: Str, selector: Str) -> List<Text> {
  tab = client.open_tab(address)
  found = tab.texts(css(selector))
  tab.close()
  found
}

pub fn badges(tab: BrowserTab) -> List<Text> { tab.texts(css(".task-head > .badge")) }

pub fn forecasts_on(client: TestClient, id: Str) -> List<Text> {
  texts_at(client, "/sowings/{id}", ".forecast")
}

pub fn on_day(tab: BrowserTab, date: Str) -> List<Text> {
  tab.texts(css(`time[datetime="` + date + `"] ~ a`))
}

// What Learners says under "Behind by", and its counts of people behind and people stalled.
pub fn standings_on_page(mentor: TestClient) -> (List<Text>, List<Text>) {
  tab = mentor.open_tab("/learners")
  rows = tab.texts(css("tbody tr > :nth-child(5) .standing > *"))
  counts = tab.texts(css(".stats dd"))
  tab.close()
  (rows, [counts[1], counts[2]])
}

// Each growing sowing's, by its learner's name. This needs no tab.
pub fn days_behind_on_server(mentor: TestClient) -> List<Int> {
  mentor.send(Server.roster.overview()).growing.map(it => it.days_behind)
}

pub fn learners_waiting(mentor: TestClient) -> List<Text> {
  mentor.send(Server.reviews.queue()).reports.map(it => it.learner)
}
