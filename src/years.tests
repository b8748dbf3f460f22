// A milestone's day that's about a year away would pass for a near one, if it had no year.
import test_tabs { css }
import time { Date }
import server/scenarios { day, move_clock }
import ../share/milestones { february, march }
import ./account { joined, signed_in }
import ./main { play }
import ./scenes { hand_in, open_bush_beans, record, sown_on, sprouted_on, texts_at, water }

with scenarios, test_tabs

test "a day of sowing from last year has its year on the card, the sowing and the mentor's form" {
  play(() => {
    (mo, ann) = (signed_in("admin"), joined("ann"))
    id = sown_on(ann, open_bush_beans(mo), Date.of(2026, 3, 5))
    expect texts_at(ann, "/plot", ".track small") == ["Mar 5, 2026", "not yet", "not yet"]

    record(ann, id, :sown, february(28))
    hand_in(ann, id, water)
    for desk in [mo.open_tab("/reports"), mo.open_tab("/sowings/{id}")] {
      expect desk.is_visible("The day of sowing was changed from Mar 5, 2026 to Feb 28.")
    }

    expect texts_at(mo, "/sowings/{id}", ".stage-head p")[0]
      == "Sun, Feb 28 · yesterday · changed from Mar 5, 2026"
  })
}

test "an earlier day has its year from 301 days away, and not at 300" {
  play(() => {
    (bo, cy, beans) = (joined("bo"), joined("cy"), open_bush_beans(signed_in("admin")))
    bos = sown_on(bo, beans, Date.of(2026, 5, 4))
    for date in [Date.of(2026, 5, 5), some(march(1))] { record(bo, bos, :sown, date) }
    expect texts_at(bo, "/sowings/{bos}", ".stage-head p")[0]
      == "Mon, Mar 1 · today · changed from May 4, 2026 and May 5"

    cys = sown_on(cy, beans, february(17))
    record(cy, cys, :sown, february(25))
    expect texts_at(cy, "/sowings/{cys}", ".stage-head p")[0]
      == "Thu, Feb 25 · 4 days ago · changed from Feb 17"
  })
}

test "a deadline has its year in another year, and a forecast only if it's far away" {
  play(() => {
    move_clock(302 * day)  // to December 28
    (ann, bo, beans) = (joined("ann"), joined("bo"), open_bush_beans(signed_in("admin")))
    anns = ann.open_tab("/sowings/{sown_on(ann, beans, Date.of(2027, 1, 4))}")
    expect anns.texts(css(".stage-head p"))[0] == "Jan 4, 2027 · 358 days ago"
    expect anns.is_visible("1 day after sowing · by Tue, Jan 5")
    anns.visit("/calendar?month=2027-01")
    expect anns.texts(css(".when")) == ["Jan 4, 2027", "Tue, Jan 5"]

    id = sprouted_on(bo, beans, Date.of(2027, 12, 20), Date.of(2027, 12, 27))
    bos = bo.open_tab("/sowings/{id}")
    expect bos.is_visible("10 days after sprouting · by Jan 6, 2028")
    expect bos.texts(css(".stage-head .forecast")) == ["Expected Jan 31 to Feb 15"]
  })
}

// ## Any day, on every screen

type DaysLater = Int where 0 <= it <= 364
type DaysAgo = Int where 0 <= it <= 365

fn bare(date: Date) -> Text {
  months = ["Jan", "Feb", "Mar", "Apr", "May", "Jun", "Jul", "Aug", "Sep", "Oct", "Nov", "Dec"]
  "{months[date.month - 1]} {date.day}"
}

fn short(date: Date, today: Date) -> Text {
  if time.days_between(date, today) > 300 { "{bare(date)}, {date.year}" } else { bare(date) }
}

// Where a day has its weekday, it has always had its year instead if that isn't this one.
fn long(date: Date, today: Date) -> Text {
  if date.year != today.year or time.days_between(date, today) > 300 {
    return "{bare(date)}, {date.year}"
  }

  "{["Mon", "Tue", "Wed", "Thu", "Fri", "Sat", "Sun"][date.weekday() - 1]}, {bare(date)}"
}

fn days_from(date: Date, days: Int) -> Date { date.plus_days(days) else panic("it's near 2027") }

// Ann moves her day of sowing, and each screen that shows either day is read back.
fn check_screens(later: DaysLater, first_ago: DaysAgo, then_ago: DaysAgo) {
  move_clock(later * day)
  today = days_from(march(1), later)
  (was, sown) = (days_from(today, -first_ago), days_from(today, -then_ago))
  (mo, ann) = (signed_in("admin"), joined("ann"))
  id = sown_on(ann, open_bush_beans(mo), was)
  record(ann, id, :sown, sown)
  hand_in(ann, id, water)

  expect texts_at(ann, "/plot", ".track small")[0] == short(sown, today)
  expect texts_at(ann, "/calendar?month={sown.year_month()}", "#day-{sown}") == [long(sown, today)]
  line = texts_at(ann, "/sowings/{id}", ".stage-head p")[0]
  expect line.starts_with("{long(sown, today)} · ")
  expect line.ends_with("changed from {short(was, today)}") == (was != sown)

  change = "from {short(was, today)} to {short(sown, today)}"
  expect texts_at(mo, "/learners", ".standing small").has("Sowing moved {change}") == (was < sown)
  for desk in [mo.open_tab("/reports"), mo.open_tab("/sowings/{id}")] {
    expect desk.is_visible("The day of sowing was changed {change}.") == (was != sown)
    desk.click("Accept {water} by ann")
    expect desk.is_visible("This is final, and locks their day of sowing at {long(sown, today)}.")
  }
}

test "wherever a milestone's day is shown, it has its year if it's over 300 days away" (
  later: DaysLater,
  first_ago: DaysAgo,
  then_ago: DaysAgo,
) {
  set_time_limit(2m)
  play(() => check_screens(later, first_ago, then_ago))
}

test "in December, that goes for a day in January of the same year" {
  set_time_limit(2m)
  (first_ago, then_ago): (DaysAgo, DaysAgo) = each((301, 300), (300, 301))
  play(() => check_screens(290, first_ago, then_ago))
}
