// A milestone's day that's about a year away would pass for a near one, if it had no year.
import test_tabs
import time { Date }
import server/scenarios
import ../share/milestones { march }
import ./account { joined, signed_in }
import ./examples { open_bush_beans }
import ./main { play }
import ./outlook { sown_on, texts_at }
import ./reports { hand_in }
import ./sowings { february, record }

with scenarios, test_tabs

const water = "Water in and label the row"

test "a day of sowing from last year has its year on the card, the sowing and the mentor's form" {
  play(() => {
    (mo, ann) = (signed_in("admin"), joined("ann"))
    id = sown_on(ann, open_bush_beans(mo), Date.of(2026, 3, 5))
    expect texts_at(ann, "/plot", ".track small") == ["Mar 5, 2026", "not yet", "not yet"]

    record(ann, id, :sown, february(28))
    hand_in(ann, id, water)
    for desk in [mo.open_tab("/reports"), mo.open_tab("/sowings/{id}")] {
      expect desk.is_visible("The day of sowing was changed from Mar 5, 2026 to Feb 28.")
    }

    expect texts_at(mo, "/sowings/{id}", ".stage-head p")[0]
      == "Sun, Feb 28 · yesterday · changed from Mar 5, 2026"
  })
}

test "an earlier day has its year from 301 days away, and not at 300" {
  play(() => {
    (bo, cy, beans) = (joined("bo"), joined("cy"), open_bush_beans(signed_in("admin")))
    bos = sown_on(bo, beans, Date.of(2026, 5, 4))
    for date in [Date.of(2026, 5, 5), some(march(1))] { record(bo, bos, :sown, date) }
    expect texts_at(bo, "/sowings/{bos}", ".stage-head p")[0]
      == "Mon, Mar 1 · today · changed from May 4, 2026 and May 5"

    cys = sown_on(cy, beans, february(17))
    record(cy, cys, :sown, february(25))
    expect texts_at(cy, "/sowings/{cys}", ".stage-head p")[0]
      == "Thu, Feb 25 · 4 days ago · changed from Feb 17"
  })
}
