// These need a layout, so they run in Chromium.
import calls { Edit }
import test_tabs { BrowserTab, css }
import time
import server/scenarios { TestClient }
import ../share/course { CropDetails, CropName, Task }
import ../share/milestones { february }
import ./account { UserName, joined, signed_in }
import ./crops
import ./endings
import ./garden
import ./main { play }
import ./scenes { hand_in, open_bush_beans, record, sown_on, water }
import ./tasks

with scenarios, test_tabs

fn rename(person: TestClient, name: UserName) {
  _ = person.send(Server.account.rename(Edit.of(person.send(Server.account.me()).name, name)))
}

fn rename_crop(mentor: TestClient, id: Str, name: CropName) {
  seen = mentor.send(Server.crops.one(id)).details
  _ = mentor.send(Server.crops.update(id, Edit.of(seen, CropDetails { ..seen, name })))
}

// Nothing scrolls sideways, and nothing in the table is cut off or spills out of its cell.
fn expect_all_in_view(tab: BrowserTab, width: Int) {
  tab.resize(width, 800)
  for cell in tab.bounding_boxes(css("tbody tr > *")) {
    expect cell.x >= 0.0 and cell.x + cell.width <= F64(width)
  }

  expect not tab.overflows_horizontally(css("html, :has(> table), tbody, tbody *"))
}

test "long names leave the days behind and the late tasks in view" {
  set_time_limit(3m)
  play(() => {
    (mo, maria, bo) = (signed_in("admin"), joined("maria"), joined("bo"))
    beans = open_bush_beans(mo)
    rename_crop(mo, beans, "Climbing French beans (spring course, raised beds)")
    rename(maria, "María del Carmen Fernández Gutiérrez")
    _ = (sown_on(maria, beans, february(8)), sown_on(bo, beans, february(20)))

    tab = mo.open_tab("/learners")
    for width in [1024, 320, 768, 1280] {
      expect_all_in_view(tab, width)
      expect tab.texts(css(".standing > .badge")) == ["20 days", "8 days"]
      expect tab.texts(css("tbody tr > :nth-child(6)")) == List.filled(2, Text(water))
    }
  })
}

// ## Any names

// Lines can break between words, nowhere, or between any two characters.
const letterings: List<Text> = ["Wwwwwwwww ", "W", "🌱"]

fn filled(lettering: Str, length: Size) -> Text {
  "{lettering.repeat((length - 1) / lettering.char_count())}".pad_end(length, fill: 'W')
}

// The page changes its layout at 640 and just after 768.
const widths: List<Int> = [320, 390, 639, 640, 768, 769, 900, 1024, 1280, 1920]

// The columns have the least room at the first width at which the rows are no longer cards.
fn narrowest_table(tab: BrowserTab) -> Int {
  var cards = 320, columns = 1280
  while columns - cards > 1 {
    width = (cards + columns) / 2
    tab.resize(width, 800)
    cells = tab.bounding_boxes(css("tbody tr:first-child > *"))
    if cells[1].y == cells[2].y { columns = width } else { cards = width }
  }

  columns
}

type Long = learner | crop | task | note | mentor | garden

test "whichever texts are as long as they may be, all of Learners is in view at every width" {
  set_time_limit(5m)
  lettering = each(letterings)
  long: List<Long> = each([Long.learner], [Long.crop], [Long.task, Long.note], Long.all)
  play(() => {
    (mo, ann, bo, cy) = (signed_in("admin"), joined("ann"), joined("bo"), joined("cy"))
    beans = open_bush_beans(mo)
    if long.has(:learner) {
      for person in [ann, cy] { rename(person, filled(lettering, 100)) }
    }

    if long.has(:mentor) { rename(mo, filled(lettering, 100)) }
    if long.has(:crop) { rename_crop(mo, beans, filled(lettering, 60)) }
    if long.has(:task) {
      mo.send(Server.tasks.add(beans, Task { title: filled(lettering, 80), instructions: "" }))
    }

    if long.has(:garden) {
      seen = mo.send(Server.garden.settings())
      named = garden.Settings { ..seen, name: filled(lettering, 40) }
      _ = mo.send(Server.garden.update(Edit.of(seen, named)))
    }

    note: Text = if long.has(:note) { filled(lettering, 2_000) } else { "Rotted." }
    second = ann.send(Server.endings.start_again(sown_on(ann, beans, february(1)), note))
    record(ann, second, :sown, time.Date.of(2026, 3, 5))
    record(ann, second, :sown, february(8))
    bos = sown_on(bo, beans, february(20))
    record(bo, bos, :sown, february(28))
    hand_in(bo, bos, water)  // The count of reports widens the top bar.

    tab = mo.open_tab("/learners")
    for (group, column_count) in [("Growing (2)", 6), ("Ended (1)", 5)] {
      tab.click(group)
      for width in widths + [narrowest_table(tab)] {
        expect_all_in_view(tab, width)
        cells = tab.bounding_boxes(css("tbody tr:first-child > *"))
        expect cells.size == column_count
        expect cells.all(it => it.width >= 64.0)  // A column that's a letter wide can't be read.
      }
    }

    tab.click("Not started (1)")
    for width in widths {
      tab.resize(width, 800)
      expect not tab.overflows_horizontally(css("html, .list, .list *"))
    }
  })
}
