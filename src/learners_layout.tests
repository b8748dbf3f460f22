// These need a layout, so they run in Chromium.
import calls { Edit }
import test_tabs { BrowserTab, css }
import server/scenarios { TestClient }
import ../share/course { CropDetails, CropName }
import ./account { UserName, joined, signed_in }
import ./crops
import ./examples { open_bush_beans }
import ./main { play }
import ./outlook { sown_on }
import ./sowings { february }

with scenarios, test_tabs

fn rename(person: TestClient, name: UserName) {
  _ = person.send(Server.account.rename(Edit.of(person.send(Server.account.me()).name, name)))
}

fn rename_crop(mentor: TestClient, id: Str, name: CropName) {
  seen = mentor.send(Server.crops.one(id)).details
  _ = mentor.send(Server.crops.update(id, Edit.of(seen, CropDetails { ..seen, name })))
}

// Nothing scrolls sideways, and nothing in the table is cut off or spills out of its cell.
fn expect_all_in_view(tab: BrowserTab, width: Int) {
  tab.resize(width, 800)
  for cell in tab.bounding_boxes(css("tbody tr > *")) {
    expect cell.x >= 0.0 and cell.x + cell.width <= F64(width)
  }

  expect not tab.overflows_horizontally(css("html, :has(> table), tbody, tbody *"))
}

test "long names leave the days behind and the late tasks in view" {
  set_time_limit(3m)
  play(() => {
    (mo, maria, bo) = (signed_in("admin"), joined("maria"), joined("bo"))
    beans = open_bush_beans(mo)
    rename_crop(mo, beans, "Climbing French beans (spring course, raised beds)")
    rename(maria, "María del Carmen Fernández Gutiérrez")
    _ = (sown_on(maria, beans, february(8)), sown_on(bo, beans, february(20)))

    tab = mo.open_tab("/learners")
    for width in [1024, 320, 768, 1280] {
      expect_all_in_view(tab, width)
      expect tab.texts(css(".standing > .badge")) == ["20 days", "8 days"]
      expect tab.texts(css("tbody tr > :nth-child(6)"))
        == List.filled(2, Text("Water in and label the row"))
    }
  })
}
