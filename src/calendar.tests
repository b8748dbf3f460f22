import test_tabs { BrowserTab, css }
import server/scenarios
import ../share/milestones { march }
import ./account { joined, signed_in }
import ./crops { open_beans }
import ./endings
import ./main { play }
import ./reports { hand_in }
import ./sowings { february, record, sprouted }

with scenarios

fn on_day(tab: BrowserTab, date: Str) -> List<Text> {
  tab.texts(css(`time[datetime="` + date + `"] ~ a`))
}

test "a calendar follows its owner's plot, and nobody else's" with test_tabs {
  play(() => {
    (ann, beans) = (joined("ann"), open_beans(signed_in("admin")))
    _ = sprouted(joined("bo"), beans)
    id = sprouted(ann, beans)
    record(ann, id, :sprouted, february(24))

    tab = ann.open_tab("/calendar")
    expect tab.texts(css("h1")) == ["March 2027"] and tab.texts(css("[aria-current=date]")) == ["1"]
    expect tab.texts(css(".entry")) == ["Thin"] and on_day(tab, "2027-03-06") == ["Thin"]
    expect tab.texts(css(".agenda .badge")) == ["Due in 5 days", "17 days late"]
    expect tab.texts(css(".undated small")) == ["Beans · 14 days after flowering"]

    tab.click("Previous month")
    expect tab.texts(css(".entry")) == ["Beans sown", "Water", "Beans sprouted"]
    expect tab.texts(css(".when")) == ["Wed, Feb 10", "Fri, Feb 12", "Wed, Feb 24"]
    expect on_day(tab, "2027-02-12") == ["Water"] and tab.texts(css(".entry.late")) == ["Water"]

    record(ann, id, :flowered, march(1))
    tab.visit("/calendar")
    tab.reload()
    expect on_day(tab, "2027-03-15") == ["Pick"] and tab.count(css(".undated")) == 0
  })
}

test "a month begins under its own weekday" with test_tabs {
  play(() => {
    tab = joined("ann").open_tab("/calendar")
    tab.click("Next month")
    expect tab.texts(css(".weekday"))[..4] == ["Mon", "Tue", "Wed", "Thu"]
    expect tab.texts(css(".day time"))[..4] == ["29", "30", "31", "1"]
    expect tab.is_visible("Nothing falls in this month.")
  })
}

test "a restart takes the old deadlines off the calendar, and leaves what happened" {
  play(() => {
    ann = joined("ann")
    _ = ann.send(Server.endings.start_again(sprouted(ann, open_beans(signed_in("admin"))), ""))
    calendar = ann.send(Server.calendar.mine())
    expect calendar.entries.map(it => it.title) == ["Beans sown", "Beans sprouted"]
    expect calendar.undated.map(it => it.title) == ["Water", "Thin", "Pick"]
  })
}

test "a mentor's calendar has what each learner still owes" with test_tabs {
  play(() => {
    admin = signed_in("admin")
    beans = open_beans(admin)
    for name in ["ann", "bo", "cy", "di", "ed"] {
      learner = joined(name)
      id = sprouted(learner, beans)
      if name == "ann" { hand_in(learner, id, "Thin") }
    }

    tab = admin.open_tab("/calendar?month=2027-02")
    expect on_day(tab, "2027-02-27") == ["bo: Thin", "cy: Thin", "di: Thin", "+1"]
    expect tab.count(css(".agenda li")) == 9
  })
}

test "the file for a calendar app has just what's still owed" with test_tabs {
  play(() => {
    ann = joined("ann")
    id = sprouted(ann, open_beans(signed_in("admin")))
    hand_in(ann, id, "Water")
    tab = ann.open_tab("/calendar")
    tab.click("Download my deadlines")
    file = tab.downloads()[0].text()
    wanted = file.lines().filter(line => line.starts_with("DTSTART") or line.starts_with("SUMMARY"))
    expect wanted.map(line => line.trim()) == ["DTSTART;VALUE=DATE:20270227", "SUMMARY:Beans: Thin"]
  })
}

test "a mentor's own deadlines show once, and are all that they download" with test_tabs {
  play(() => {
    admin = signed_in("admin")
    beans = open_beans(admin)
    _ = (sprouted(admin, beans), sprouted(joined("ann"), beans))
    tab = admin.open_tab("/calendar?month=2027-02")
    expect on_day(tab, "2027-02-27") == ["Thin", "ann: Thin"]
    tab.click("Download my deadlines")
    expect tab.downloads()[0].text().lines().count(line => line.starts_with("SUMMARY")) == 2
  })
}
