import calls { Edit }
import test_tabs { BrowserTab, css }
import server/scenarios { day, move_clock }
import ../share/course { CropDetails, CropName }
import ../share/milestones { february, march }
import ./account { joined, signed_in }
import ./crops
import ./endings
import ./main { play }
import ./scenes {
  hand_in, on_day, open_beans, open_bush_beans, open_cress, record, slugs, sown_on, sprouted,
  sprouted_on, texts_at, thin, water, watered,
}

with scenarios

test "a calendar follows its owner's plot, and nobody else's" with test_tabs {
  play(() => {
    (ann, beans) = (joined("ann"), open_beans(signed_in("admin")))
    _ = sprouted(joined("bo"), beans)
    id = sprouted(ann, beans)
    record(ann, id, :sprouted, february(24))

    tab = ann.open_tab("/calendar")
    expect tab.texts(css("h1")) == ["March 2027"] and tab.texts(css("[aria-current=date]")) == ["1"]
    expect tab.texts(css(".entry")) == ["Thin"] and on_day(tab, "2027-03-06") == ["Thin"]
    expect tab.texts(css(".agenda .badge")) == ["Due in 5 days", "17 days late"]
    expect tab.texts(css(".undated small")) == ["Beans · 14 days after flowering"]

    tab.click("Previous month")
    expect tab.texts(css(".entry")) == ["Beans sown", "Water", "Beans sprouted"]
    expect tab.texts(css(".when")) == ["Wed, Feb 10", "Fri, Feb 12", "Wed, Feb 24"]
    expect on_day(tab, "2027-02-12") == ["Water"] and tab.texts(css(".entry.late")) == ["Water"]

    record(ann, id, :flowered, march(1))
    tab.visit("/calendar")
    tab.reload()
    expect on_day(tab, "2027-03-15") == ["Pick"] and tab.count(css(".undated")) == 0
  })
}

test "a month also lists what's still owed from before it, oldest first" with test_tabs {
  play(() => {
    ann = joined("ann")
    id = sprouted_on(ann, open_bush_beans(signed_in("admin")), february(8), february(17))
    owed = ".agenda h2:nth-of-type(2), .agenda h2:nth-of-type(2) + ul a"
    expect texts_at(ann, "/calendar", owed) == ["Still owed from before", water, slugs, thin]
    expect texts_at(ann, "/calendar?month=2027-02", ".agenda h2") == ["In February"]
    hand_in(ann, id, water)
    expect texts_at(ann, "/calendar", owed) == ["Still owed from before", slugs, thin]
  })
}

test "a month begins under its own weekday" with test_tabs {
  play(() => {
    tab = joined("ann").open_tab("/calendar")
    tab.click("Next month")
    expect tab.texts(css(".weekday"))[..4] == ["Mon", "Tue", "Wed", "Thu"]
    expect tab.texts(css(".day time"))[..4] == ["29", "30", "31", "1"]
    expect tab.is_visible("Nothing falls in this month.")
  })
}

test "a restart takes the old deadlines off the calendar, and leaves what happened" {
  play(() => {
    ann = joined("ann")
    _ = ann.send(Server.endings.start_again(sprouted(ann, open_beans(signed_in("admin"))), ""))
    calendar = ann.send(Server.calendar.mine())
    expect calendar.entries.map(it => it.title) == ["Beans sown", "Beans sprouted"]
    expect calendar.undated.map(it => it.title) == ["Water", "Thin", "Pick"]
  })
}

test "a mentor's calendar has what each learner still owes" with test_tabs {
  play(() => {
    admin = signed_in("admin")
    beans = open_beans(admin)
    for name in ["ann", "bo", "cy", "di", "ed"] {
      learner = joined(name)
      id = sprouted(learner, beans)
      if name == "ann" { hand_in(learner, id, "Thin") }
    }

    tab = admin.open_tab("/calendar?month=2027-02")
    expect on_day(tab, "2027-02-27") == ["bo: Thin", "cy: Thin", "di: Thin", "+1"]
    expect tab.count(css(".agenda li")) == 9
  })
}

test "the file for a calendar app has just what's still owed" with test_tabs {
  play(() => {
    ann = joined("ann")
    id = sprouted(ann, open_beans(signed_in("admin")))
    hand_in(ann, id, "Water")
    tab = ann.open_tab("/calendar")
    tab.click("Download my deadlines")
    file = tab.downloads()[0].text()
    wanted = file.lines().filter(line => line.starts_with("DTSTART") or line.starts_with("SUMMARY"))
    expect wanted.map(line => line.trim()) == ["DTSTART;VALUE=DATE:20270227", "SUMMARY:Beans: Thin"]
  })
}

test "a mentor's own deadlines show once, and are all that they download" with test_tabs {
  play(() => {
    admin = signed_in("admin")
    beans = open_beans(admin)
    _ = (sprouted(admin, beans), sprouted(joined("ann"), beans))
    tab = admin.open_tab("/calendar?month=2027-02")
    expect on_day(tab, "2027-02-27") == ["Thin", "ann: Thin"]
    tab.click("Download my deadlines")
    expect tab.downloads()[0].text().lines().count(line => line.starts_with("SUMMARY")) == 2
  })
}

// ## Forecasts

// The day and the words of each forecast that's listed for these months.
fn listed_forecasts(tab: BrowserTab, months: [Str]) -> List<Text> {
  var found = List<Text>()
  for month in months {
    tab.visit("/calendar?month={month}")
    found.append(tab.texts(css(".agenda li:has(.forecast)")))
  }

  found
}

test "a learner's calendar has each forecast on its first day, until the sowing stalls"
    with test_tabs {
  play(() => {
    (admin, ann) = (signed_in("admin"), joined("ann"))
    _ = watered(ann, admin, open_bush_beans(admin), february(26))
    tab = ann.open_tab("/calendar")
    expect on_day(tab, "2027-03-05") == ["Expected: Bush beans sprouting"]
    expect on_day(tab, "2027-03-08") == ["Likely: Check for slugs"]
    expect tab.count(css(".entry")) == 3 and tab.count(css(".entry.forecast")) == 3
    expect listed_forecasts(tab, ["2027-03", "2027-04", "2027-05"]) == [
      "Fri, Mar 5 Bush beans sprouting Expected Mar 5 to Mar 12",
      "Mon, Mar 8 Check for slugs Bush beans Likely due Mar 8 to Mar 15",
      "Mon, Mar 15 Thin the seedlings Bush beans Likely due Mar 15 to Mar 22",
      "Fri, Apr 9 Bush beans flowering Expected Apr 9 to May 1",
      "Tue, Apr 13 Water deeply and mulch Bush beans Likely due Apr 13 to May 5",
      "Tue, Apr 27 Pick the first pods Bush beans Likely due Apr 27 to May 19",
    ]

    expect not tab.is_visible("Download my deadlines")
    expect admin.send(Server.calendar.mine()).entries.is_empty()
    move_clock(12 * day)
    expect listed_forecasts(tab, ["2027-03", "2027-04"]).is_empty()
  })
}

test "forecasts come after a day's deadlines, and stay out of the download" with test_tabs {
  play(() => {
    (admin, ann) = (signed_in("admin"), joined("ann"))
    beans = open_beans(admin)
    _ = (sown_on(admin, open_cress(admin), march(1)), sown_on(admin, beans, march(1)))
    _ = sown_on(ann, beans, march(1))
    tab = admin.open_tab("/calendar")
    expect on_day(tab, "2027-03-03") == ["Water", "ann: Water", "Expected: Cress sprouting"]
    tab.click("Download my deadlines")
    titles = tab.downloads()[0].text().lines().filter(line => line.starts_with("SUMMARY"))
    expect titles.map(line => line.trim()) == ["SUMMARY:Beans: Water"]
  })
}

// This needs a layout, so it runs in Chromium.
test "the month grid shows which milestone is expected, however long the crop's name"
    with test_tabs {
  set_time_limit(3m)
  play(() => {
    (admin, eve) = (signed_in("admin"), joined("eve"))
    beans = open_bush_beans(admin)
    _ = sown_on(eve, beans, february(26))
    (tab, chip) = (eve.open_tab("/calendar"), css(`time[datetime="2027-03-05"] ~ a`))
    tab.resize(1280, 800)
    expect tab.texts(chip) == ["Expected: Bush beans sprouting"]
    expect not tab.overflows_horizontally(chip)

    seen = admin.send(Server.crops.one(beans)).details
    name = CropName.of("W".repeat(60)) else panic("that's short enough")
    _ = admin.send(Server.crops.update(beans, Edit.of(seen, CropDetails { ..seen, name })))
    tab.reload()
    expect tab.texts(chip) == ["Expected: {name} sprouting"]
    expect not tab.overflows_horizontally(chip)
  })
}
