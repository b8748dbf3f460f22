import test_tabs { css }
import server/scenarios { TestClient, day, move_clock }
import ../share/course { DayRange }
import ../share/milestones { february, march }
import ./account { joined, signed_in }
import ./endings
import ./main { play }
import ./people { id_of, invited }
import ./scenes {
  accept, completed, cut_cress, days_behind_on_server, forecasts_on, hand_in, open_beans,
  open_bush_beans, open_cress, open_radishes, record, set_usual_times, set_zone, slugs, sown_on,
  sprouted, standings_on_page, texts_at, watered,
}
import ./sowings

with scenarios

test "a mentor sees who is behind, furthest first, and with what" with test_tabs {
  play(() => {
    (admin, ann, bo, cy) = (signed_in("admin"), joined("ann"), joined("bo"), joined("cy"))
    (beans, radishes) = (open_beans(admin), open_radishes(admin))
    anns = sprouted(ann, beans)
    for title in ["Water", "Thin"] { hand_in(ann, anns, title) }
    accept(admin, anns, "Water")
    _ = sprouted(bo, beans)
    record(bo, bo.send(Server.sowings.start(radishes)), :sown, february(23))
    _ = cy.send(Server.endings.start_again(sprouted(cy, beans), "Slugs."))
    move_clock(2 * day)

    tab = admin.open_tab("/")
    expect tab.texts(css(".stats dd")) == ["3", "1", "0", "0"]
    expect tab.texts(css("tbody .row-link")) == ["bo", "bo", "ann", "cy"]
    expect cells(tab, 2) == ["Beans", "Radishes", "Beans", "Beans · attempt 2"]
    expect cells(tab, 3) == [
      "Sprouted 14 days ago",
      "Sown 8 days ago",
      "Sprouted 14 days ago",
      "Not sown after 2 days",
    ]
    expect cells(tab, 4) == ["0 of 3", "0 of 1", "1 of 3", "0 of 3"]
    expect cells(tab, 5) == ["19 days", "3 days", "On track", "On track"]
    expect cells(tab, 6) == ["Water, Thin", "Weed", "", ""]
    tab.click("cy")
    expect tab.texts(css("h1")) == ["cy: Beans"]
  })
}

fn cells(tab: test_tabs.BrowserTab, column: Int) -> List<Text> {
  tab.texts(css("tbody tr > :nth-child({column})"))
}

test "a mentor sees what has ended and who hasn't begun, but not those who have left"
    with test_tabs {
  play(() => {
    (admin, ann, _, (leaver, leaver_id)) =
      (signed_in("admin"), joined("ann"), joined("bo"), invited("cy"))
    beans = open_beans(admin)
    ann.send(Server.endings.finish(completed(ann, admin, beans), "Two kilos."))
    _ = sprouted(leaver, beans)
    admin.send(Server.people.set_disabled(leaver_id, true))

    tab = admin.open_tab("/learners")
    expect tab.texts(css(".stats dd")) == ["0", "0", "0", "1"]
      and tab.is_visible("Nobody is growing anything yet.")
    tab.click("Ended (1)")
    expect cells(tab, 3) == ["Finished"] and cells(tab, 5) == ["Two kilos."]
    tab.click("Not started (1)")
    expect tab.texts(css(".list li > div")) == ["bo"]
  })
}

fn people_behind_on_server(mentor: TestClient) -> Int {
  mentor.send(Server.roster.overview()).learners_behind
}

test "a learner falls behind at the garden's midnight, and not before" {
  play(() => {
    (admin, ann) = (signed_in("admin"), joined("ann"))
    set_zone(admin, "America/Los_Angeles")
    record(ann, ann.send(Server.sowings.start(open_radishes(admin))), :sown, february(24))

    // It's just after 01:00 on March 1 there, which is the last day for weeding.
    move_clock(22h)
    expect people_behind_on_server(admin) == 0
    move_clock(1h)
    expect people_behind_on_server(admin) == 1
    expect ann.send(Server.roster.overview()) fails e and e.kind is :forbidden
  })
}

test "someone who is behind with two crops counts once, and only while either is late" {
  play(() => {
    (admin, ann) = (signed_in("admin"), joined("ann"))
    (beans, radishes) = (sprouted(ann, open_beans(admin)), sprouted(ann, open_radishes(admin)))
    expect people_behind_on_server(admin) == 1 and days_behind_on_server(admin) == [17, 14]
    hand_in(ann, radishes, "Weed")
    hand_in(ann, beans, "Water")
    expect people_behind_on_server(admin) == 1 and days_behind_on_server(admin) == [2, 0]
    ann.send(Server.endings.stop(beans, ""))
    expect people_behind_on_server(admin) == 0 and days_behind_on_server(admin) == [0]
  })
}

// ## Dates that have moved

test "a date that's moved later or cleared is marked, until it's put back or locked"
    with test_tabs {
  set_time_limit(2m)
  play(() => {
    (admin, bo) = (signed_in("admin"), joined("bo"))
    id = watered(bo, admin, open_bush_beans(admin), february(1))
    record(bo, id, :sprouted, february(10))
    expect standings_on_page(admin) == (["16 days"], ["1", "0"])
    record(bo, id, :sprouted, february(28))
    expect standings_on_page(admin)
      == (["Date changed", "Sprouting moved from Feb 10 to Feb 28"], ["0", "0"])
    expect admin.open_tab("/learners").count(css("tbody .success")) == 0
    record(bo, id, :sprouted, none)
    expect standings_on_page(admin)
      == (
        ["Stalled", "Sprouting expected by Feb 15", "No word", "Sprouting cleared, was Feb 10"],
        ["0", "1"],
      )

    record(bo, id, :sprouted, february(9))
    expect standings_on_page(admin) == (["17 days"], ["1", "0"])
    record(bo, id, :sprouted, february(12))
    expect standings_on_page(admin)
      == (["14 days", "Sprouting moved from Feb 9 to Feb 12"], ["1", "0"])
    hand_in(bo, id, slugs)
    accept(admin, id, slugs)
    expect standings_on_page(admin) == (["7 days"], ["1", "0"])
  })
}

test "each moved date has its own mark, with its year if that was mistyped" with test_tabs {
  play(() => {
    (admin, ann) = (signed_in("admin"), joined("ann"))
    id = sprouted(ann, open_beans(admin))
    record(ann, id, :sown, Date.of(2026, 3, 5))
    record(ann, id, :sprouted, none)
    record(ann, id, :sown, Date.of(2027, 3, 1))
    expect standings_on_page(admin).0
      == ["Date changed", "Sowing moved from Mar 5, 2026 to Mar 1", "Sprouting cleared, was Feb 17"]

    _ = ann.send(Server.endings.start_again(id, ""))
    expect standings_on_page(admin).0 == ["On track"]
  })
}

// Whichever of these the beans were sown on, nothing is late on March 1.
type RecentDay = Int where 27 <= it <= 28

test "a sowing is on track just when its date is no later than any that it has had" (
  moves: List<RecentDay?>,
) with test_tabs {
  set_time_limit(2m)
  play(() => {
    (admin, ann) = (signed_in("admin"), joined("ann"))
    id = ann.send(Server.sowings.start(open_beans(admin)))
    for number in moves { record(ann, id, :sown, number.map(it => february(it))) }
    is_put_off = moves.filter_map(it => it).any(had => had < (moves[moves.size - 1] else 99))
    expect standings_on_page(admin).0[0] == if is_put_off { "Date changed" } else { "On track" }
  })
}

// ## Stalls

test "a sowing stalls the day after its last expected day, until the milestone is recorded"
    with test_tabs {
  play(() => {
    (admin, ann) = (signed_in("admin"), joined("ann"))
    id = watered(ann, admin, open_bush_beans(admin), february(26))
    move_clock(11 * day)
    expect standings_on_page(admin) == (["On track"], ["0", "0"])
    move_clock(1 * day)
    expect standings_on_page(admin)
      == (["Stalled", "Sprouting expected by Mar 12", "No word"], ["0", "1"])
    expect texts_at(admin, "/learners", "tbody .success").is_empty()
    ann.send(Server.sowings.not_yet(id, :sprouted))
    expect standings_on_page(admin)
      == (["Stalled", "Sprouting expected by Mar 12", "Looked Mar 13"], ["0", "1"])
    for viewer in [ann, admin] {
      expect texts_at(viewer, "/sowings/{id}", ".stall :is(strong, p)")
        == ["Stalled", "Sprouting expected by Mar 12", "Looked Mar 13"]
    }

    move_clock(1 * day)
    record(ann, id, :sprouted, march(10))
    expect standings_on_page(admin) == (["1 day"], ["1", "0"])
    move_clock(46 * day)
    expect standings_on_page(signed_in("admin")) == (["47 days"], ["1", "0"])
    move_clock(1 * day)
    expect standings_on_page(signed_in("admin"))
      == (["48 days", "Flowering expected by Apr 29", "No word"], ["1", "1"])
  })
}

test "someone who is behind can be stalled too, and has 14 days to sow once they start again"
    with test_tabs {
  play(() => {
    (admin, bo) = (signed_in("admin"), joined("bo"))
    first = sown_on(bo, open_bush_beans(admin), february(1))
    expect standings_on_page(admin)
      == (["27 days", "Sprouting expected by Feb 15", "No word"], ["1", "1"])
    bo.send(Server.sowings.not_yet(first, :sprouted))
    second = bo.send(Server.endings.start_again(first, ""))
    expect forecasts_on(bo, first).is_empty() and forecasts_on(bo, second).is_empty()
    expect bo.send(Server.sowings.not_yet(first, :sprouted)) fails e
      and e.message.contains("has ended")
    move_clock(14 * day)
    expect standings_on_page(admin) == (["On track"], ["0", "0"])
    move_clock(1 * day)
    expect standings_on_page(admin)
      == (["Stalled", "Sowing expected by Mar 15", "No word"], ["0", "1"])
    record(bo, second, :sown, march(1))
    expect standings_on_page(admin).0 == ["14 days", "Sprouting expected by Mar 15", "No word"]
  })
}

test "a new range applies at once, and a blank one never stalls" with test_tabs {
  play(() => {
    (admin, cy) = (signed_in("admin"), joined("cy"))
    (beans, to_flower) = (open_bush_beans(admin), DayRange { first: 35, last: 50 })
    id = watered(cy, admin, beans, february(10))
    expect standings_on_page(admin).0 == ["Stalled", "Sprouting expected by Feb 24", "No word"]
    set_usual_times(admin, beans, DayRange { first: 7, last: 19 }, to_flower)
    expect standings_on_page(admin).0 == ["On track"]
    expect forecasts_on(cy, id)[0] == "Expected Feb 17 to Mar 1"
    set_usual_times(admin, beans, none, to_flower)
    move_clock(20 * day)
    expect standings_on_page(admin) == (["On track"], ["0", "0"])
      and forecasts_on(cy, id).is_empty()
  })
}

test "someone who is stalled with two crops counts once" {
  play(() => {
    (admin, ann) = (signed_in("admin"), joined("ann"))
    for crop in [open_beans(admin), open_cress(admin)] { _ = ann.send(Server.sowings.start(crop)) }
    move_clock(15 * day)
    overview = admin.send(Server.roster.overview())
    expect overview.growing.count(it => it.stall is not none) == 2
      and overview.learners_stalled == 1
  })
}

test "rows go by days behind, then by how long they've stalled, and then by moved dates"
    with test_tabs {
  play(() => {
    admin = signed_in("admin")
    (beans, cress) = (open_bush_beans(admin), open_cress(admin))
    _ = (cut_cress(joined("al"), cress), watered(joined("cy"), admin, beans, february(10)))
    _ = (
      watered(joined("fay"), admin, beans, february(5)),
      sown_on(joined("gus"), beans, february(25)),
    )
    dee = joined("dee")
    record(dee, sown_on(dee, cress, february(1)), :sown, february(28))
    _ = (sown_on(joined("hal"), beans, february(1)), cut_cress(joined("eve"), cress))
    expect texts_at(admin, "/learners", "tbody .row-link")
      == ["hal", "gus", "fay", "cy", "dee", "al", "eve"]
    expect standings_on_page(admin).1 == ["2", "3"]
    admin.send(Server.people.set_disabled(id_of(admin, "cy"), true))
    expect standings_on_page(admin).1 == ["2", "2"]
  })
}

test "moving or clearing a date doesn't hide a stall, even if no task follows that date"
    with test_tabs {
  play(() => {
    (admin, dee) = (signed_in("admin"), joined("dee"))
    cress = open_cress(admin)
    id = sown_on(dee, cress, february(1))
    expect standings_on_page(admin).0 == ["Stalled", "Sprouting expected by Feb 5", "No word"]
    record(dee, id, :sown, february(28))
    expect forecasts_on(dee, id)[0] == "Expected Mar 2 to Mar 4"
    expect standings_on_page(admin)
      == (["Date changed", "Sowing moved from Feb 1 to Feb 28"], ["0", "0"])
    record(dee, id, :sown, none)
    expect standings_on_page(admin).0 == ["Date changed", "Sowing cleared, was Feb 1"]
    record(dee, id, :sown, february(20))
    expect standings_on_page(admin).0
      == ["Stalled", "Sprouting expected by Feb 24", "No word", "Sowing moved from Feb 1 to Feb 20"]

    // The mark goes once nothing is counted from that date.
    record(dee, id, :sprouted, march(1))
    expect standings_on_page(admin).0 == ["On track"]
    record(dee, id, :sprouted, none)
    set_usual_times(admin, cress, none, none)
    expect standings_on_page(admin).0 == ["Date changed", "Sprouting cleared, was Mar 1"]
  })
}

// ## On a phone

// The bar of links covers the bottom of the screen. This needs a layout, so it runs in Chromium.
fn shows_first_row(phone: test_tabs.BrowserTab) -> Bool {
  row = phone.bounding_box(css("tbody tr:first-child"))
  row.y + row.height <= phone.bounding_box(css("nav[aria-label=Main]")).y
    and not phone.overflows_horizontally(css("html"))
}

test "a phone shows all of the first row without scrolling, even if it has a lot to say"
    with test_tabs {
  set_time_limit(3m)
  play(() => {
    (admin, bo, dee) = (signed_in("admin"), joined("bo"), joined("dee"))
    (beans, cress) = (open_bush_beans(admin), open_cress(admin))
    set_zone(admin, "Europe/London")
    id = sown_on(bo, beans, february(1))
    _ = (
      watered(joined("cy"), admin, beans, february(10)),
      watered(joined("fay"), admin, beans, february(5)),
    )
    record(dee, sown_on(dee, cress, february(1)), :sown, february(28))
    _ = cut_cress(joined("eve"), cress)

    phone = admin.open_tab("/learners")
    phone.resize(390, 800)
    expect phone.texts(css("tbody .row-link")) == ["bo", "fay", "cy", "dee", "eve"]
    expect phone.texts(css(".standing > .badge"))
      == ["27 days", "Stalled", "Stalled", "Date changed", "On track"]
    expect phone.texts(css(".stats dd")) == ["5", "1", "3", "0"]
    expect shows_first_row(phone)

    for number in [1, 2] { record(bo, id, :sown, Date.of(2027, 1, number)) }
    for number in [3, 4] { record(bo, id, :sprouted, Date.of(2027, 1, number)) }
    phone.reload()
    expect phone.count(css("tbody tr:first-child .standing > small")) == 4
    expect shows_first_row(phone)
  })
}
