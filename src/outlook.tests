import test_tabs
import server/scenarios { day, move_clock }
import ../share/course { DayRange }
import ../share/milestones { february, march }
import ./account { joined, signed_in }
import ./endings
import ./main { play }
import ./scenes {
  cut_cress, forecasts_on, hand_in, open_bush_beans, open_cress, record, set_usual_times, slugs,
  sown_on, texts_at, watered,
}
import ./sowings

with scenarios

test "a sowing says when its milestones and tasks are likely, and none of that is due"
    with test_tabs {
  play(() => {
    (admin, ann) = (signed_in("admin"), joined("ann"))
    id = watered(ann, admin, open_bush_beans(admin), february(26))
    expect forecasts_on(ann, id) == [
      "Expected Mar 5 to Mar 12",
      "Likely due Mar 8 to Mar 15",
      "Likely due Mar 15 to Mar 22",
      "Expected Apr 9 to May 1",
      "Likely due Apr 13 to May 5",
      "Likely due Apr 27 to May 19",
    ]

    expect forecasts_on(admin, id) == forecasts_on(ann, id)
    expect texts_at(ann, "/plot", ".to-do li").is_empty()
    expect hand_in(ann, id, slugs) fails e
      and e.message == "Record the day of sprouting before you report on this task."
  })
}

test "forecasts go when a sowing stalls, and come back from the day that's then recorded"
    with test_tabs {
  play(() => {
    (admin, ann) = (signed_in("admin"), joined("ann"))
    id = watered(ann, admin, open_bush_beans(admin), february(26))
    move_clock(11 * day)
    expect forecasts_on(ann, id).size == 6
    move_clock(1 * day)
    expect forecasts_on(ann, id).is_empty()
    record(ann, id, :sprouted, march(10))
    expect forecasts_on(ann, id)
      == ["Expected Apr 14 to Apr 29", "Likely due Apr 18 to May 3", "Likely due May 2 to May 17"]
  })
}

test "a sowing has no forecast before it's sown, once it has ended, or if no task is waiting" {
  play(() => {
    (admin, ann) = (signed_in("admin"), joined("ann"))
    cress = open_cress(admin)
    first = sown_on(ann, cress, march(1))
    second = ann.send(Server.endings.start_again(first, ""))
    for id in [first, second, cut_cress(joined("eve"), cress)] {
      expect admin.send(Server.sowings.one(id)).summary.outlook == Outlook {}
    }
  })
}

test "a forecast names a single day once, and the year of one that's far off" with test_tabs {
  play(() => {
    (admin, ann) = (signed_in("admin"), joined("ann"))
    cress = open_cress(admin)
    set_usual_times(admin, cress, DayRange { first: 9, last: 9 }, DayRange { first: 1, last: 365 })
    expect forecasts_on(ann, sown_on(ann, cress, march(1)))
      == ["Expected Mar 10", "Likely due Mar 15", "Expected Mar 11 to Mar 9, 2028"]
  })
}

// ## Not yet

test "only the learner says not yet, and only about the milestone that's awaited" {
  play(() => {
    (admin, cy, eve) = (signed_in("admin"), joined("cy"), joined("eve"))
    id = watered(cy, admin, open_bush_beans(admin), february(10))
    expect admin.send(Server.sowings.not_yet(id, :sprouted)) fails e and e.kind is :forbidden
    expect eve.send(Server.sowings.not_yet(id, :sprouted)) fails e and e.kind is :not_found
    for milestone in [Milestone.sown, Milestone.flowered] {
      expect cy.send(Server.sowings.not_yet(id, milestone)) fails e
        and e.message == "This crop isn't waiting for its day of {milestone.noun}."
    }

    cut = cut_cress(eve, open_cress(admin))
    expect eve.send(Server.sowings.not_yet(cut, :flowered)) fails e and e.kind is :invalid
  })
}

test "a look that a fast clock left in the future doesn't hide the question" {
  var unsown = Sowing { crop_id: "beans", attempt: 1, started_on: march(1) }
  unsown.looks[Milestone.sown] = march(25)
  waiting = assignments.all(unsown, assignments.course_with(sowing.thinning), march(20))
  expect of(unsown, waiting, UsualTimes {}, march(20)).question == Milestone.sown
}
