pub fn february(day: Int) -> Date { Date.of(2027, 2, day) else panic("February has no such day") }

pub fn march(day: Int) -> Date { Date.of(2027, 3, day) else panic("March has no such day") }

test "dates stay in order, though two may fall on one day" {
  dates = Dates { sown: march(5), sprouted: march(10) }
  expect dates.changed(:flowered, march(10))?.flowered == march(10)
  expect dates.changed(:sown, march(10))?.sown == march(10)
  expect dates.changed(:flowered, march(9)) is none
  expect dates.changed(:sprouted, march(4)) is none
  expect dates.changed(:sown, march(11)) is none
}

test "no milestone is skipped, whether by recording or by clearing" {
  expect Dates {}.changed(each(Milestone.sprouted, Milestone.flowered), march(1)) is none
  dates = Dates { sown: march(5), sprouted: march(10) }
  expect dates.changed(:sown, none) is none
  expect dates.changed(:sprouted, none) == Dates { sown: march(5) }
}

test "a sowing has reached its last recorded milestone, and awaits the next" {
  expect Dates {}.reached() is none and Dates {}.awaited() == Milestone.sown
  dates = Dates { sown: march(5), sprouted: march(10) }
  expect dates.reached() == Milestone.sprouted and dates.awaited() == Milestone.flowered
  expect Dates { ..dates, flowered: march(30) }.awaited() is none
}
