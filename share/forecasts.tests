import ./course { DayRange }
import ./milestones { march }

const cress = UsualTimes {
  to_sprout: DayRange { first: 2, last: 4 },
  to_flower: DayRange { first: 10, last: 20 },
}

fn in_march(first: Int, last: Int) -> Span { Span { first: march(first), last: march(last) } }

test "a milestone is counted from the one before, whether that's recorded or expected" {
  expect of(Dates { sown: march(1) }, cress)
    == Forecasts { sprouted: in_march(3, 5), flowered: in_march(13, 25) }
  expect of(Dates { sown: march(1), sprouted: march(9) }, cress)
    == Forecasts { flowered: in_march(19, 29) }
  expect of(Dates { sown: march(1), sprouted: march(9), flowered: march(9) }, cress) == Forecasts {}
}

test "nothing is forecast without a sowing day, or across a blank range" {
  expect of(Dates {}, cress) == Forecasts {}
  expect of(Dates { sown: march(1) }, UsualTimes { ..cress, to_flower: none })
    == Forecasts { sprouted: in_march(3, 5) }

  no_sprouting = UsualTimes { ..cress, to_sprout: none }
  expect of(Dates { sown: march(1) }, no_sprouting) == Forecasts {}
  expect of(Dates { sown: march(1), sprouted: march(9) }, no_sprouting).flowered == in_march(19, 29)
}
