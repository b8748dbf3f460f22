fn march(number: Int) -> Date { Date.of(2027, 3, number) else panic("March has no such day") }

test "a day is put in words from today" {
  expect [8, 9, 10, 11, 12].map(number => from_today(march(number), march(10)))
    == ["2 days ago", "yesterday", "today", "tomorrow", "in 2 days"]
  expect standing(:late, march(9), march(10)) == "1 day late"
}
