import ./milestones { march }

test "an event is written as a whole day, with its punctuation escaped" {
  now = time.parse("2027-03-01T09:05:07Z") else panic("that's a time")
  event = Event { id: "a1", date: march(6), title: "Thin, weed; rest\nEND:VEVENT" }
  expect write([event], now).split_text("\r\n").list()[3..] == [
    "BEGIN:VEVENT",
    "UID:a1",
    "DTSTAMP:20270301T090507Z",
    "DTSTART;VALUE=DATE:20270306",
    `SUMMARY:Thin\, weed\; rest\nEND:VEVENT`,
    "END:VEVENT",
    "END:VCALENDAR",
    "",
  ]
}

test "a long line is folded without losing anything" (title: Text) {
  line = escaped(title + "🌱é".repeat(30))
  expect folded(line).split_text("\r\n").all(piece => piece.size <= 75)
  expect folded(line).replace("\r\n ", "") == line
}
