// Writes all-day events as an iCalendar file (RFC 5545), which calendar apps can import.
import time { Date }

// An app that imports the file again can tell by `id` that an event has moved.
pub data Event { id: Text, date: Date, title: Text }

pub fn write(events: [Event], now: Moment) -> Text {
  var lines: List<Text> = ["BEGIN:VCALENDAR", "VERSION:2.0", "PRODID:-//Sowing Day//EN"]
  for event in events {
    lines.append([
      "BEGIN:VEVENT",
      "UID:{escaped(event.id)}",
      "DTSTAMP:{stamp(now)}",
      "DTSTART;VALUE=DATE:{digits(event.date)}",
      "SUMMARY:{escaped(event.title)}",
      "END:VEVENT",
    ])
  }

  lines.push("END:VCALENDAR")
  lines.map(line => folded(line) + "\r\n").join("")
}

fn digits(date: Date) -> Text { "{date}".replace("-", "") }

fn stamp(now: Moment) -> Text {
  clock = time.time_of_day(now)
  "{digits(time.date(now))}T{clock.hour.zero_pad(2)}{clock.minute.zero_pad(2)}{clock.second.zero_pad(2)}Z"
}

fn escaped(text: Str) -> Text {
  text
    .replace(`\`, `\\`)
    .replace(";", `\;`)
    .replace(",", `\,`)
    .replace("\r", "")
    .replace("\n", `\n`)
}

// A line may have 75 bytes, counting the space that marks it as continuing the one before.
fn folded(line: Str) -> Text {
  var pieces = List<Text>(), at = 0
  while at < line.size {
    piece = line[at..].first_bytes(74)
    pieces.push(piece)
    at += piece.size
  }

  pieces.join("\r\n ")
}
