// Handovers as all-day events in an iCalendar file (RFC 5545), which calendar apps can import.
import ../rules/agreement { Parents }
import ../rules/days
import ../rules/handover { Handover }
import ./phrases

const max_line_bytes = 75

pub fn write(parents: Parents, handovers: [Handover], today: Int) -> Text {
  var lines: List<Text> = ["BEGIN:VCALENDAR", "VERSION:2.0", "PRODID:-//Two Homes//Calendar//EN"]
  for move in handovers {
    lines.append([
      "BEGIN:VEVENT",
      "UID:two-homes-{digits(move.day)}-{move.to.name}-{Int(move.is_at_school)}",
      "DTSTAMP:{digits(today)}T000000Z",
      "DTSTART;VALUE=DATE:{digits(move.day)}",
      "SUMMARY:{escaped(phrases.trip(parents, move))}",
      "END:VEVENT",
    ])
  }

  lines.push("END:VCALENDAR")
  lines.map(line => folded(line)).join("")
}

fn digits(day: Int) -> Text { "{days.date_of(day)}".replace("-", "") }

fn escaped(text: Str) -> Text {
  text
    .replace(`\`, `\\`)
    .replace(";", `\;`)
    .replace(",", `\,`)
    .replace("\n", `\n`)
    .replace("\r", "")
}

// A long line goes on after a line break and a space.
fn folded(line: Str) -> Text {
  start = line.first_bytes(max_line_bytes)
  if start.size == line.size {
    "{line}\r\n"
  } else {
    "{start}\r\n{folded(" {line[start.size..]}")}"
  }
}

expect escaped(`a,b;c\`) == `a\,b\;c\\`
expect folded("é".repeat(40)) == "{"é".repeat(37)}\r\n ééé\r\n"
