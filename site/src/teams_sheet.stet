// The published teams as a spreadsheet, for a gradebook or a course site.
import csv
import ../../share/week
import ../../src/board { BoardTeam }

// Excel needs this to read the file as UTF-8.
const byte_order_mark = "\u{feff}"

pub fn as_csv(teams: [BoardTeam]) -> Text {
  var sheet = csv.Writer.for_people(',', [:general, :words, :words, :words])
  sheet.write_row(["Team", "Name", "Email", "Shared hours"])
  for team in teams {
    times = week.describe_spans(team.hours).join(", ")
    for seat in team.seats.sorted_by(it => it.name[..]) {
      sheet.write_row(["{team.place + 1}", seat.name, seat.email, times])
    }
  }

  "{byte_order_mark}{sheet.take_text()}"
}
