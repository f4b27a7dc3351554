import ../../src/board { Seat }

fn seat(name: Str, email: Str) -> Seat { Seat { id: email, name, email, is_pinned: false } }

test "each student has one row, with their own team's number and hours, whatever their name is" {
  teams = [
    BoardTeam {
      place: 0,
      seats: [seat("Zoë \"Z\"", "z@x"), seat("Li, Al", "l@x"), seat("Mo", "m@x")],
      hours: [1, 2, 14],
    },
    BoardTeam { place: 2, seats: [seat("Bo\n1,Eve", "b@x"), seat("=1+1", "e@x")], hours: [97] },
  ]

  sheet = as_csv(teams)
  expect csv.rows(sheet.strip_prefix(byte_order_mark) else panic("no mark"), ',') == [
    ["Team", "Name", "Email", "Shared hours"],
    ["1", "Li, Al", "l@x", "Mon 9 am–11 am, Tue 8 am–9 am"],
    ["1", "Mo", "m@x", "Mon 9 am–11 am, Tue 8 am–9 am"],
    ["1", "Zoë \"Z\"", "z@x", "Mon 9 am–11 am, Tue 8 am–9 am"],
    ["3", "'=1+1", "e@x", "Sun 9 pm–10 pm"],
    ["3", "Bo\n1,Eve", "b@x", "Sun 9 pm–10 pm"],
  ]
}
