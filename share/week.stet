// The hours of a week in which a team might meet.

pub const day_names: [Str] = ["Mon", "Tue", "Wed", "Thu", "Fri", "Sat", "Sun"]
pub const days = 7
pub const hours_a_day = 14
pub const hours_a_week = days * hours_a_day
const first_clock_hour = 8

// Hours are numbered through each day in turn, so 0 is Monday at 8 am, and 14 is Tuesday at 8 am.
pub type Hour = Int where 0 <= it < hours_a_week

// `row` is the hour's place in its day.
pub fn hour_at(day: Int, row: Int) -> Hour { day * hours_a_day + row }

pub fn day_of(hour: Hour) -> Int { hour / hours_a_day }

pub fn row_of(hour: Hour) -> Int { hour % hours_a_day }

pub fn clock_time(row: Int) -> Text {
  clock_hour = first_clock_hour + row
  "{(clock_hour - 1) % 12 + 1} {if clock_hour < 12 { "am" } else { "pm" }}"
}

pub fn describe(hour: Hour) -> Text { "{day_names[day_of(hour)]} {clock_time(row_of(hour))}" }

// Returns the hours that pass the test, in order and once each.
pub fn hours_where(is_wanted: fn(Hour) -> Bool) -> List<Hour> {
  var hours = List<Hour>()
  for hour in 0..hours_a_week {
    if is_wanted(hour) { hours.push(hour) }
  }

  hours
}

// Joins hours that follow one another in a day, as in "Mon 9 am–11 am". They have to be in order.
pub fn describe_spans(hours: [Hour]) -> List<Text> {
  var spans = List<Text>(), start = 0
  for i, hour in hours {
    if hours.get(i + 1) is some(next) and next == hour + 1 and day_of(next) == day_of(hour) {
      continue
    }

    spans.push("{describe(hours[start])}–{clock_time(row_of(hour) + 1)}")
    start = i + 1
  }

  spans
}

expect describe_spans([]).is_empty()
expect describe_spans([1, 2, 3, 5]) == ["Mon 9 am–12 pm", "Mon 1 pm–2 pm"]
expect describe_spans([13, 14, 97]) == ["Mon 9 pm–10 pm", "Tue 8 am–9 am", "Sun 9 pm–10 pm"]
