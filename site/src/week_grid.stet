// The week, with a column for each day and a row for each hour.
import ../../share/week { Hour }

pub view WeekGrid(
  cell: view(Hour),
  heading: view(Int) = view(day) { {week.day_names[day]} },
  ...div,
) {
  <div class="week" ...>
    <span></span>
    for day in 0..week.days { <span class="week-day">heading(day)</span> }
    for row in 0..week.hours_a_day {
      <span class="week-time">{week.clock_time(row)}</span>
      for day in 0..week.days { cell(week.hour_at(day, row)) }
    }
  </div>
}
