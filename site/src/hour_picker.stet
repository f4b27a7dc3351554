// The grid in which a student ticks their free hours, one at a time or by dragging over a block.
import icons { Icon }
import ../../share/week { Hour }
import ./week_grid { WeekGrid }

// A drag began at `anchor`, when `before` were the hours that were ticked.
data Stroke { anchor: Hour, before: List<Hour> }

pub view HourPicker(hours: [Hour], on.change: List<Hour>) {
  var stroke: Stroke? = none

  // Tab stops at only one hour, and the arrow keys move from there.
  var focused: Hour = 0

  task end_stroke {
    run while @stroke is not none

    await Window.wait_for(["pointerup", "pointercancel", "blur"])
    @stroke = none
  }

  fn move_focus(across: Int, down: Int) {
    day = (week.day_of(@focused) + across).clamp(0, week.days - 1)
    row = (week.row_of(@focused) + down).clamp(0, week.hours_a_day - 1)
    Window.focus("hour-{week.hour_at(day, row)}")
  }

  <WeekGrid role="group" aria-label="Your free hours">
    view heading(day) {
      <button
        type="button"
        class="plain"
        aria-label="All of {week.day_names[day]}"
        on.click={on.change(with_day_flipped(hours, day))}
      >
        {week.day_names[day]}
      </button>
    }
    view cell(hour) {
      <button
        type="button"
        id="hour-{hour}"
        class="plain hour"
        aria-label={week.describe(hour)}
        aria-pressed={hours.has(hour)}
        tabindex={if hour == @focused { 0 } else { -1 }}
        on.click={on.change(with_block_flipped(hours, hour, hour))}
        on.pointerdown={
          if event.button == 0 and not event.touch {
            @stroke = Stroke { anchor: hour, before: hours }
          }
        }
        on.pointerenter={if @stroke is some(stroke) { on.change(stroke.reaching(hour)) }}
        on.focus={@focused = hour}
        on.keydown.left.prevent={move_focus(-1, 0)}
        on.keydown.right.prevent={move_focus(1, 0)}
        on.keydown.up.prevent={move_focus(0, -1)}
        on.keydown.down.prevent={move_focus(0, 1)}
      >
        <Icon name={icons.check}/>
      </button>
    }
  </WeekGrid>
}

// A drag that ends where it began is also a click, and that's what flips its one hour.
fn Stroke.reaching(self, hour: Hour) -> List<Hour> {
  if hour == @anchor { @before } else { with_block_flipped(@before, @anchor, hour) }
}

// Ticks the block between two corners, or clears it if the first corner was ticked.
fn with_block_flipped(hours: [Hour], first: Hour, last: Hour) -> List<Hour> {
  week.hours_where(hour => {
    is_inside = is_between(week.day_of(hour), week.day_of(first), week.day_of(last))
      and is_between(week.row_of(hour), week.row_of(first), week.row_of(last))
    if is_inside { not hours.has(first) } else { hours.has(hour) }
  })
}

fn is_between(number: Int, a: Int, b: Int) -> Bool { min(a, b) <= number <= max(a, b) }

// Ticks a whole day, or clears it if it was all ticked.
fn with_day_flipped(hours: [Hour], day: Int) -> List<Hour> {
  is_full = hours.count(hour => week.day_of(hour) == day) == week.hours_a_day
  week.hours_where(hour => if week.day_of(hour) == day { not is_full } else { hours.has(hour) })
}
