// The plain reasons why a class can have no draft yet. They come from the class's own row, which
// has nobody's lists, so the instructor can be told all about them.
import ./state { Class }

pub fn first(class: Class) -> Text? {
  bad_numbers(class) else missing_answers(class) else lonely_hours(class) else bad_pins(class)
}

fn bad_numbers(class: Class) -> Text? {
  (count, sizes) = (class.students.size, class.sizes)
  if count < sizes.smallest { return "Too few students have joined to make a team." }
  if sizes.can_split(count) { return none }
  "{count} students can't be split into teams of {sizes.describe()}. Change the size limits in Settings."
}

fn missing_answers(class: Class) -> Text? {
  waiting = class.students.values().filter(student => not student.has_answered())
  who: Text = match waiting {
    [] => return none
    [student] => "{student.name} hasn't"
    else => "{waiting.size} students haven't"
  }

  "{who} answered yet. Remind them, or remove them from the class."
}

fn lonely_hours(class: Class) -> Text? {
  free = class.count_free()
  lonely = try class.students.values()
    .first_where(student => student.hours.all(hour => free[hour] < class.sizes.smallest))
  "{lonely.name} isn't free at any hour when enough classmates are. Ask for more hours."
}

fn bad_pins(class: Class) -> Text? {
  (pinned, sizes) = (class.pinned_by_team(), class.sizes)
  for team, group in pinned {
    if group.size > sizes.largest {
      return "Team {team + 1} has {group.size} students pinned, and room for {sizes.largest}. Unpin someone."
    }

    if not group.is_empty() and class.shared_hours(group).is_empty() {
      return "Those pinned to Team {team + 1} have no free hour in common. Unpin someone."
    }
  }

  none
}
