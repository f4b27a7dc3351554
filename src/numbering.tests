// matching.tests checks the numbers of whole builds and revisions.
import ../share/sizes { Sizes }
import ./state { Draft, Student }

// Numbers a build, in a class whose last draft had these students pinned to each place.
fn numbered(pinned: [List<Text>], others: List<List<Text>>) -> List<List<Text>> {
  var class = Class { instructor_id: "ida", title: "Robotics", sizes: Sizes {}, code: "A" }
  var draft = Draft(class, pinned)
  for place, group in pinned {
    for id in group {
      class.students[id] = Student { name: id, email: "" }
      draft.pins[id] = place
    }
  }

  class.draft = draft
  for_build(class, Split { pinned: pinned.filter(group => not group.is_empty()), others })
}

expect numbered([[], ["a"], [], ["b"]], [["x"], ["y"]]) == [["x"], ["a"], ["y"], ["b"]]
expect numbered([[], ["a"], ["b"]], []) == [["b"], ["a"]]

// A small class seldom has enough teams to try this.
test "each pinned team keeps its number, if there are still that many teams" {
  (pattern, count) = (each(0..32), each(1..=6))
  pinned: List<List<Text>> =
    List.filled_by(5, team => if (pattern >> team) % 2 == 1 { ["{team}"] } else { [] })
  groups = pinned.filter(group => not group.is_empty())
  others: List<List<Text>> = List.filled_by(max(count - groups.size, 0), it => ["free {it}"])

  teams = numbered(pinned, others)
  expect teams.sorted() == (groups + others).sorted()
  for team, group in pinned {
    expect group.is_empty() or team >= teams.size or teams[team] == group
  }
}
