import ../../share/sizes { Sizes }
import ./problem { Problem }
import ./sample_classes { keep_apart }

test "a team's cost counts avoided pairs, missing picks and scarce hours" {
  people: List<Person> = [Person([0, 97]), Person([5, 97]), Person([97]), Person([5])]
  var class = Problem { people, sizes: Sizes {} }
  class.people[0].picks = [1, 3]
  class.people[1].picks = [0]
  class.people[2].picks = [3]
  keep_apart(edit class, 1, 2)
  keep_apart(edit class, 2, 1)
  keep_apart(edit class, 0, 3)
  expect of_team(class.people, [0, 1, 2], [0, 0, 0, 1])
    == Cost { faults: 1, left_with: [1, 1, 0, 0, 0], hours_short: 2 }
}

test "a team is more at fault the more members would miss its best hour" {
  people = [Person([1]), Person([1]), Person([2]), Person([3]), Person([4])]
  size = each(2..=5)
  expect of_hours(people, [0, 1, 2, 3, 4][..size]).faults == size - 2
}

test "the rules come first, then moves, then the least satisfied student, and then spare hours" {
  expect Cost { left_with: [300, 0, 0, 0, 0] } < Cost { faults: 1 }
  expect Cost { moves: 300 } < Cost { faults: 1 }
  expect Cost { left_with: [300, 0, 0, 0, 0] } < Cost { moves: 1 }
  expect Cost { left_with: [0, 300, 0, 0, 0] } < Cost { left_with: [1, 0, 0, 0, 0] }
  expect Cost { hours_short: 300 } < Cost { left_with: [0, 0, 0, 0, 1] }
}

test "a student is a move on any team but their home, and a newcomer is none" {
  people = [0, 1, 1].map(home => Person { ..Person([1]), home }) + [Person([1])]
  expect of_team(people, [0, 1, 2, 3], [0, 0, 0, 0]).moves == 2
}
