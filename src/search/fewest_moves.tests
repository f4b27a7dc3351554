// Here the search has no effort to spend, so it finds only what it's certain to.
import random { Rng }
import ../../share/sizes { Sizes }
import ./problem { Person }
import ./sample_classes { at_home, keep_apart }
import ./slow_model { count_moves, every_split, keeps_rules }

// Returns the number of moves, having checked the teams.
fn moves_found(class: Problem) -> Int? {
  teams = try find(class, class.unpinned(), 0).teams
  expect keeps_rules(class, teams.filter(team => not team.is_empty()))
  count_moves(class, teams)
}

// The fewest moves that any numbering of these teams makes, if only `homes` are still to give out.
fn moves_in_split(class: Problem, split: [List<Int>], homes: [Int]) -> Int {
  team = split.first() else return 0
  movers = team.filter(member => class.people[member].home != no_team)
  var fewest = movers.size + moves_in_split(class, split[1..], homes)
  for home in homes {
    rest = moves_in_split(class, split[1..], homes.filter(other => other != home))
    fewest = min(fewest, rest + movers.count(member => class.people[member].home != home))
  }

  fewest
}

test "with one newcomer at most, it finds the fewest moves whenever two would do" (seed: u32) {
  set_time_limit(2m)
  var rng = random.new(seed)
  smallest = 2 + rng.below(2)
  sizes = Sizes { smallest, largest: smallest + rng.below(3) }
  var class = at_home([1 + rng.below(3), 1 + rng.below(2), 1 + rng.below(2)], sizes)
  if rng.chance(0.5) { class.people.push(Person([0])) }
  for edit person in class.people { person.free = i128(1 + rng.below(15)) }

  if rng.chance(0.5) {
    keep_apart(edit class, 0, 1 + rng.below(class.people.size - 1))
  }

  fewest = every_split(class.people.size)
    .filter(split => keeps_rules(class, split))
    .map(split => moves_in_split(class, split, [0, 1, 2]))
    .min()
  expect moves_found(class) == if fewest is some(0..=2) { fewest } else { none }
}

// One team has room. The newcomer can only take the place of one student, who can only take the
// place of one other, and only that one can meet with the team that has room.
test "among 300, it finds the only two moves that make room for a newcomer" {
  set_time_limit(5m)
  size = each(4, 5, 12)
  count = 300 / size
  var class =
    at_home(List.filled(count - 1, size) + [size - 1], Sizes { smallest: size - 1, largest: size })
  for student, edit person in class.people { person.free = Person([student / size]).free }

  (first, second) = (size * (count - 3), size * (count - 2))
  class.people[first].free |= class.people[second].free
  class.people[second].free |= class.people[298].free
  class.people.push(Person([95]))
  for mate in first + 1..first + size { class.people[mate].free |= class.people[299].free }

  expect moves_found(class) == 2
}

test "among 300, a team that's short takes someone from a team that then takes someone else" {
  set_time_limit(5m)
  var class = at_home(List.filled(73, 4) + [5, 3], Sizes { smallest: 4, largest: 5 })
  for student in 297..300 { class.people[student].free = Person([1]).free }

  class.people[150].free = Person([0, 1]).free
  expect moves_found(class) == 2
}

test "among 300, a team that nobody can be spared for is broken up" {
  set_time_limit(5m)
  expect moves_found(at_home(List.filled(99, 3) + [2], Sizes { smallest: 3, largest: 4 })) == 2
}
