// revision.tests has the moves that a whole rerun makes.
import random
import ../../share/sizes { Sizes }
import ./problem { Person }
import ./sample_classes { at_home, drawn_revision, keep_apart }
import ./slow_model { count_moves, keeps_rules }

test "whatever it finds keeps the rules and the pins" (seed: u32) {
  set_time_limit(2m)
  var rng = random.new(seed)
  class = drawn_revision(edit rng)
  teams = find_teams(class, class.unpinned(), 100_000) else return
  expect keeps_rules(class, teams.filter(team => not team.is_empty()))
  for team, group in class.pinned { expect teams[team].has(group[0]) }
}

test "a newcomer and a leaver are settled together if every team has to have four" {
  var class = at_home([4, 4, 3, 4, 4], Sizes { smallest: 4, largest: 4 })
  class.people.push(Person([0]))
  keep_apart(edit class, 0, 1)
  expect find_teams(class, class.unpinned(), 1_000_000) is some(teams)
    and keeps_rules(class, teams)
    and teams[2].has(19)
    and count_moves(class, teams) == 2
}

// Student 0 is the only one who shares the newcomer's hour.
test "a rare hour is settled even if it needs someone from another trouble's team" {
  var class = at_home(List.filled(10, 2), Sizes { smallest: 2, largest: 3 })
  class.people[0] = Person([0, 9])
  class.people.push(Person([9]))
  keep_apart(edit class, 0, 1)
  expect find_teams(class, class.unpinned(), 1_000_000) is some(teams)
    and keeps_rules(class, teams.filter(team => not team.is_empty()))
}
