// search.tests has the classes that must get teams. These are about avoids and pins.
import ../../share/sizes { Sizes }
import ./problem { Person }
import ./sample_classes { keep_apart, morning_of, random_class, with_rare_hour }
import ./slow_model { keeps_rules }

fn teams_for(class: Problem, seed: Int) -> List<List<Int>>? {
  var rng = random.new(seed)
  find_teams(class, edit rng)
}

test "whatever it makes keeps the pins, and every rule but avoids" (seed: u32) {
  var rng = random.new(seed)
  smallest = 2 + rng.below(3)
  sizes = Sizes { smallest, largest: smallest + rng.below(3) }
  var class = random_class(10 + rng.below(30), sizes, 4 + rng.below(6), edit rng)
  if rng.chance(0.5) { class.pinned = [[2], [0, 3]] }
  teams = teams_for(class, seed) else return
  for edit person in class.people { person.apart = [] }

  expect keeps_rules(class, teams)
  for team, group in class.pinned { expect teams[team].has(group[0]) }
}

test "a group that would fit on one team is split for an avoided pair" (seed: u32) {
  people = List.filled_by(60, student => morning_of(student % 5))
  var class = Problem { people, sizes: Sizes { smallest: 6, largest: 12 } }
  keep_apart(edit class, 0, 5)
  expect teams_for(class, seed) is some(teams) and teams.size == 6 and keeps_rules(class, teams)
}

test "a rare hour's team forms around someone who shares it and is pinned" (seed: u32) {
  var class = with_rare_hour(60, 3, Sizes { smallest: 4, largest: 5 })
  class.pinned = [[9], [2]]
  expect teams_for(class, seed) is some(teams) and teams[1].sorted() == [0, 1, 2, 3]
}
