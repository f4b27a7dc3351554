// The search is compared with a slow model, which tries every way to split a small class.
import ../../share/sizes { Sizes }
import ./problem { Person }
import ./sample_classes {
  class_from_teams, keep_apart, morning_of, random_class, small_class, with_rare_hour,
}
import ./slow_model { every_split, happiness, keeps_rules }

fn build(class: Problem, seed: Int) -> List<List<Int>>? { find_teams(class, seed)?.all() }

// The search promises no more than to look hard, so these classes are the same in every run.
test "in 200 small classes, it finds the best teams for the least satisfied, if there are any" {
  set_time_limit(2m)
  var solvable = 0
  for seed in 0..200 {
    class = small_class(seed)
    allowed = every_split(class.people.size).filter(teams => keeps_rules(class, teams))
    best = allowed.map(teams => happiness(class, teams)).max()
    expect (seed, build(class, seed).map(teams => happiness(class, teams))) == (seed, best)
    if best is not none { solvable += 1 }
  }

  expect 50 < solvable < 150
}

test "whatever it finds keeps the rules and the pins" (seed: u32) {
  class = small_class(seed)
  found = find_teams(class, seed) else return
  expect keeps_rules(class, found.all()) and found.pinned.size == class.pinned.size
  for team, group in class.pinned { expect found.pinned[team].has(group[0]) }
}

test "it finds the only teams that can meet, in a class of 48" {
  set_time_limit(2m)
  var rng = random.new(each(1, 2, 3)), people = List<Person>()
  for student in 0..48 {
    // Each hour below 12 suits four students. The others are decoys, which suit only three.
    people.push(Person([student % 12, 20 + student / 3]))
  }

  for student in 0..48 { people[student].picks = [(student + 1 + rng.below(47)) % 48] }

  class = Problem { people, sizes: Sizes { smallest: 4, largest: 4 } }
  expect build(class, 1) is some(teams) and keeps_rules(class, teams)
}

// Dealt at random, about 25 of the 40 and 220 of the 300 would have none of their picks.
test "in a large class, few students are left without a pick" {
  set_time_limit(3m)
  var rng = random.new(1)
  (size, most_left_out) = each((40, 0), (300, 15))
  class = random_class(size, Sizes { smallest: 4, largest: 5 }, 40, edit rng)
  teams = build(class, 1) else panic("there are plenty")
  expect keeps_rules(class, teams)
  expect happiness(class, teams).count(level => level == 0) <= most_left_out
}

test "in a full class with a leader pinned to each team, every leader gets their one pick" {
  set_time_limit(3m)
  people = List.filled(300, Person([1, 2, 3]))
  var class = Problem { people, sizes: Sizes { smallest: 4, largest: 4 } }
  for leader in 0..75 {
    class.pinned.push([leader])
    class.people[leader].picks = [75 + leader]
  }

  teams = build(class, 1) else panic("any teams will do")
  expect happiness(class, teams).count(level => level == 0) == 0
}

test "when everyone is pinned, the teams are kept if they're allowed" {
  people = List.filled(4, Person([1]))
  var class = Problem { people, sizes: Sizes { smallest: 2, largest: 4 }, pinned: [[3, 0], [1, 2]] }
  expect build(class, 1) == class.pinned
  keep_apart(edit class, 1, 2)
  expect build(class, 1) is none
}

// The limits allow from one team to six, but the hours allow only `count`.
test "reruns come to try every number of teams that the size limits allow" {
  count = each(1..=6)
  people = List.filled_by(12, student => Person([student % count]))
  class = Problem { people, sizes: Sizes { smallest: 2, largest: 12 } }
  expect List.filled_by(10, seed => seed).any(seed => build(class, seed)?.size == count)
}

// ## Plain teams

test "five groups of twelve, each free on its own day, make five teams" {
  set_time_limit(5m)
  (goes_round, seed) = (each(false, true), each(0..20))
  people = List.filled_by(60, it => morning_of(if goes_round { it % 5 } else { it / 12 }))
  class = Problem { people, sizes: Sizes { smallest: 10, largest: 12 } }
  expect build(class, seed) is some(teams) and teams.size == 5 and keeps_rules(class, teams)
}

test "a student with a rare hour is put with the three who share it, whatever is picked" {
  set_time_limit(5m)
  var class = with_rare_hour(60, 3, Sizes { smallest: 4, largest: 5 })
  for student, edit person in class.people {
    person.picks = [7, 19, 31].map(step => (student + step) % 60)
  }

  expect build(class, each(0..20)) is some(teams)
    and keeps_rules(class, teams)
    and teams.has([0, 1, 2, 3])
}

test "among 300, a student with a rare hour is put with some of the ten who share it" {
  set_time_limit(5m)
  class = with_rare_hour(300, 10, Sizes { smallest: 5, largest: 6 })
  expect build(class, each(0..10)) is some(teams) and keeps_rules(class, teams)
}

// The swaps get little effort, so that luck can't help.
test "a class of groups by day, or with one rare hour, always gets teams" (seed: u32) {
  set_time_limit(5m)
  var rng = random.new(seed)
  class = class_from_teams(edit rng)
  expect find_with_effort(class, seed, 10_000)?.all() is some(teams) and keeps_rules(class, teams)
}
