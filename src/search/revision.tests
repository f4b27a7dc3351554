// matching.tests compares small revisions with a slow model. These are about those that are too
// large to try in full.
import graph
import ../../share/sizes { Sizes }
import ../../share/week { Hour }
import ./problem { Person }
import ./sample_classes {
  drawn_revision, in_teams_of, keep_apart, morning_of, random_class, saturday_only,
}
import ./slow_model { count_moves, keeps_rules }

// Those who are no longer with most of their published team.
fn count_parted(published: [List<Int>], teams: [List<Int>]) -> Int {
  published.sum(was => was.size - (teams.map(team => was.count(it => team.has(it))).max() else 0))
}

// Nobody is pinned in these classes.
fn rerun(class: Problem, published: List<List<Int>>, seed: Int) -> List<List<Int>>? {
  find_teams(class, Split { others: published }, seed)?.all()
}

fn by_swaps_alone(class: Problem, edit rng: Rng) -> List<List<Int>>? {
  unknown = Fewest { teams: none, moves: 0, is_complete: false }
  best_by_swaps(class, unknown, class.unpinned(), search.effort_for(class) / 2, edit rng)
}

test "whatever the swaps find keeps the rules and the pins" (seed: u32) {
  set_time_limit(2m)
  var rng = random.new(seed)
  class = drawn_revision(edit rng)
  teams = by_swaps_alone(class, edit rng) else return
  expect keeps_rules(class, teams.filter(team => not team.is_empty()))
  for team, group in class.pinned { expect teams[team].has(group[0]) }
}

// They promise no more than to look hard, so these classes are the same in every run.
test "the swaps nearly always find as few moves as trying every way does" {
  set_time_limit(3m)
  var solvable = 0, matched = 0
  for seed in 0..100 {
    var rng = random.new(seed)
    class = drawn_revision(edit rng)
    fewest = fewest_moves.find(class, class.unpinned(), 100_000_000)
    expect fewest.is_complete
    if fewest.teams is none { continue }
    solvable += 1
    moves = by_swaps_alone(class, edit rng).map(teams => count_moves(class, teams))
    expect moves is not some(found) or found >= fewest.moves
    if moves == fewest.moves { matched += 1 }
  }

  expect solvable >= 50 and matched * 10 >= solvable * 9
}

test "among 300, splitting ten pairs on full teams takes ten moves" {
  set_time_limit(3m)
  var class = Problem {
    people: List.filled(300, Person([1])),
    sizes: Sizes { smallest: 4, largest: 4 },
  }

  for team in 0..10 { keep_apart(edit class, 4 * team, 4 * team + 1) }

  published = in_teams_of(4, 300)
  teams = rerun(class, published, 1) else panic("there are plenty")
  expect keeps_rules(class, teams) and count_parted(published, teams) == 10
}

test "a hundred newcomers are placed with no move" {
  set_time_limit(3m)
  var rng = random.new(1)
  var class = random_class(300, Sizes { smallest: 4, largest: 5 }, 90, edit rng)
  for edit person in class.people { person.apart = [] }

  published = in_teams_of(4, 200)
  teams = rerun(class, published, 1) else panic("there are plenty")
  expect keeps_rules(class, teams) and count_parted(published, teams) == 0
}

test "it finds the only teams that can meet, however far they are from the published ones" {
  set_time_limit(3m)

  // Each hour below 12 suits four students. The others are decoys, which suit three neighbors.
  people = List.filled_by(48, student => Person([student % 12, 20 + student / 3]))
  class = Problem { people, sizes: Sizes { smallest: 4, largest: 4 } }
  expect rerun(class, in_teams_of(4, 48), each(1, 2, 3)) is some(teams)
    and keeps_rules(class, teams)
}

test "a tie doesn't always move the same student" {
  class = Problem {
    people: List.filled(7, Person([1, 2, 3])),
    sizes: Sizes { smallest: 2, largest: 3 },
  }

  var movers = Set<Int>()
  for seed in 0..60 {
    teams = rerun(class, in_teams_of(3, 7), seed) else panic("anyone can join the last")
    movers.add(teams.first_where(team => team.has(6))?.first() else panic("they have a team"))
  }

  expect movers.size == 6
}

// ## Changes that have nothing to do with each other

// Returns how many students a rerun moves, if its teams are numbered so that the most stay.
fn moves_in_rerun(class: Problem, published: [List<Int>], seed: Int) -> Int {
  teams = rerun(class, published, seed) else panic("there are teams")
  expect keeps_rules(class, teams)
  stayers = teams.flat_map(team => published.map(was => was.count(it => team.has(it))))
  homes = graph.min_cost_assignment(teams.size, published.size, stayers.map(it => u32(12 - it)))
  var moves = published.sum(was => was.size)
  for team, home in homes {
    if home is some(place) { moves -= stayers[team * published.size + Int(place)] }
  }

  moves
}

// Monday's students were published in order, in the smallest teams. Since then a newcomer has come
// who is only free on Saturday, which the `sharers` have added, and a pair has to be parted.
fn moves_for_rare_hour_and_pair(
  students: Int,
  smallest: Int,
  sharers: [Int],
  pair: [Int],
  seed: Int,
) -> Int {
  var class = Problem {
    people: List.filled(students, morning_of(0)) + [saturday_only()],
    sizes: Sizes { smallest, largest: smallest + 1 },
  }

  for student in sharers { class.people[student].free |= saturday_only().free }

  keep_apart(edit class, pair[0], pair[1])
  moves_in_rerun(class, in_teams_of(smallest, students), seed)
}

test "among 60, a newcomer's rare hour and a pair to part take six moves" {
  set_time_limit(3m)
  expect moves_for_rare_hour_and_pair(60, 4, [8, 12, 16], [0, 1], each(0..20)) == 6
}

test "among 297, a newcomer's rare hour and a pair to part take four moves" {
  set_time_limit(3m)
  expect moves_for_rare_hour_and_pair(297, 3, [6, 9], [0, 1], each(0..10)) == 4
}

// Anyone but the pair may be on the same team, which can only save moves.
test "they take no more, wherever in the class they fall" (seed: u32) {
  set_time_limit(5m)
  var rng = random.new(seed)
  (students, smallest, fewest) = [(60, 4, 6), (297, 3, 4)][rng.below(2)]
  teams = rng.sample(in_teams_of(smallest, students), smallest)
  pair = rng.sample(teams[0], 2)
  sharers = teams[1..].map(team => team[rng.below(smallest)])
  expect moves_for_rare_hour_and_pair(students, smallest, sharers, pair, seed) == fewest

  nearby = rng.sample(teams.flat_map(team => copy team).filter(it => it != pair[0]), smallest - 1)
  expect moves_for_rare_hour_and_pair(students, smallest, nearby, pair, seed) <= fewest
}

type Change = rare_newcomer | hour_turns_rare | pair_to_part | plain_newcomer

// Makes the change to some of `teams`, which are of the smallest size and meet at the same hours.
// Returns a number of moves that's enough to settle it, with no help from another change.
fn Change.make(self, edit class: Problem, teams: [List<Int>], rare_hour: Hour) -> Int {
  (size, first) = (class.sizes.smallest, teams[0][0])
  match self {
    :pair_to_part => {
      keep_apart(edit class, first, teams[0][1])
      return 2
    }
    :plain_newcomer => {
      class.people.push(Person { free: class.people[first].free })
      return 0
    }
    :rare_newcomer => class.people.push(Person([rare_hour]))
    :hour_turns_rare => class.people[first] = Person([rare_hour])
  }

  // Those who share the hour take over one team, and its members take their places.
  for team in teams[1..size] { class.people[team[0]].free |= Person([rare_hour]).free }

  if self is :rare_newcomer { 2 * size - 3 } else { 2 * size - 2 }
}

// The class meets on one day or on several, and each change is to teams of its own.
fn expect_changes_to_add_up(seed: Int) {
  var rng = random.new(seed)
  (size, days) = (2 + rng.below(4), 1 + rng.below(2))
  students = (250 + rng.below(45)) / size * size
  var class = Problem {
    people: List.filled_by(students, student => morning_of(student / size % days)),
    sizes: Sizes { smallest: size, largest: size + 1 + rng.below(2) },
  }

  published = in_teams_of(size, students)
  var untouched = copy published, enough = 0
  rng.shuffle(edit untouched)
  for number in 0..2 + rng.below(4) {
    day = rng.below(days)
    teams = untouched.filter(team => team[0] / size % days == day)[..size].map(team => copy team)
    untouched.retain(team => not teams.has(team))
    enough += Change.all[rng.below(Change.all.size)].make(edit class, teams, 70 + number)
  }

  if rng.chance(0.5) {
    for student, edit person in class.people {
      person.picks = [(student + 17) % students, (student + 40) % students]
    }
  }

  expect moves_in_rerun(class, published, seed) <= enough
}

// The search promises no more than to look hard, so these classes are the same in every run.
test "a few unrelated changes take no more moves together than they would one by one" {
  set_time_limit(5m)
  expect_changes_to_add_up(each(0..40))
}
