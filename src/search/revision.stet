// Looks for teams that move as few students as it can, and only then for good ones. It tries every
// way to make a few moves. If there are too many of those, it settles one trouble at a time, and
// goes on by swaps, as a build does.
import random { Rng }
import ./arrangement { Arrangement }
import ./cost { Cost }
import ./fewest_moves { Fewest }
import ./piecemeal
import ./problem { Problem, no_team }
import ./search
import ./split { Split }

// In `published`, a pinned group's team is the one that it's pinned to, with whoever was published
// on that. Returns none if it found no teams that keep the rules.
pub fn find_teams(class: Problem, published: Split<Int>, seed: Int) -> Split<Int>? {
  var rng = random.new(seed)
  revised = with_homes(class, published, edit rng)
  var movable = class.unpinned()
  rng.shuffle(edit movable)

  // A build's four attempts come to eight parts, and this takes about as many at most. The
  // fewest moves get one, going piecemeal gets one, and each start of the swaps gets one. That
  // leaves three for the four attempts of building afresh.
  part = search.effort_for(class) / 2
  fewest = fewest_moves.find(revised, movable, part)
  teams = if fewest.is_complete {
    try fewest.teams
  } else {
    // Where hardly any teams work, those near the published ones may all be dead ends.
    best_by_swaps(revised, fewest, movable, part, edit rng)
      else return search.find_with_effort(class, seed, part * 3 / 4)
  }

  search.in_drawn_order(class.split(teams.filter(team => not team.is_empty())), seed)
}

// A pinned student gets no home, since their move isn't the search's choice. The order is drawn so
// that a tie doesn't always go against the same team.
pub fn with_homes(take class: Problem, published: Split<Int>, edit rng: Rng) -> Problem {
  var others = published.others.filter(team => not team.is_empty())
  rng.shuffle(edit others)
  movable = class.unpinned()
  for home, members in published.pinned + others {
    for member in members {
      if movable.has(member) { class.people[member].home = home }
    }
  }

  class
}

fn best_by_swaps(
  class: Problem,
  fewest: Fewest,
  movable: [Int],
  effort: Int,
  edit rng: Rng,
) -> List<List<Int>>? {
  goal = Cost { moves: fewest.moves }
  starts = if fewest.teams is some(teams) {
    [Arrangement(class, teams)]
  } else if piecemeal.find_teams(class, movable, effort) is some(teams) {
    [Arrangement(class, teams)] + starts_to_try(class, movable)
  } else {
    starts_to_try(class, movable)
  }

  var best: Arrangement? = none
  for start in take starts {
    if best is some(found) and found.total() <= (Cost { moves: start.total().moves }) { continue }
    attempt = search.refine(class, start, effort, goal, edit rng)
    if attempt.total().faults > 0 { continue }
    if best is some(found) and found.total() <= attempt.total() { continue }
    best = attempt
  }

  best?.teams
}

// Two have the numbers of teams that take the fewest moves to fit the size limits. In case those
// can't meet, the third has the most teams.
fn starts_to_try(class: Problem, movable: [Int]) -> List<Arrangement> {
  (sizes, students) = (class.sizes, class.people.size)
  var possible = List<Arrangement>()
  for count in students.ceil_div(sizes.largest)..=students / sizes.smallest {
    if resized(class, movable, count) is some(teams) { possible.push(Arrangement(class, teams)) }
  }

  most = possible.last() else return []
  closest = possible.sorted_by(start => start.total().moves)
  [closest[0], closest[min(1, closest.size - 1)], most]
}

// The published teams, made into `count` teams within the size limits, if the pins allow that.
// Those that were broken up are left empty.
fn resized(class: Problem, movable: [Int], count: Int) -> List<List<Int>>? {
  (sizes, pinned) = (class.sizes, class.pinned)
  if count < pinned.size or pinned.any(group => group.size > sizes.largest) { return none }
  var teams = class.home_teams(movable)
  teams.grow_by(max(count - teams.size, 0), [])
  kept = List
    .filled_by(teams.size, team => team)
    .sorted_by(team => (team >= pinned.size, -teams[team].size))[..count]

  var waiting = movable.filter(student => class.people[student].home == no_team)
  for team, edit members in teams {
    room = if kept.has(team) { sizes.largest } else { 0 }
    while members.size > room { waiting.push(members.pop() else never) }
  }

  for student in waiting {
    teams[try kept.min_by(team => teams[team].size)].push(student)
  }

  // A team's pinned students come first, so they're the last that it could give up.
  while kept.first_where(team => teams[team].size < sizes.smallest) is some(short) {
    giver = try kept.first_where(
      team => teams[team].size > max(sizes.smallest, pinned.get(team)?.size else 0)
    )
    student = teams[giver].pop() else never
    teams[short].push(student)
  }

  teams
}
