// What the search's tests judge its teams by. None of this uses the search's own code.
import ../../share/week
import ./problem { Problem, no_team }

pub fn every_split(size: Int) -> List<List<List<Int>>> {
  if size == 0 { return [[]] }
  var splits = List<List<List<Int>>>()
  for smaller in every_split(size - 1) {
    for team in 0..=smaller.size {
      var split = copy smaller
      if team == smaller.size { split.push([]) }
      split[team].push(size - 1)
      splits.push(split)
    }
  }

  splits
}

pub fn keeps_rules(class: Problem, teams: [List<Int>]) -> Bool {
  teams.all(team => is_good_team(class, team))
    and teams.flat_map(team => copy team).sorted() == List.filled_by(class.people.size, i => i)
    and class.pinned.all(group => teams.any(team => group.all(student => team.has(student))))
}

fn is_good_team(class: Problem, team: [Int]) -> Bool {
  class.sizes.smallest <= team.size <= class.sizes.largest
    and team.all(a => team.all(b => not class.people[a].apart.has(b)))
    and class.pinned.count(group => team.has(group[0])) <= 1
    and not week
      .hours_where(hour => team.all(a => (class.people[a].free >> hour) % 2 == 1))
      .is_empty()
}

// How many picks each student has, from the least satisfied up. Having them all counts as 9.
pub fn happiness(class: Problem, teams: [List<Int>]) -> List<Int> {
  var levels = List<Int>()
  for team in teams {
    for student in team {
      picks = class.people[student].picks
      levels.push(if picks.all(it => team.has(it)) { 9 } else { picks.count(it => team.has(it)) })
    }
  }

  levels.sorted()
}

pub fn count_moves(class: Problem, teams: [List<Int>]) -> Int {
  var moves = 0
  for team, members in teams {
    moves += members.count(member => not [no_team, team].has(class.people[member].home))
  }

  moves
}
