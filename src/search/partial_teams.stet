// Teams that are part of the way through being rearranged. Some may be too small or break a rule,
// and some students may be waiting for one. Whatever takes an `effort` uses up one for each student
// that it looks at.
import ./cost { Cost }
import ./problem { Problem, no_team }

pub type PartialTeams {
  pub readonly teams: List<List<Int>>,
  pub readonly waiting: List<Int>,
  pub readonly team_of: List<Int>,  // by student

  // By student. Those who are pinned or have been placed stay where they are.
  pub is_settled: List<Bool>,
  costs: List<Cost>,   // by team
  to_shed: List<Int>,  // by team, the fewest who have to leave it
  student_count: Int,
}

// Any of `movable` who isn't on `teams` is waiting. Anyone else who isn't takes no part.
pub fn PartialTeams.new(
  class: Problem,
  take teams: List<List<Int>>,
  movable: [Int],
  edit effort: Int,
) -> PartialTeams {
  team_of = class.team_by_student(teams)
  waiting = movable.filter(student => team_of[student] == no_team)
  var partial = PartialTeams {
    is_settled: List.filled(class.people.size, true),
    costs: List.filled(teams.size, Cost {}),
    to_shed: List.filled(teams.size, 0),
    student_count: teams.sum(team => team.size) + waiting.size,
    teams,
    waiting,
    team_of,
  }

  for student in movable { partial.is_settled[student] = false }

  for team in 0..partial.teams.size { partial.assess(class, team, edit effort) }

  partial
}

pub fn PartialTeams.total(self) -> Cost { cost.sum(@costs) }

pub fn PartialTeams.is_waiting(self, student: Int) -> Bool { @team_of[student] == no_team }

// The first team that's too large or breaks a rule, so that someone has to leave it.
pub fn PartialTeams.team_to_shed(self) -> Int? { @to_shed.find_where(count => count > 0) }

// ## Changing them

// With `no_team`, the student is left waiting.
pub fn PartialTeams.put(edit self, class: Problem, student: Int, team: Int, edit effort: Int) {
  from = replace(edit @team_of[student], team)
  edit old_list = if from == no_team { @waiting } else { @teams[from] }
  _ = old_list.swap_remove(old_list.find(student) else panic("team_of agrees with teams"))
  edit new_list = if team == no_team { @waiting } else { @teams[team] }
  new_list.push(student)
  for changed in [from, team] {
    if changed != no_team { @assess(class, changed, edit effort) }
  }
}

pub fn PartialTeams.assess(edit self, class: Problem, team: Int, edit effort: Int) {
  size = @teams[team].size
  @costs[team] = cost.of_team(class.people, @teams[team], @team_of)
  @to_shed[team] = max(size - class.sizes.largest, 0)
  effort -= size
  if @costs[team].faults == 0 { return }
  @to_shed[team] = max(@to_shed[team], max(@fewest_absent(class, team), 1))
  effort -= size
}

// Returns the new team's place.
pub fn PartialTeams.add_empty_team(edit self) -> Int {
  @teams.push([])
  @costs.push(Cost {})
  @to_shed.push(0)
  @teams.size - 1
}

pub fn PartialTeams.drop_last_team(edit self) { _ = (@teams.pop(), @costs.pop(), @to_shed.pop()) }

// ## What can't work with `spare` more moves

// The student has to fit with those who can't leave, which is everyone once the moves are used up.
pub fn PartialTeams.may_fit(self, class: Problem, student: Int, team: Int, spare: Int) -> Bool {
  person = class.people[student]
  if @teams[team].size - spare >= class.sizes.largest { return false }
  var free = person.free, staying = 0
  for member in @teams[team] {
    if spare > 0 and not @is_settled[member] { continue }
    free &= class.people[member].free
    staying += 1
    if free == 0 or person.apart.has(member) { return false }
  }

  staying < class.sizes.largest
}

// The fewest members who can't make an hour that suits all who are settled. With no such hour, no
// number of moves is enough.
fn PartialTeams.fewest_absent(self, class: Problem, team: Int) -> Int {
  var missed_by = List.filled(@teams[team].size + 1, i128(-1))  // the hours that at most n miss
  for member in @teams[team] {
    for n in reverse 0..missed_by.size {
      missed_by[n] &= class.people[member].free
      if n > 0 and not @is_settled[member] { missed_by[n] |= missed_by[n - 1] }
    }
  }

  missed_by.find_where(hours => hours != 0) else class.people.size + 1
}

// A move takes one student off a team, and puts one on. So this counts how many have to leave a
// team, and how many have to come to one, if the smallest are broken up when they can't be filled.
pub fn PartialTeams.may_be_enough(self, class: Problem, spare: Int) -> Bool {
  (sizes, students) = (class.sizes, @student_count)
  var count = 0, shed = 0, leaving = 0, coming = -@waiting.size
  var short = List.filled(sizes.smallest, 0)  // how many teams there are of each size
  for team, members in @teams {
    if members.is_empty() { continue }
    count += 1
    shed += @to_shed[team]
    leaving += max(members.size - sizes.largest, 0)
    if members.size < sizes.smallest {
      short[members.size] += 1
      coming += sizes.smallest - members.size
    }
  }

  coming += max(students.ceil_div(sizes.largest) - count, 0) * sizes.smallest
  for size in 1..sizes.smallest {
    for _ in 0..short[size] {
      if coming <= spare and count * sizes.smallest <= students { break }
      count -= 1
      leaving += size
      coming -= sizes.smallest - size
    }
  }

  sizes.can_split(students) and shed <= spare and leaving <= spare and coming <= spare
}
