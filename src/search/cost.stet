// How the search tells better teams from worse.
import ../../share/naming { max_named }
import ./problem { Person, no_team }

// A team with this many shared hours has enough choice of when to meet.
const enough_hours = 3

// Costs compare field by field, so no gain in a later field makes up for a loss in an earlier one.
pub data Cost {
  // This is 0 if every team has a common hour and no avoided pair.
  faults: Int = 0,
  moves: Int = 0,

  // `left_with[n]` counts the students who have just n of their picks, and named more. So helping
  // one student who has none beats helping any number who already have one.
  left_with: [Int; max_named] = [0; max_named],
  hours_short: Int = 0,
}

pub Cost is Ordered

pub fn Cost.plus(self, other: Cost) -> Cost { @plus_times(other, 1) }

pub fn Cost.minus(self, other: Cost) -> Cost { @plus_times(other, -1) }

fn Cost.plus_times(self, other: Cost, factor: Int) -> Cost {
  var total = self
  total.faults += factor * other.faults
  total.moves += factor * other.moves
  for n in 0..max_named { total.left_with[n] += factor * other.left_with[n] }

  total.hours_short += factor * other.hours_short
  total
}

pub fn sum(costs: [Cost]) -> Cost {
  var total = Cost {}
  for each_cost in costs { total = total.plus(each_cost) }

  total
}

// Leaves out all but the first figure that isn't 0, though moves don't hide the next.
pub fn Cost.worst_part(self) -> Cost {
  if @faults > 0 { return Cost { faults: @faults } }
  level = @left_with.find_where(count => count > 0) else return self
  var part = Cost { moves: @moves }
  part.left_with[level] = @left_with[level]
  part
}

// `team_of` has the number of each student's team.
pub fn of_team(people: [Person], members: [Int], team_of: [Int]) -> Cost {
  var cost = of_hours(people, members)
  for member in members {
    cost.faults += people[member].apart.count(
      other => other < member and team_of[other] == team_of[member]
    )
    home = people[member].home
    if home != no_team and home != team_of[member] { cost.moves += 1 }
    level = satisfaction(people, member, team_of)
    if level < max_named { cost.left_with[level] += 1 }
  }

  cost
}

// Returns how many of their picks a student has, or the highest level if none is missing.
pub fn satisfaction(people: [Person], student: Int, team_of: [Int]) -> Int {
  picks = people[student].picks
  granted = picks.count(pick => team_of[pick] == team_of[student])
  if granted == picks.size { max_named } else { granted }
}

// A team that only one member keeps from meeting is one swap from being mended. Counting it as less
// of a fault lets the search get there by steps.
fn of_hours(people: [Person], members: [Int]) -> Cost {
  var all: i128 = -1, all_but_one: i128 = -1, all_but_two: i128 = -1
  for member in members {
    free = people[member].free
    all_but_two = (all_but_two & free) | all_but_one
    all_but_one = (all_but_one & free) | all
    all &= free
  }

  Cost {
    faults: [all, all_but_one, all_but_two].count(hours => hours == 0),
    hours_short: max(0, enough_hours - count_hours(all)),
  }
}

fn count_hours(bits: i128) -> Int {
  u64.wrap(bits).count_ones() + u64.wrap(bits >> 64).count_ones()
}
