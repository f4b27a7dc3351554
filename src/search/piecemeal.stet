// Mends published teams one trouble at a time. Mending them all at once means trying the ways for
// each multiplied together, and here they only add up. It may move more students than it has to,
// where one move could have served two troubles.
import ./cost
import ./problem { Problem, no_team }
import ./repair

// A student who has no team, or the members of a team that breaks a rule.
type Trouble = List<Int>

// A try gets this share of the effort. If it runs out, the next has one more move.
const shares = 32

// `movable` has the students who aren't pinned, in the order to try them in.
pub fn mend(class: Problem, movable: [Int], effort: Int) -> List<List<Int>>? {
  var mending = Mending {
    teams: class.home_teams(movable),
    movable,
    company: class.company(),
    effort,
    effort_for_try: effort / shares,
  }

  var joint_moves = 0
  loop {
    troubles = mending.troubles(class)
    if troubles.is_empty() { return mending.teams }
    if mending.effort <= 0 { return none }

    if mending.next_of(class, troubles) is some(trouble) {
      others = troubles.filter(other => other != trouble)
      moves = mending.moves_for(trouble)
      if not mending.mend_without(class, others, moves) { mending.failures[trouble] = moves + 1 }
    } else {
      // Those that are left need each other, as a newcomer and a leaver do if teams have one size.
      joint_moves = if mending.mend_without(class, [], joint_moves) { 0 } else { joint_moves + 1 }
    }
  }
}

type Mending {
  teams: List<List<Int>>,
  movable: List<Int>,
  company: List<Int>,  // by student
  failures: Map<Trouble, Int> = Map(),
  effort: Int,
  effort_for_try: Int,
}

// A trouble is tried with no move, then with one, and so on.
fn Mending.moves_for(self, trouble: Trouble) -> Int { @failures.get(trouble) else 0 }

fn Mending.troubles(self, class: Problem) -> List<Trouble> {
  team_of = class.team_by_student(@teams)
  waiting: List<Trouble> = @movable.filter(it => team_of[it] == no_team).map(it => [it])
  waiting + @teams.filter(members => {
    not members.is_empty()
      and (not class.sizes.allows(members.size)
        or cost.of_team(class.people, members, team_of).faults > 0)
  })
}

// Students with rare hours come first, since those whom they displace can fill other gaps. Next is
// whatever takes one move at most, and then each of the rest in turn. A trouble is given up on once
// it has had enough moves to empty a team and fill it again.
fn Mending.next_of(self, class: Problem, troubles: [Trouble]) -> Trouble? {
  widest = @company.max() else 0
  troubles.filter(trouble => @moves_for(trouble) <= 2 * class.sizes.largest).min_by(trouble => {
    is_common = trouble.all(student => 2 * @company[student] > widest)
    (is_common, min(@moves_for(trouble), 2))
  })
}

// Repairs the class as if the teams so far had been published, and the `others` weren't in it.
fn Mending.mend_without(edit self, class: Problem, others: [Trouble], moves: Int) -> Bool {
  absent = Set.of(others.flat_map(trouble => copy trouble))
  var rest = class
  for student, team in class.team_by_student(@teams) { rest.people[student].home = team }

  // A group for every team keeps a new one from taking the place of one that's absent.
  rest.pinned = class.pinned.map(group => group.filter(student => not absent.has(student)))
  rest.pinned.grow_by(@teams.size - rest.pinned.size, [])

  var left = @effort_for_try
  present = @movable.filter(student => not absent.has(student))
  found = repair.first_found(rest, present, @company, moves, edit left)
  @effort -= @effort_for_try - left + 20 * class.people.size
  var teams = found else return false
  for team, members in @teams {
    if members.any(member => absent.has(member)) { teams[team] = members }
  }

  @teams = teams
  true
}
