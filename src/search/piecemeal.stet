// Puts published teams right one trouble at a time. Settling them all at once means trying the ways
// for each multiplied together, and here they only add up. It may move more students than it has
// to, where one move could have served two troubles.
import ./cost
import ./partial_teams { PartialTeams }
import ./problem { Problem, no_team }
import ./walk { Goal, Walk }

// A student who has no team, or the members of a team that breaks a rule.
type Trouble = List<Int>

// A try gets this share of the effort, so that one which leads nowhere leaves plenty for the other
// troubles. If it runs out, the next has one more move.
const shares = 32

// Listing the troubles and setting up a try go over the whole class several times. Counting that
// keeps many quick tries from taking longer than their effort allows.
const setup_effort_per_student = 20

// Students are about as hard to place as each other, until one has this many times the company.
const company_ratio = 2

// `movable` has the students who aren't pinned, in the order to try them in.
pub fn find_teams(class: Problem, movable: [Int], effort: Int) -> List<List<Int>>? {
  var progress = Progress {
    teams: class.home_teams(movable),
    movable,
    company: class.company(),
    effort,
    effort_for_try: effort / shares,
  }

  var joint_moves = 0
  loop {
    troubles = progress.troubles(class)
    if troubles.is_empty() { return progress.teams }
    if progress.effort <= 0 { return none }

    if progress.next_of(class, troubles) is some(trouble) {
      others = troubles.filter(other => other != trouble)
      moves = progress.moves_for(trouble)
      if not progress.work_on(class, [trouble], others, moves) {
        progress.failures[trouble] = moves + 1
      }
    } else {
      // Those that are left need each other, as a newcomer and a leaver do if teams have one size.
      has_advanced = progress.work_on(class, troubles, [], joint_moves)
      joint_moves = if has_advanced { 0 } else { joint_moves + 1 }
    }
  }
}

type Progress {
  teams: List<List<Int>>,
  movable: List<Int>,
  company: List<Int>,  // by student
  failures: Map<Trouble, Int> = Map(),
  effort: Int,
  effort_for_try: Int,
}

// A trouble is tried with no move, then with one, and so on.
fn Progress.moves_for(self, trouble: Trouble) -> Int { @failures.get(trouble) else 0 }

fn Progress.troubles(self, class: Problem) -> List<Trouble> {
  team_of = class.team_by_student(@teams)
  waiting: List<Trouble> = @movable.filter(it => team_of[it] == no_team).map(it => [it])
  waiting + @teams.filter(members => {
    not members.is_empty()
      and (not class.sizes.allows(members.size)
        or cost.of_team(class.people, members, team_of).faults > 0)
  })
}

// Students with rare hours come first, since those whom they displace can fill other gaps. Next is
// whatever takes one move at most, and then each of the rest in turn. A trouble is given up on once
// it has had enough moves to empty a team and fill it again.
fn Progress.next_of(self, class: Problem, troubles: [Trouble]) -> Trouble? {
  widest = @company.max() else 0
  troubles.filter(trouble => @moves_for(trouble) <= 2 * class.sizes.largest).min_by(trouble => {
    is_common = trouble.all(student => company_ratio * @company[student] > widest)
    (is_common, min(@moves_for(trouble), 2))
  })
}

// ## One try

// Tries to settle the `chosen` troubles with so many moves, and leaves the `others` as they are.
// Returns whether it settled at least their hardest students. Any gaps that it had to leave for
// that are troubles for a later try.
fn Progress.work_on(
  edit self,
  class: Problem,
  chosen: [Trouble],
  others: [Trouble],
  moves: Int,
) -> Bool {
  set_aside = Set.of(others.flat_map(trouble => copy trouble))
  movable = @movable.filter(student => not set_aside.has(student))
  least = chosen.flat_map(trouble => trouble.map(student => @company[student])).min()
    else panic("a trouble has a student")

  // The hardest students go first, since it's quick to find that they can't be settled.
  goal = FirstFound { leaves_gaps_above: company_ratio * least }
  var ways = Walk(class, @teams_without(class, set_aside), movable, @company, @effort_for_try, goal)
  ways.explore(class, moves)
  hardest_settled = ways.goal.teams.take()
  if hardest_settled is not none {
    ways.goal = FirstFound { leaves_gaps_above: none }
    ways.explore(class, moves)
  }

  @effort -= @effort_for_try - ways.effort + setup_effort_per_student * class.people.size
  var teams = ways.goal.teams else hardest_settled else return false
  for team, members in @teams {
    if members.any(member => set_aside.has(member)) { teams[team] = members }
  }

  @teams = teams
  true
}

// A team that's set aside is left empty, so that a new one doesn't take its place. The others have
// their members in the order to try them in.
fn Progress.teams_without(self, class: Problem, set_aside: Set<Int>) -> List<List<Int>> {
  team_of = class.team_by_student(@teams)
  var teams = List.filled(@teams.size, List<Int>())
  for student in class.pinned.flat_map(group => copy group) + @movable {
    if team_of[student] == no_team or set_aside.has(student) { continue }
    teams[team_of[student]].push(student)
  }

  teams
}

// Takes the first teams that have no gap, apart from any whose company is above the limit.
data FirstFound { leaves_gaps_above: Int?, teams: List<List<Int>>? = none }

FirstFound is Goal {
  fn may_leave_gap(self, company: Int) -> Bool {
    @leaves_gaps_above is some(limit) and company > limit
  }

  fn consider(edit self, found: PartialTeams) { @teams = found.teams }

  fn should_stop(edit self, is_out_of_effort: Bool) -> Bool {
    @teams is not none or is_out_of_effort
  }
}
