// Walks through every way to put teams right with a given number of moves. Each step takes
// something that's wrong, and tries all that could put it right. A `Goal` says what to do with the
// teams that it comes to, and fewest_moves.stet and piecemeal.stet each have one.
import ./partial_teams { PartialTeams }
import ./problem { Problem, no_team }

pub trait Goal {
  // Whether teams will do as they are, if their hardest gap has this much company.
  may_leave_gap(self, company: Int) -> Bool

  // This is given all the teams that will do, in turn.
  consider(edit self, found: PartialTeams)
  should_stop(edit self, is_out_of_effort: Bool) -> Bool
}

pub type Walk<G: Goal> {
  pub goal: G,
  pub readonly effort: Int,
  partial: PartialTeams,
  movable: List<Int>,
  company: List<Int>,  // by student

  // The teams that each student isn't to be tried on. Going back would only undo a move.
  barred: List<List<Int>>,
}

// Effort counts one for each student that's looked at, and these weigh other work against that.
// They're rough, but they decide where a search stops, so changing one can change its teams.
const effort_per_step = 10  // what a step takes, even in the smallest class
const teams_per_effort = 4  // A pass over the teams reads only a few figures of each.

// It starts from `teams`. `movable` has the students who may be moved or placed, in the order to
// try them in.
pub fn Walk.new(
  class: Problem,
  teams: [List<Int>],
  movable: [Int],
  company: [Int],
  take effort: Int,
  take goal: G,
) -> Walk<G> {
  partial = PartialTeams(class, teams, movable, edit effort)
  barred: List<List<Int>> = partial.team_of.map(first_team => [first_team])
  Walk { goal, effort, partial, movable, company, barred }
}

// Tries each way to finish the teams with `spare` more moves, and leaves everyone where they were.
// allow(may-not-terminate): each step uses a move or settles a student.
pub fn Walk.explore(edit self, class: Problem, spare: Int) {
  @effort -= effort_per_step + @effort_for_pass()
  if not @partial.may_be_enough(class, spare) { return }

  if @partial.team_to_shed() is some(team) { return @shed(class, team, spare) }

  @effort -= @partial.waiting.size
  (company, gap) = @hardest_gap(class) else return @offer()
  if @goal.may_leave_gap(company) { return @offer() }
  match gap {
    :short(team) => {
      @break_up(class, team, spare)
      @fill(class, team, spare)
    }
    :waiting(student) => @seat(class, student, spare)
  }
}

type Gap = short(team: Int) | waiting(student: Int)

// Returns the gap whose student has the least company, and how much that is. It has the fewest ways
// to be filled, so a dead end shows before the others' ways have multiplied it.
fn Walk.hardest_gap(self, class: Problem) -> (Int, Gap)? {
  var gaps = List<(Int, Gap)>()
  for team, members in @partial.teams {
    if members.size >= class.sizes.smallest { continue }
    for member in members { gaps.push((@company[member], :short(team))) }
  }

  for student in reverse @partial.waiting { gaps.push((@company[student], :waiting(student))) }

  gaps.min_by(gap => gap.0)
}

fn Walk.offer(edit self) {
  @effort -= @effort_for_pass()
  @goal.consider(@partial)
}

fn Walk.effort_for_pass(self) -> Int { @partial.teams.size / teams_per_effort }

fn Walk.should_stop(edit self) -> Bool { @goal.should_stop(@effort <= 0) }

// ## What could put a team right

// Each member leaves in turn. Once that has been tried, they stay while the others are.
fn Walk.shed(edit self, class: Problem, team: Int, spare: Int) {
  unsettled = @partial.teams[team].filter(member => not @partial.is_settled[member])
  for member in unsettled {
    if @should_stop() { break }
    @put(class, member, no_team)
    @explore(class, spare - 1)
    @put(class, member, team)
    @partial.is_settled[member] = true
  }

  for member in unsettled { @partial.is_settled[member] = false }

  @partial.assess(class, team, edit @effort)
}

fn Walk.break_up(edit self, class: Problem, team: Int, spare: Int) {
  if @partial.teams[team].size > spare { return }
  if @partial.teams[team].any(member => @partial.is_settled[member]) { return }
  members = copy @partial.teams[team]
  for member in members { @put(class, member, no_team) }

  @explore(class, spare - members.size)
  for member in members { @put(class, member, team) }
}

// Someone who is waiting can come at no cost, and anyone else is one more move. Once a student has
// been tried, they're barred while the others are.
fn Walk.fill(edit self, class: Problem, team: Int, spare: Int) {
  var candidates = copy @partial.waiting
  if spare > 0 {
    candidates += @movable.filter(
      student => not @partial.is_settled[student] and not @partial.is_waiting(student)
    )
  }

  @effort -= candidates.size
  candidates.retain(student => @may_join(class, student, team, spare - @cost_to_take(student)))
  needed = class.sizes.smallest - @partial.teams[team].size
  if needed > candidates.size or needed > spare + candidates.count(it => @partial.is_waiting(it)) {
    return
  }

  // The first to come has to leave enough after them.
  candidates.truncate(candidates.size - needed + 1)
  for student in candidates {
    @try_on(class, student, team, spare - @cost_to_take(student))
    @barred[student].push(team)
  }

  for student in candidates { _ = @barred[student].pop() }
}

fn Walk.cost_to_take(self, student: Int) -> Int { Int(not @partial.is_waiting(student)) }

// With moves to spare, a new team is tried first, since joining another can set off any chain of
// them. Otherwise it's tried last, since larger teams grant more picks.
fn Walk.seat(edit self, class: Problem, student: Int, spare: Int) {
  if spare > 0 { @begin_team(class, student, spare) }
  for team in 0..@partial.teams.size {
    if not @partial.teams[team].is_empty() { @try_on(class, student, team, spare) }
  }

  if spare == 0 { @begin_team(class, student, spare) }
}

// A team that has been emptied is no different from a new one.
fn Walk.begin_team(edit self, class: Problem, student: Int, spare: Int) {
  if @partial.waiting.size + spare < class.sizes.smallest { return }
  team = @partial.add_empty_team()
  @try_on(class, student, team, spare)
  @partial.drop_last_team()
}

fn Walk.try_on(edit self, class: Problem, student: Int, team: Int, spare: Int) {
  @effort -= 1
  if not @may_join(class, student, team, spare) or @should_stop() { return }
  from = @partial.team_of[student]
  @partial.is_settled[student] = true
  @put(class, student, team)
  @explore(class, spare)
  @partial.is_settled[student] = false
  @put(class, student, from)
}

fn Walk.may_join(self, class: Problem, student: Int, team: Int, spare: Int) -> Bool {
  @partial.may_fit(class, student, team, spare) and not @barred[student].has(team)
}

fn Walk.put(edit self, class: Problem, student: Int, team: Int) {
  @partial.put(class, student, team, edit @effort)
}
