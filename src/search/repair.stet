// Mends published teams with the fewest moves. It tries every way to do that with no move, then
// with one, and so on. Each step takes something that's wrong, and tries all that could put it
// right.
import ./cost { Cost }
import ./problem { Problem, no_team }

// No teams that keep the rules have fewer than `fewest_moves`, and `teams` have just so many. If it
// `is_complete`, they're the best of those, or there are none at all.
pub data Repaired { teams: List<List<Int>>?, fewest_moves: Int, is_complete: Bool }

// With one newcomer at most, there are few enough ways to make this many moves to try them all.
const certain_moves = 2

// `movable` has the students who aren't pinned, in the order to try them in.
pub fn fewest_moves(class: Problem, movable: [Int], effort: Int) -> Repaired {
  var repair = Repair(class, movable, class.company(), effort)
  newcomers = repair.waiting.size
  for moves in 0..=movable.size - newcomers {
    repair.must_finish = newcomers <= 1 and moves <= certain_moves
    repair.mend(class, moves)
    if repair.best is not none or repair.was_cut_short {
      return Repaired {
        teams: repair.best?.teams,
        fewest_moves: moves,
        is_complete: not repair.was_cut_short,
      }
    }
  }

  Repaired { teams: none, fewest_moves: 0, is_complete: true }
}

// Looks for any way to mend the teams with so many moves, among those who are pinned or `movable`.
// Failing that, it settles for placing the hardest students, and leaves gaps that have over twice
// their `company`. So the result may have short teams, and students who are on none.
pub fn first_found(
  class: Problem,
  movable: [Int],
  company: [Int],
  moves: Int,
  edit effort: Int,
) -> List<List<Int>>? {
  var repair = Repair(class, movable, company, effort)
  var troubled = copy repair.waiting
  for team, members in repair.teams {
    if repair.to_shed[team] > 0 or members.size < class.sizes.smallest { troubled += members }
  }

  // The hardest part is quick to rule out, so it's tried first.
  repair.most_company = 2 * (troubled.map(student => company[student]).min() else 0)
  repair.mend(class, moves)
  hardest_part = repair.best.take()
  if hardest_part is not none {
    repair.most_company = class.people.size
    repair.mend(class, moves)
  }

  effort = repair.effort
  repair.best?.teams else hardest_part?.teams
}

data Mended { teams: List<List<Int>>, cost: Cost }

type Repair {
  teams: List<List<Int>>,
  costs: List<Cost>,   // by team
  to_shed: List<Int>,  // by team, the fewest who have to leave it
  team_of: List<Int>,  // by student
  company: List<Int>,  // by student
  student_count: Int,
  waiting: List<Int>,
  movable: List<Int>,

  // By student. Those who are pinned or have been placed stay where they are.
  is_settled: List<Bool>,

  // The teams that each student isn't to be tried on. Going back home would only undo a move.
  barred: List<List<Int>>,

  // With this, the first teams that are found will do, and they may leave gaps that have more
  // company than it.
  most_company: Int? = none,
  best: Mended? = none,
  effort: Int,
  must_finish: Bool = false,
  was_cut_short: Bool = false,
}

fn Repair.new(class: Problem, movable: [Int], company: [Int], effort: Int) -> Repair {
  teams = class.home_teams(movable)
  team_of = class.team_by_student(teams)
  var is_settled = List.filled(class.people.size, true)
  for student in movable { is_settled[student] = false }

  var repair = Repair {
    costs: List.filled(teams.size, Cost {}),
    to_shed: List.filled(teams.size, 0),
    student_count: movable.size + class.pinned.sum(group => group.size),
    waiting: movable.filter(student => team_of[student] == no_team),
    barred: class.people.map(person => if person.home == no_team { [] } else { [person.home] }),
    teams,
    team_of,
    is_settled,
    movable,
    company,
    effort,
  }

  for team in 0..repair.teams.size { repair.assess(class, team) }

  repair
}

// Tries each way to finish the teams with `spare` more moves, and leaves them as they were.
// allow(may-not-terminate): each step uses a move or settles a student.
fn Repair.mend(edit self, class: Problem, spare: Int) {
  @effort -= 10 + @teams.size / 4
  if not @may_be_enough(class, spare) { return }

  if @to_shed.find_where(count => count > 0) is some(team) { return @shed(class, team, spare) }

  @effort -= @waiting.size
  (company, gap) = @hardest_gap(class) else return @keep_if_best()
  if @most_company is some(most) and company > most { return @keep_if_best() }
  match gap {
    :short(team) => {
      @break_up(class, team, spare)
      @fill(class, team, spare)
    }
    :waiting(student) => @seat(class, student, spare)
  }
}

type Gap = short(team: Int) | waiting(student: Int)

// Returns the gap whose student has the least company, and how much that is. It has the fewest ways
// to be filled, so a dead end shows before the others' ways have multiplied it.
fn Repair.hardest_gap(self, class: Problem) -> (Int, Gap)? {
  var gaps = List<(Int, Gap)>()
  for team, members in @teams {
    if members.size >= class.sizes.smallest { continue }
    for member in members { gaps.push((@company[member], :short(team))) }
  }

  for student in reverse @waiting { gaps.push((@company[student], :waiting(student))) }

  gaps.min_by(gap => gap.0)
}

fn Repair.keep_if_best(edit self) {
  var total = Cost {}
  for team_cost in @costs { total = total.plus(team_cost) }

  @effort -= @teams.size / 4
  if @best is some(best) and best.cost <= total { return }
  @best = Mended { teams: @teams, cost: total }
}

fn Repair.should_stop(edit self) -> Bool {
  if @best is not none and @most_company is not none { return true }
  if @best is some(best) and best.cost == (Cost { moves: best.cost.moves }) { return true }
  if @effort <= 0 and not (@must_finish and @best is none) { @was_cut_short = true }
  @was_cut_short
}

// ## What could put a team right

// Each member leaves in turn. Once that has been tried, they stay while the others are.
fn Repair.shed(edit self, class: Problem, team: Int, spare: Int) {
  unsettled = @teams[team].filter(member => not @is_settled[member])
  for member in unsettled {
    if @should_stop() { break }
    @put(class, member, no_team)
    @mend(class, spare - 1)
    @put(class, member, team)
    @is_settled[member] = true
  }

  for member in unsettled { @is_settled[member] = false }

  @assess(class, team)
}

fn Repair.break_up(edit self, class: Problem, team: Int, spare: Int) {
  if @teams[team].size > spare or @teams[team].any(member => @is_settled[member]) { return }
  members = copy @teams[team]
  for member in members { @put(class, member, no_team) }

  @mend(class, spare - members.size)
  for member in members { @put(class, member, team) }
}

// Someone who is waiting can come at no cost, and anyone else is one more move. Once a student has
// been tried, they're barred while the others are.
fn Repair.fill(edit self, class: Problem, team: Int, spare: Int) {
  var candidates = copy @waiting
  if spare > 0 {
    candidates += @movable.filter(
      student => not @is_settled[student] and @team_of[student] != no_team
    )
  }

  @effort -= candidates.size
  candidates.retain(student => @may_join(class, student, team, spare - @cost_to_take(student)))
  needed = class.sizes.smallest - @teams[team].size
  if needed > candidates.size or needed > spare + candidates.count(it => @team_of[it] == no_team) {
    return
  }

  // The first to come has to leave enough after them.
  candidates.truncate(candidates.size - needed + 1)
  for student in candidates {
    @try_on(class, student, team, spare - @cost_to_take(student))
    @barred[student].push(team)
  }

  for student in candidates { _ = @barred[student].pop() }
}

fn Repair.cost_to_take(self, student: Int) -> Int { Int(@team_of[student] != no_team) }

// With moves to spare, a new team is tried first, since joining another can set off any chain of
// them. Otherwise it's tried last, since larger teams grant more picks.
fn Repair.seat(edit self, class: Problem, student: Int, spare: Int) {
  if spare > 0 { @begin_team(class, student, spare) }
  for team in 0..@teams.size {
    if not @teams[team].is_empty() { @try_on(class, student, team, spare) }
  }

  if spare == 0 { @begin_team(class, student, spare) }
}

// A team that has been emptied is no different from a new one.
fn Repair.begin_team(edit self, class: Problem, student: Int, spare: Int) {
  if @waiting.size + spare < class.sizes.smallest { return }
  @teams.push([])
  @costs.push(Cost {})
  @to_shed.push(0)
  @try_on(class, student, @teams.size - 1, spare)
  _ = (@teams.pop(), @costs.pop(), @to_shed.pop())
}

fn Repair.try_on(edit self, class: Problem, student: Int, team: Int, spare: Int) {
  @effort -= 1
  if not @may_join(class, student, team, spare) or @should_stop() { return }
  from = @team_of[student]
  @is_settled[student] = true
  @put(class, student, team)
  @mend(class, spare)
  @is_settled[student] = false
  @put(class, student, from)
}

fn Repair.put(edit self, class: Problem, student: Int, team: Int) {
  from = replace(edit @team_of[student], team)
  edit old_list = if from == no_team { @waiting } else { @teams[from] }
  _ = old_list.swap_remove(old_list.find(student) else panic("team_of agrees with teams"))
  edit new_list = if team == no_team { @waiting } else { @teams[team] }
  new_list.push(student)
  for changed in [from, team] {
    if changed != no_team { @assess(class, changed) }
  }
}

fn Repair.assess(edit self, class: Problem, team: Int) {
  size = @teams[team].size
  @costs[team] = cost.of_team(class.people, @teams[team], @team_of)
  @to_shed[team] = max(size - class.sizes.largest, 0)
  @effort -= size
  if @costs[team].faults == 0 { return }
  @to_shed[team] = max(@to_shed[team], max(@fewest_absent(class, team), 1))
  @effort -= size
}

// ## What can't work

// The student has to fit with those who can't leave, which is everyone once the moves are used up.
fn Repair.may_join(self, class: Problem, student: Int, team: Int, spare: Int) -> Bool {
  person = class.people[student]
  if @teams[team].size - spare >= class.sizes.largest or @barred[student].has(team) { return false }
  var free = person.free, staying = 0
  for member in @teams[team] {
    if spare > 0 and not @is_settled[member] { continue }
    free &= class.people[member].free
    staying += 1
    if free == 0 or person.apart.has(member) { return false }
  }

  staying < class.sizes.largest
}

// The fewest members who can't make an hour that suits all who are settled. With no such hour, no
// number of moves is enough.
fn Repair.fewest_absent(self, class: Problem, team: Int) -> Int {
  var missed_by = List.filled(@teams[team].size + 1, i128(-1))  // the hours that at most n miss
  for member in @teams[team] {
    for n in reverse 0..missed_by.size {
      missed_by[n] &= class.people[member].free
      if n > 0 and not @is_settled[member] { missed_by[n] |= missed_by[n - 1] }
    }
  }

  missed_by.find_where(hours => hours != 0) else class.people.size + 1
}

// A move takes one student off a team, and puts one on. So this counts how many have to leave a
// team, and how many have to come to one, if the smallest are broken up when they can't be filled.
fn Repair.may_be_enough(self, class: Problem, spare: Int) -> Bool {
  (sizes, students) = (class.sizes, @student_count)
  var count = 0, shed = 0, leaving = 0, coming = -@waiting.size
  var short = List.filled(sizes.smallest, 0)  // how many teams there are of each size
  for team, members in @teams {
    if members.is_empty() { continue }
    count += 1
    shed += @to_shed[team]
    leaving += max(members.size - sizes.largest, 0)
    if members.size < sizes.smallest {
      short[members.size] += 1
      coming += sizes.smallest - members.size
    }
  }

  coming += max(students.ceil_div(sizes.largest) - count, 0) * sizes.smallest
  for size in 1..sizes.smallest {
    for _ in 0..short[size] {
      if coming <= spare and count * sizes.smallest <= students { break }
      count -= 1
      leaving += size
      coming -= sizes.smallest - size
    }
  }

  sizes.can_split(students) and shed <= spare and leaving <= spare and coming <= spare
}
