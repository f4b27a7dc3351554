// Makes teams that can meet, without regard to picks. Swaps move one student at a time, so they can
// miss a team that only works once several have come. This gives each team an hour first, and
// passes students along from team to team to make room, or to fill a new one.
import random { Rng }
import ../../share/week { Hour }
import ./problem { Problem }

// A team's hour is never changed, so a poor choice can leave someone out.
const tries = 10

// If avoided pairs get in the way of every try, they're left for swaps to split.
pub fn find_teams(class: Problem, edit rng: Rng) -> List<List<Int>>? {
  var hours_only = class
  for edit person in hours_only.people { person.apart = [] }

  for attempt in 0..2 * tries {
    teams = seat_everyone(if attempt < tries { class } else { hours_only }, edit rng)
    if teams is not none { return teams }
  }

  none
}

// A new team is only begun for a student who can't be fitted into the others.
fn seat_everyone(class: Problem, edit rng: Rng) -> List<List<Int>>? {
  company = class.company()
  var waiting = class.unpinned()
  rng.shuffle(edit waiting)
  waiting.sort_by(student => company[student])

  var seating = Seating { waiting, pinned: Set.of(class.pinned.flat_map(group => copy group)) }
  for group in class.pinned {
    if not seating.begin_team(class, group, edit rng) { return none }
  }

  while not seating.waiting.is_empty() {
    student = seating.waiting.remove(0)
    var tried = Set<Int>()
    if seating.seat(class, student, edit tried) { continue }
    if not seating.begin_team(class, [student], edit rng) { return none }
  }

  seating.teams.map(team => team.members)
}

data Team { hour: Hour, members: List<Int> }

fn Team.suits(self, class: Problem, student: Int) -> Bool {
  person = class.people[student]
  person.is_free_at(@hour) and not @members.any(member => person.apart.has(member))
}

// Those with the least company are first in `waiting`.
data Seating { teams: List<Team> = [], waiting: List<Int>, pinned: Set<Int> }

// Tries the founders' hours in turn, from the one that suits the most who are waiting. A pinned
// team first tries those of whoever is hardest to place, who may need its members.
fn Seating.begin_team(edit self, class: Problem, founders: [Int], edit rng: Rng) -> Bool {
  var hours = week.hours_where(hour => founders.all(it => class.people[it].is_free_at(hour)))
  rng.shuffle(edit hours)
  hardest = if @pinned.has(founders[0]) { @waiting.first() } else { none }
  ranked = hours.map(hour => {
    takers = @waiting.filter(student => class.people[student].is_free_at(hour))
    (hardest is some(student) and not takers.has(student), -takers.size, hour)
  })

  for (_, _, hour) in ranked.sorted_by(rank => (rank.0, rank.1)) {
    var next = copy self
    next.teams.push(Team { hour, members: founders })
    if next.fill(class, @teams.size) {
      self = next
      return true
    }
  }

  false
}

fn Seating.fill(edit self, class: Problem, team: Int) -> Bool {
  while @teams[team].members.size < class.sizes.smallest {
    var tried = Set<Int>()
    if not @recruit(class, team, edit tried) { return false }
  }

  @teams[team].members.size <= class.sizes.largest
}

// Adds a student to the team. One who can't be spared from theirs is first replaced there.
// allow(may-not-terminate): each call is for a team that hasn't been tried.
fn Seating.recruit(edit self, class: Problem, team: Int, edit tried: Set<Int>) -> Bool {
  tried.add(team)
  if @waiting.find_where(student => @teams[team].suits(class, student)) is some(next) {
    @teams[team].members.push(@waiting.remove(next))
    return true
  }

  for other in 0..@teams.size {
    if tried.has(other) { continue }
    student = @teams[other].members.first_where(
      member => @teams[team].suits(class, member) and not @pinned.has(member)
    ) else continue
    if @teams[other].members.size > class.sizes.smallest or @recruit(class, other, edit tried) {
      @teams[other].members.retain(member => member != student)
      @teams[team].members.push(student)
      return true
    }
  }

  false
}

// Adds the student to a team. If that's full, one of its members is first seated elsewhere.
// allow(may-not-terminate): each call tries a team that hasn't been tried.
fn Seating.seat(edit self, class: Problem, student: Int, edit tried: Set<Int>) -> Bool {
  for team in 0..@teams.size {
    if not @teams[team].suits(class, student) or not tried.add(team) { continue }
    if @teams[team].members.size < class.sizes.largest or @make_room(class, team, edit tried) {
      @teams[team].members.push(student)
      return true
    }
  }

  false
}

fn Seating.make_room(edit self, class: Problem, team: Int, edit tried: Set<Int>) -> Bool {
  for student in @teams[team].members.filter(member => not @pinned.has(member)) {
    if @seat(class, student, edit tried) {
      @teams[team].members.retain(member => member != student)
      return true
    }
  }

  false
}
