// Teams that are being improved by swaps.
import random { Rng }
import ./cost { Cost }
import ./problem { Problem }

pub type Arrangement {
  pub readonly teams: List<List<Int>>,
  team_of: List<Int>,   // by student
  costs: List<Cost>,    // by team
  movable: List<Int>,   // the students who aren't pinned
  helpable: List<Int>,  // those, and any pinned student who picked one of them

  // These students' teams have changed since a swap was last sought for them.
  unsettled: Set<Int>,
}

pub fn Arrangement.new(class: Problem, take teams: List<List<Int>>) -> Arrangement {
  team_of = class.team_by_student(teams)
  costs = teams.map(members => cost.of_team(class.people, members, team_of))
  movable = class.unpinned()
  helpable = movable + class.pinned.flat_map(group => {
    group.filter(student => class.people[student].picks.any(pick => movable.has(pick)))
  })

  Arrangement { teams, team_of, costs, movable, helpable, unsettled: Set.of(helpable) }
}

pub fn Arrangement.total(self) -> Cost { cost.sum(@costs) }

fn Arrangement.is_pinned(self, student: Int) -> Bool { not @movable.has(student) }

// A student goes from one team to another. Their partner, if they have one, goes the other way.
data Swap { student: Int, from: Int, to: Int, partner: Int? }

// Makes the best swap for the least satisfied student, and so on, until no swap helps or `effort`
// runs out. That counts about one for each time that a student is looked at.
pub fn Arrangement.improve(edit self, class: Problem, edit effort: Int) {
  while effort > 0 and @least_satisfied(class, @unsettled.keys()) is some(student) {
    @unsettled.swap_remove(student)
    swaps = @promising_swaps(class, student)
    effort -= class.people.size + swaps.size * 2 * class.sizes.largest
    if @best_of(class, swaps) is some(swap) { @make(class, swap) }
  }
}

fn Arrangement.least_satisfied(self, class: Problem, students: [Int]) -> Int? {
  students.min_by(student => {
    team = @team_of[student]
    is_at_home = class.people[student].home == team
    (@costs[team].faults == 0, is_at_home, cost.satisfaction(class.people, student, @team_of))
  })
}

// Makes a short chain of swaps at random, whether or not they help. It starts with a student who
// is badly off, and goes on with whoever each swap displaces.
pub fn Arrangement.shake(edit self, class: Problem, edit rng: Rng) {
  few = rng.sample(@helpable, rng.below(@helpable.size / 4 + 1) + 1)
  var student = @least_satisfied(class, few) else return
  for _ in 0..=rng.below(4) {
    promising = rng.choice(@promising_swaps(class, student))
    swap = promising else rng.choice(@swaps_for(class, student)) else return
    @make(class, swap)
    student = swap.partner else return
  }
}

// If their team's only trouble is its picks, a student has nothing to gain but by joining one, or
// by going home.
fn Arrangement.promising_swaps(self, class: Problem, student: Int) -> List<Swap> {
  own = @costs[@team_of[student]]
  var swaps = @swaps_for(class, student)
  if own.faults == 0 and own.hours_short == 0 {
    wanted = class.people[student].picks.map(pick => @team_of[pick])
    swaps.retain(swap => wanted.has(swap.to) or class.people[student].home == swap.to)
  }

  swaps + @swaps_that_bring_picks(class, student)
}

// A student's own pin may keep them from a pick's team, and so may the pins of that team. The pick
// can then come to them instead.
fn Arrangement.swaps_that_bring_picks(self, class: Problem, student: Int) -> List<Swap> {
  class.people[student].picks
    .filter(pick => @is_pinned(student) or @teams[@team_of[pick]].any(it => @is_pinned(it)))
    .flat_map(pick => @swaps_for(class, pick).filter(swap => swap.to == @team_of[student]))
}

// None of these moves a pinned student, or takes a team outside the size limits.
fn Arrangement.swaps_for(self, class: Problem, student: Int) -> List<Swap> {
  if @is_pinned(student) { return [] }
  from = @team_of[student]
  var swaps = List<Swap>()
  for partner in @movable {
    if @team_of[partner] != from {
      swaps.push(Swap { student, from, to: @team_of[partner], partner })
    }
  }

  if @teams[from].size <= class.sizes.smallest { return swaps }
  for to, members in @teams {
    if to != from and 0 < members.size < class.sizes.largest {
      swaps.push(Swap { student, from, to, partner: none })
    }
  }

  swaps
}

// This tries each swap in place, and takes it back.
fn Arrangement.best_of(edit self, class: Problem, swaps: [Swap]) -> Swap? {
  var best: Swap? = none, best_change = Cost {}
  for swap in swaps {
    @exchange(swap)
    var change = @cost_now(class, swap.to).minus(@costs[swap.from]).minus(@costs[swap.to])

    // The other team can only add to that, so a swap that's already no better needs no more work.
    if change < best_change { change = change.plus(@cost_now(class, swap.from)) }
    @exchange(Swap { ..swap, from: swap.to, to: swap.from })

    if change < best_change { (best, best_change) = (swap, change) }
  }

  best
}

fn Arrangement.make(edit self, class: Problem, swap: Swap) {
  @exchange(swap)
  for team in [swap.from, swap.to] {
    @costs[team] = @cost_now(class, team)
    @unsettled.extend(@teams[team].filter(member => @helpable.has(member)))
  }
}

fn Arrangement.cost_now(self, class: Problem, team: Int) -> Cost {
  cost.of_team(class.people, @teams[team], @team_of)
}

fn Arrangement.exchange(edit self, swap: Swap) {
  @place(swap.student, swap.to)
  if swap.partner is some(partner) { @place(partner, swap.from) }
}

fn Arrangement.place(edit self, student: Int, team: Int) {
  edit members = @teams[@team_of[student]]
  _ = members.swap_remove(members.find(student) else panic("team_of agrees with teams"))
  @teams[team].push(student)
  @team_of[student] = team
}
