// Looks for the teams that move the fewest students from their homes, and for the best of those. It
// tries every way to make no move, then one, and so on.
import ./cost { Cost }
import ./partial_teams { PartialTeams }
import ./problem { Problem, no_team }
import ./walk { Goal, Walk }

// No teams that keep the rules have fewer than `moves`, and `teams` have just so many. If it
// `is_complete`, they're the best of those, or there are none at all.
pub data Fewest { teams: List<List<Int>>?, moves: Int, is_complete: Bool }

// With one newcomer at most, there are few enough ways to make this many moves to try them all.
const certain_moves = 2

// `movable` has the students who aren't pinned, in the order to try them in.
pub fn find(class: Problem, movable: [Int], effort: Int) -> Fewest {
  var ways = Walk(class, class.home_teams(movable), movable, class.company(), effort, Best {})
  newcomers = movable.count(student => class.people[student].home == no_team)
  for moves in 0..=movable.size - newcomers {
    ways.goal = Best { must_find: newcomers <= 1 and moves <= certain_moves }
    ways.explore(class, moves)
    if ways.goal.teams is not none or ways.goal.was_cut_short {
      return Fewest { teams: ways.goal.teams, moves, is_complete: not ways.goal.was_cut_short }
    }
  }

  Fewest { teams: none, moves: 0, is_complete: true }
}

// Keeps the finished teams that cost the least. If it `must_find` any that there are, running out
// of effort doesn't stop it until it has some.
data Best {
  must_find: Bool = false,
  teams: List<List<Int>>? = none,
  cost: Cost = Cost {},  // of those teams
  was_cut_short: Bool = false,
}

Best is Goal {
  fn may_leave_gap(self, _company: Int) -> Bool { false }

  fn consider(edit self, found: PartialTeams) {
    total = found.total()
    if @teams is not none and @cost <= total { return }
    @teams = found.teams
    @cost = total
  }

  fn should_stop(edit self, is_out_of_effort: Bool) -> Bool {
    cannot_be_bettered = @teams is not none and @cost == (Cost { moves: @cost.moves })
    if cannot_be_bettered { return true }
    if is_out_of_effort and not (@must_find and @teams is none) { @was_cut_short = true }
    @was_cut_short
  }
}
