// Looks for teams that move as few students as it can, and only then for good ones.
import random { Rng }
import ./problem { Problem }
import ./repair
import ./search

// `published` has the members of the teams that are up, beginning with a list for each pinned group.
// The result is as for `search.find_teams`.
pub fn find_teams(class: Problem, published: [List<Int>], seed: Int) -> List<List<Int>>? {
  var rng = random.new(seed)
  settled = with_homes(class, published, edit rng)
  var movable = class.unpinned()
  rng.shuffle(edit movable)
  teams = try repair.fewest_moves(settled, movable, search.effort_for(class)).teams
  search.in_drawn_order(class, teams.filter(team => not team.is_empty()), seed)
}

// A pinned student gets no home, since their move isn't the search's choice. The order is drawn so
// that a tie doesn't always go against the same team.
fn with_homes(take class: Problem, published: [List<Int>], edit rng: Rng) -> Problem {
  var others = published[class.pinned.size..].filter(team => not team.is_empty())
  rng.shuffle(edit others)
  movable = class.unpinned()
  for home, members in published[..class.pinned.size] + others {
    for member in members {
      if movable.has(member) { class.people[member].home = home }
    }
  }

  class
}
