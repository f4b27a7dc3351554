// Gives the teams that the search found their numbers. It's told who is together and nothing of the
// lists, so the numbers say no more than the teams do. Each result has the teams by place.
import graph
import ./search/split { Split }
import ./state { Class, PublishedTeam }

// A pinned team keeps its place, if there are still that many teams. The rest fill the others.
pub fn for_build(class: Class, found: Split<Text>) -> List<List<Text>> {
  count = found.pinned.size + found.others.size
  kept = class.pinned_places().filter(place => place < count)
  var teams = found.pinned[kept.size..] + found.others
  for i, place in kept { teams.insert(place, found.pinned[i]) }

  teams
}

// A pinned team always keeps its place, and the rest take those where the most students stay. Any
// that's left over is new. Each gap in the result is an empty list.
pub fn for_revision(
  class: Class,
  published: [PublishedTeam],
  found: Split<Text>,
) -> List<List<Text>> {
  var placed = Map<Int, List<Text>>()
  for i, place in class.pinned_places() { placed[place] = found.pinned[i] }

  highest = published.find_last_where(team => not team.members.is_empty())
    else panic("some teams were published")
  var new_place = highest + 1
  for i, kept in best_homes(published, unpinned_places(class, published), found.others) {
    while placed.has(new_place) { new_place += 1 }

    placed[kept else new_place] = found.others[i]
  }

  count = placed.keys().map(place => place + 1).max() else 0
  List.filled_by(count, place => copy (placed.get(place) else []))
}

// The places of the published teams that nobody is pinned to.
pub fn unpinned_places(class: Class, published: [PublishedTeam]) -> List<Int> {
  pinned = class.pinned_places()
  List
    .filled_by(published.size, place => place)
    .filter(place => not pinned.has(place) and not published[place].members.is_empty())
}

// Shares out `homes` so that the most students stay. A team on which nobody would stay gets none.
fn best_homes(published: [PublishedTeam], homes: [Int], teams: [List<Text>]) -> List<Int?> {
  stayers =
    teams.flat_map(team => homes.map(home => team.count(id => published[home].members.has(id))))
  most = stayers.max() else 0
  chosen =
    graph.min_cost_assignment(teams.size, homes.size, stayers.map(count => u32(most - count)))
  List.filled_by(teams.size, team => {
    column = Int(try chosen[team])
    if stayers[team * homes.size + column] > 0 { homes[column] } else { none }
  })
}
