// Gives a revision's teams their numbers. It's told who is together and nothing of the lists, so
// the numbers say no more than the teams do.
import graph
import ./state { Class, PublishedTeam }

// The places that a rerun starts from: first those that have pins, and then the other published
// teams'.
pub fn known_places(class: Class, published: [PublishedTeam]) -> List<Int> {
  pinned = pinned_places(class)
  pinned + List
    .filled_by(published.size, place => place)
    .filter(place => not pinned.has(place) and not published[place].members.is_empty())
}

fn pinned_places(class: Class) -> List<Int> {
  pinned = class.pinned_by_team()
  List.filled_by(pinned.size, place => place).filter(place => not pinned[place].is_empty())
}

// `found` lists the teams that have pins first, in order. Each gap in the result is an empty list.
pub fn in_places(
  class: Class,
  published: [PublishedTeam],
  found: [List<Text>],
) -> List<List<Text>> {
  var places = pinned_places(class)
  highest = published.find_last_where(team => not team.members.is_empty())
    else panic("some teams were published")
  var new_place = highest + 1
  homes = known_places(class, published)[places.size..]
  for kept in best_homes(published, homes, found[places.size..]) {
    while places.has(new_place) { new_place += 1 }

    places.push(kept else new_place)
  }

  var teams = List.filled((places.max() else -1) + 1, List<Text>())
  for i, place in places { teams[place] = found[i] }

  teams
}

// Shares out `homes` so that the most students stay. A team on which nobody would stay gets none.
fn best_homes(published: [PublishedTeam], homes: [Int], teams: [List<Text>]) -> List<Int?> {
  stayers =
    teams.flat_map(team => homes.map(home => team.count(id => published[home].members.has(id))))
  most = stayers.max() else 0
  chosen =
    graph.min_cost_assignment(teams.size, homes.size, stayers.map(count => u32(most - count)))
  List.filled_by(teams.size, team => {
    column = Int(try chosen[team])
    if stayers[team * homes.size + column] > 0 { homes[column] } else { none }
  })
}
