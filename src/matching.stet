// Hands a class's answers to the search. Their lists go in, and only teams come out.
part proofs/kept_apart

import calls
import cores
import tasks
import server/private_rows
import ./numbering
import ./search/problem { Person, Problem }
import ./search/revision
import ./search/search
import ./soundness { avoids }
import ./state { Class, Draft, PublishedTeam, State, Wishes }

pub const too_busy = "The server is too busy to build teams. Try again in a moment."

// Returns none if the search found no teams. `uses` keeps it from logging, sending or saving.
pub fn propose(db: State, id: Str, class: Class, seed: Int) -> Draft? uses tasks {
  // The lists come from the same moment as the class, and the draft has that moment's count.
  proved require db.classes.row(id) is some(saved) and identical(saved, class)
  claim if succeeds and result is some(built) { is_drawn_up_for(class, built) }
  claim if fails refusal { identical(refusal, calls.unreachable(too_busy)) }

  // A team's order depends only on who is in it, so it can't tell anyone about their lists.
  claim if succeeds and result is some(built) {
    every team in built.teams {
      every i in 1..team.size { team[i - 1] <= team[i] }
    }
  }

  claim if still_work(db, id, class) {
    succeeds and result is some(built) and moves_nobody(class, built)
  }

  if class.before_revision is some(published) {
    unmoved = draft_of(class, without_leavers(class, published))
    if are_pins_at_home(class, published) and soundness.is_sound(db.wishes, id, class, unmoved) {
      return unmoved
    }
  }

  ids = Set.of(class.students.keys())
  puzzle = problem_for(db, id, class, ids)
  homes = class.before_revision.map(published => published_for(class, published, ids))

  // This runs on another thread, so that other requests don't wait for it.
  found = cores.compute(() => match homes {
    some(teams) => revision.find_teams(puzzle, teams, seed)
    none => search.find_teams(puzzle, seed)
  }) else fail calls.unreachable(too_busy)

  teams = (try found).map(team => team.map(student => copy ids.key_at(student)))
  draft_of(class, match class.before_revision {
    some(published) => numbering.in_places(class, published, teams)
    none => keep_places(teams, class.pinned_by_team())
  })
}

fn draft_of(class: Class, teams: [List<Text>]) -> Draft {
  var draft = Draft(class, teams.map(team => team.sorted()))
  draft.pins = pins_in(draft.teams, class.pinned_by_team())
  draft
}

// The draft's change count and pins follow from its teams and the class's row, which has no lists.
pub spec fn is_drawn_up_for(class: Class, draft: Draft) -> Bool {
  draft.change_count == class.change_count
    and identical(draft.pins, pins_in(draft.teams, class.pinned_by_team()))
}

// A student's number in the problem is their position in `ids`. Anyone who has left has none.
fn problem_for(db: State, id: Str, class: Class, ids: Set<Text>) -> Problem {
  // Two students are kept apart if either avoids the other, and every other pick counts.
  claim result.people.size == ids.size and every one, author in ids.keys() {
    every other, named in ids.keys() {
      is_apart = are_kept_apart(db, id, author, named)
      result.people[one].apart.has(other) == is_apart
        and result.people[one].picks.has(other)
          == (has_picked(db, id, author, named) and not is_apart)
    }
  }

  authors = ids.keys().map(it => Author(db, id, it))
  groups = class.pinned_by_team().filter(group => not group.is_empty())
  Problem {
    people: authors.map(author => author.as_person(class, authors)),
    sizes: class.sizes,
    pinned: groups.map(group => group.filter_map(it => ids.position(it))),
  }
}

data Author { id: Text, lists: Wishes }

fn Author.new(db: State, class_id: Str, id: Str) -> Author {
  stored = db.wishes.get((class_id, id)) else return Author { id, lists: Wishes {} }
  Author { id, lists: stored.read(private_rows.read_as(stored.owner)) else never }
}

// Both lists are in the class's order, which says nothing of who asked.
fn Author.as_person(self, class: Class, everyone: [Author]) -> Person {
  numbers = List.filled_by(everyone.size, number => number)
  Person {
    ..Person(class.hours_of(@id)),
    picks: numbers.filter(other => @may_get(everyone[other])),
    apart: numbers.filter(other => @is_kept_from(everyone[other])),
  }
}

fn Author.is_kept_from(self, other: Author) -> Bool {
  @lists.avoid.has(other.id) or other.lists.avoid.has(@id)
}

// A pick that can never be granted would leave its author looking less satisfied than whoever
// asked.
fn Author.may_get(self, other: Author) -> Bool {
  @lists.picks.has(other.id) and not @is_kept_from(other)
}

// The search lists the teams that have pins first. This puts each back at its old number, if there
// are still that many teams.
fn keep_places(found: [List<Text>], pinned: [List<Text>]) -> List<List<Text>> {
  places = List.filled_by(pinned.size, team => team).filter(team => not pinned[team].is_empty())
  kept = places.count(place => place < found.size)
  var teams: List<List<Text>> = found[kept..]
  for i in 0..kept { teams.insert(places[i], found[i]) }

  teams
}

expect keep_places([["a"], ["b"], ["x"], ["y"]], [[], ["a"], [], ["b"]])
  == [["x"], ["a"], ["y"], ["b"]]

expect keep_places([["a"], ["b"]], [[], ["a"], ["b"]]) == [["b"], ["a"]]

fn pins_in(teams: [List<Text>], pinned: [List<Text>]) -> Map<Text, Int> {
  var pins = Map<Text, Int>()
  for team, members in teams {
    for id in members {
      if pinned.any(group => group.has(id)) { pins[id] = team }
    }
  }

  pins
}

// ## Revising

fn without_leavers(class: Class, published: [PublishedTeam]) -> List<List<Text>> {
  published.map(team => class.without_leavers(team.members))
}

fn are_pins_at_home(class: Class, published: [PublishedTeam]) -> Bool {
  claim result == every student: Text {
    if soundness.pinned_to(class, student) is some(place) {
      published.get(place) is some(team) and team.members.has(student)
    }
  }

  draft = class.draft else return true
  draft.pins.all((student, place) => {
    not class.students.has(student)
      or (published.get(place) is some(team) and team.members.has(student))
  })
}

// The published teams, as the search knows their members. A pin may be to a team that's new.
fn published_for(class: Class, published: [PublishedTeam], ids: Set<Text>) -> List<List<Int>> {
  numbering.known_places(class, published).map(place => {
    team = published.get(place) else return []
    team.members.filter_map(it => ids.position(it))
  })
}

// The published teams, without their leavers, keep every rule and pin. So there's no newcomer.
pub spec fn still_work(db: State, id: Str, class: Class) -> Bool {
  class.before_revision is some(published)
    and are_pins_at_home(class, published)
    and soundness.is_sound(db.wishes, id, class, draft_of(class, without_leavers(class, published)))
}

pub spec fn moves_nobody(class: Class, draft: Draft) -> Bool {
  class.before_revision is some(published)
    and draft.teams.size == published.size
    and every place, team in published {
      every student: Text {
        draft.teams[place].has(student)
          == (team.members.has(student) and class.students.has(student))
      }
    }
}
