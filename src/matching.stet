// Hands a class's answers to the search. Their lists go in, and only teams come out.
part proofs/kept_apart

import calls
import cores
import tasks
import server/private_rows
import ./numbering
import ./search/problem { Person, Problem }
import ./search/revision
import ./search/search
import ./search/split { Split }
import ./soundness { avoids }
import ./state { Class, Draft, PublishedTeam, State, Wishes }

pub const too_busy = "The server is too busy to build teams. Try again in a moment."

// Returns none if the search found no teams. `uses` keeps it from logging, sending or saving.
pub fn propose(db: State, id: Str, class: Class, seed: Int) -> Draft? uses tasks {
  // The lists come from the same moment as the class, and the draft has that moment's count.
  proved require db.classes.row(id) is some(saved) and identical(saved, class)
  claim if succeeds and result is some(built) { is_drawn_up_for(class, built) }
  claim if fails refusal { identical(refusal, calls.unreachable(too_busy)) }

  // A team's order depends only on who is in it, so it can't tell anyone about their lists.
  claim if succeeds and result is some(built) {
    every team in built.teams {
      every i in 1..team.size { team[i - 1] <= team[i] }
    }
  }

  claim if still_work(db, id, class) {
    succeeds and result is some(built) and moves_nobody(class, built)
  }

  teams = match class.before_revision {
    some(published) => revised_teams(db, id, class, published, seed)
    none => fresh_teams(db, id, class, seed)
  }

  draft_of(class, try teams)
}

// A first build, or a rerun outside a revision.
fn fresh_teams(db: State, id: Str, class: Class, seed: Int) -> List<List<Text>>? {
  claim if fails refusal { identical(refusal, calls.unreachable(too_busy)) }

  ids = Set.of(class.students.keys())
  puzzle = problem_for(db, id, class, ids)

  // A search runs on another thread, so that other requests don't wait for it.
  found = cores.compute(() => search.find_teams(puzzle, seed)) else fail calls.unreachable(too_busy)
  numbering.for_build(class, by_id(try found, ids))
}

fn by_id(teams: Split<Int>, ids: Set<Text>) -> Split<Text> {
  teams.map(student => copy ids.key_at(student))
}

fn draft_of(class: Class, teams: [List<Text>]) -> Draft {
  var draft = Draft(class, teams.map(team => team.sorted()))
  draft.pins = pins_in(draft.teams, class.pinned_by_team())
  draft
}

// The draft's change count and pins follow from its teams and the class's row, which has no lists.
pub spec fn is_drawn_up_for(class: Class, draft: Draft) -> Bool {
  draft.change_count == class.change_count
    and identical(draft.pins, pins_in(draft.teams, class.pinned_by_team()))
}

// A student's number in the problem is their position in `ids`. Anyone who has left has none.
fn problem_for(db: State, id: Str, class: Class, ids: Set<Text>) -> Problem {
  // Two students are kept apart if either avoids the other, and every other pick counts.
  claim result.people.size == ids.size and every one, author in ids.keys() {
    every other, named in ids.keys() {
      is_apart = are_kept_apart(db, id, author, named)
      result.people[one].apart.has(other) == is_apart
        and result.people[one].picks.has(other)
          == (has_picked(db, id, author, named) and not is_apart)
    }
  }

  authors = ids.keys().map(it => Author(db, id, it))
  groups = class.pinned_by_team()
  Problem {
    people: authors.map(author => author.as_person(class, authors)),
    sizes: class.sizes,
    pinned: class.pinned_places().map(place => numbers_of(groups[place], ids)),
  }
}

fn numbers_of(students: [Text], ids: Set<Text>) -> List<Int> {
  students.filter_map(it => ids.position(it))
}

data Author { id: Text, lists: Wishes }

fn Author.new(db: State, class_id: Str, id: Str) -> Author {
  stored = db.wishes.get((class_id, id)) else return Author { id, lists: Wishes {} }
  Author { id, lists: stored.read(private_rows.read_as(stored.owner)) else never }
}

// Both lists are in the class's order, which says nothing of who asked.
fn Author.as_person(self, class: Class, everyone: [Author]) -> Person {
  numbers = List.filled_by(everyone.size, number => number)
  Person {
    ..Person(class.hours_of(@id)),
    picks: numbers.filter(other => @may_get(everyone[other])),
    apart: numbers.filter(other => @is_kept_from(everyone[other])),
  }
}

fn Author.is_kept_from(self, other: Author) -> Bool {
  @lists.avoid.has(other.id) or other.lists.avoid.has(@id)
}

// A pick that can never be granted would leave its author looking less satisfied than whoever
// asked.
fn Author.may_get(self, other: Author) -> Bool {
  @lists.picks.has(other.id) and not @is_kept_from(other)
}

fn pins_in(teams: [List<Text>], pinned: [List<Text>]) -> Map<Text, Int> {
  var pins = Map<Text, Int>()
  for team, members in teams {
    for id in members {
      if pinned.any(group => group.has(id)) { pins[id] = team }
    }
  }

  pins
}

// ## Revising

fn revised_teams(
  db: State,
  id: Str,
  class: Class,
  published: [PublishedTeam],
  seed: Int,
) -> List<List<Text>>? {
  proved require class.before_revision is some(saved) and identical(saved, published)
  claim if fails refusal { identical(refusal, calls.unreachable(too_busy)) }
  claim if still_work(db, id, class) {
    succeeds and result is some(teams) and identical(teams, unmoved_teams(class, published))
  }

  unmoved = unmoved_teams(class, published)
  if are_pins_at_home(class, published)
      and soundness.is_sound(db.wishes, id, class, draft_of(class, unmoved)) {
    return unmoved
  }

  ids = Set.of(class.students.keys())
  (puzzle, homes) = (problem_for(db, id, class, ids), homes_for(class, published, ids))
  found = cores.compute(() => revision.find_teams(puzzle, homes, seed))
    else fail calls.unreachable(too_busy)
  numbering.for_revision(class, published, by_id(try found, ids))
}

// The published teams, as the search knows their members. A pin may be to a team that's new.
fn homes_for(class: Class, published: [PublishedTeam], ids: Set<Text>) -> Split<Int> {
  Split {
    pinned: class.pinned_places()
      .map(place => numbers_of(published.get(place)?.members else [], ids)),
    others: numbering.unpinned_places(class, published)
      .map(place => numbers_of(published[place].members, ids)),
  }
}

// What's left of the published teams, now that their leavers have gone.
fn unmoved_teams(class: Class, published: [PublishedTeam]) -> List<List<Text>> {
  published.map(team => class.without_leavers(team.members))
}

fn are_pins_at_home(class: Class, published: [PublishedTeam]) -> Bool {
  claim result == every student: Text {
    if soundness.pinned_to(class, student) is some(place) {
      published.get(place) is some(team) and team.members.has(student)
    }
  }

  draft = class.draft else return true
  draft.pins.all((student, place) => {
    not class.students.has(student)
      or (published.get(place) is some(team) and team.members.has(student))
  })
}

// The published teams, without their leavers, keep every rule and pin. So there's no newcomer.
pub spec fn still_work(db: State, id: Str, class: Class) -> Bool {
  class.before_revision is some(published)
    and are_pins_at_home(class, published)
    and soundness.is_sound(db.wishes, id, class, draft_of(class, unmoved_teams(class, published)))
}

pub spec fn moves_nobody(class: Class, draft: Draft) -> Bool {
  class.before_revision is some(published)
    and draft.teams.size == published.size
    and every place, team in published {
      every student: Text {
        draft.teams[place].has(student)
          == (team.members.has(student) and class.students.has(student))
      }
    }
}
