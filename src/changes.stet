// How a revision's draft differs from the teams that it began with. This comes from the class's own
// row, which has nobody's lists, so it can't give a reason for a move.
import fields
import ./state { Class, Draft, PublishedTeam }

// `from` and `to` are places, and a newcomer comes from none.
pub data Move { key id: Text, name: Text, from: Int?, to: Int }

pub Move is fields.Fields

// `teams` has the places of those that change, including any that are new or have gone.
pub data Changes { moves: List<Move>, teams: List<Int> }

pub fn Changes.new(class: Class, before_revision: [PublishedTeam], draft: Draft) -> Changes {
  claim every place: Int {
    result.teams.has(place) == differs(before_revision, draft, place)
  }

  claim identical(result.moves, moves_in(class, draft))

  places = List.filled_by(max(before_revision.size, draft.teams.size), place => place)
  Changes {
    moves: moves_in(class, draft),
    teams: places.filter(place => has_changed(before_revision, draft, place)),
  }
}

fn moves_in(class: Class, draft: Draft) -> List<Move> {
  // Everyone who is listed is on a team that they weren't published on, and everyone who is, is
  // listed.
  claim every move in result {
    is_drafted(draft, move.to, move.id)
      and move.from == class.home_of(move.id)
      and move.from != move.to
  }

  claim every place, team in draft.teams {
    every id in team {
      if class.students.has(id) and class.home_of(id) != place {
        any move in result { move.id == id and move.to == place }
      }
    }
  }

  var moves = List<Move>()
  for to, team in draft.teams {
    for id in team {
      (student, from) = (class.students.get(id) else continue, class.home_of(id))
      if from != to { moves.push(Move { id, name: student.name, from, to }) }
    }
  }

  moves
}

pub fn has_changed(before_revision: [PublishedTeam], draft: Draft, place: Int) -> Bool {
  claim result == differs(before_revision, draft, place)

  was = before_revision.get(place)?.members else []
  now = draft.teams.get(place) else []
  was.any(id => not now.has(id)) or now.any(id => not was.has(id))
}

// Someone has come to the team, or gone from it, if only by leaving the class.
pub spec fn differs(before_revision: [PublishedTeam], draft: Draft, place: Int) -> Bool {
  any id: Text {
    (before_revision.get(place) is some(team) and team.members.has(id))
      != is_drafted(draft, place, id)
  }
}

spec fn is_drafted(draft: Draft, place: Int, id: Str) -> Bool {
  draft.teams.get(place) is some(team) and team.has(id)
}
