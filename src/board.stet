// A class's teams, as its instructor sees them.
import server/backend { User }
import ../share/week { Hour }
import ./access
import ./changes { Changes }
import ./obstacles
import ./state { Class, Draft, State }
import ./teams { Team, teams_for }

pub data Seat { key id: Text, name: Text, email: Text, is_pinned: Bool }

// `place` is the team's number less one.
pub data BoardTeam { key place: Int, seats: List<Seat>, hours: List<Hour> }

pub type Status = ready | has_moves | out_of_date | published

// `unplaced` has the names of those who have joined since the draft was built.
pub data Lineup { status: Status, teams: List<BoardTeam>, unplaced: List<Text> }

// `obstacle` says why a draft can't be built now, if it can't. `can_undo` says that there's a rerun
// to undo. During a revision, `still_up` has the published teams. It keeps that name because open
// pages read it from the reply.
pub data Board {
  obstacle: Text?,
  lineup: Lineup?,
  still_up: List<Team>?,
  changes: Changes?,
  can_undo: Bool,
}

export query get(user: User, db: State, id: Text) -> Board {
  // Only its instructor gets an answer.
  claim if succeeds { db.classes.row(id)?.instructor_id == user.id }

  // Once it's published, they're shown the same teams as the students are.
  claim if succeeds and db.is_valid() and db.classes.row(id) is some(saved) and saved.is_published {
    result.lineup is some(shown) and shows_draft(shown.teams, saved)
  }

  // They're shown what a revision changes just while its draft is ready, or is published.
  claim if succeeds and db.classes.row(id) is some(saved) {
    if saved.before_revision is some(was)
        and saved.draft is some(now)
        and (saved.is_published
          or (now.change_count == saved.change_count and now.follows_pins())) {
      result.changes is some(listed) and identical(listed, Changes(saved, was, now))
    } else {
      result.changes is none
    }
  }

  // They're offered an undo just if there's a draft to bring back.
  claim if succeeds and db.classes.row(id) is some(saved) {
    result.can_undo == (saved.before_rerun is not none)
  }

  // However a team was saved, the order of its seats shows nothing but their names.
  claim if succeeds and result.lineup is some(shown) {
    every team in shown.teams {
      every i in 1..team.seats.size { team.seats[i - 1].name <= team.seats[i].name }
    }
  }

  class = access.class_taught(db, user, id)
  Board {
    obstacle: obstacles.first(class),
    lineup: class.draft.map(draft => Lineup(class, draft)),
    changes: changes_in(class),
    still_up: if class.is_being_revised() { teams_for(class, user.id) } else { none },
    can_undo: class.before_rerun is not none,
  }
}

pub fn Lineup.new(class: Class, draft: Draft) -> Lineup {
  proved require class.draft is some(saved) and identical(saved, draft)
  claim if class.is_seated() { shows_draft(result.teams, class) }

  teams = class.seating()
  unplaced = class.students.filter((id, _) => not teams.any(team => team.has(id)))
  Lineup {
    status: status_of(class, draft),
    teams: draft.places().map(place => BoardTeam(class, draft, place, teams[place])),
    unplaced: unplaced.map((_, student) => student.name),
  }
}

// There are none to show unless a revision's draft is ready, or has been published.
fn changes_in(class: Class) -> Changes? {
  (before_revision, draft) = (try class.before_revision, try class.draft)
  if status_of(class, draft) is :ready | :published {
    Changes(class, before_revision, draft)
  } else {
    none
  }
}

fn status_of(class: Class, draft: Draft) -> Status {
  if class.is_published { return :published }
  if draft.change_count != class.change_count { return :out_of_date }
  if draft.follows_pins() { :ready } else { :has_moves }
}

fn BoardTeam.new(class: Class, draft: Draft, place: Int, team: [Text]) -> BoardTeam {
  claim result.place == place
  claim if every id in team { class.students.has(id) } { shows(result, class, team) }

  seats = team.filter_map(id => {
    student = try class.students.get(id)
    Seat { id, name: student.name, email: student.email, is_pinned: draft.pins.has(id) }
  })

  BoardTeam { place, seats: seats.sorted_by(it => it.name[..]), hours: class.shared_hours(team) }
}

// ## What the claims mean

spec fn shows_draft(shown: [BoardTeam], class: Class) -> Bool {
  class.draft is some(draft)
    and shown.size == draft.places().size
    and every i, place in draft.places() {
      shown[i].place == place and shows(shown[i], class, draft.teams[place])
    }
}

spec fn shows(shown: BoardTeam, class: Class, ids: [Text]) -> Bool {
  opaque

  shown.seats.size == ids.size
    and (every id in ids {
      any seat in shown.seats { seat.id == id }
    })
    and (every seat in shown.seats {
      ids.has(seat.id)
        and class.students.get(seat.id) is some(student)
        and seat.name == student.name
        and seat.email == student.email
    })
    and every hour: Hour { shown.hours.has(hour) == class.can_meet(ids, hour) }
}

proof fn order_is_ignored(shown: BoardTeam, class: Class, ids: [Text], reordered: [Text]) {
  about shows(shown, class, ids), is_permutation(ids, reordered)
  claim if is_permutation(ids, reordered) and shows(shown, class, ids) {
    shows(shown, class, reordered)
  }

  permutation_has_same_items(ids, reordered)
}
