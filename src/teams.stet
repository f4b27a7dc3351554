// A class's published teams, as its students see them.
import server/backend { User }
import ../share/week { Hour }
import ./access
import ./state { Class, State }

// Only the user's own team has email addresses.
pub data Member { key name: Text, email: Text? }

// `place` is the team's number less one.
pub data Team { key place: Int, members: List<Member>, hours: List<Hour>, is_mine: Bool }

export query published(user: User, db: State, id: Text) -> List<Team> {
  // The class's students get an answer, and nobody else does.
  claim succeeds == (db.classes.row(id) is some(saved) and saved.students.has(user.id))

  // They're shown no draft.
  claim if succeeds and db.classes.row(id)?.is_published != true { result.is_empty() }

  // They're shown the very teams that were checked and published.
  claim if succeeds and db.is_valid() and db.classes.row(id) is some(saved) and saved.is_published {
    shows_draft(result, saved, user.id)
  }

  class = access.class_taken(db, user, id)
  if not class.is_published { return [] }
  teams_for(class, user.id)
}

fn teams_for(class: Class, user_id: Str) -> List<Team> {
  claim if class.is_seated() { shows_draft(result, class, user_id) }

  draft = class.draft else return []
  draft.places().map(place => {
    ids = draft.teams[place]
    Team(class, place, ids, is_mine: ids.has(user_id))
  })
}

fn Team.new(class: Class, place: Int, ids: [Text], is_mine: Bool) -> Team {
  claim result.place == place
  claim if every id in ids { class.students.has(id) } { shows(result, class, ids, is_mine) }
  claim every i in 1..result.members.size { result.members[i - 1].name <= result.members[i].name }

  members = ids.filter_map(id => {
    student = try class.students.get(id)
    Member { name: student.name, email: if is_mine { student.email } else { none } }
  })

  // A draft from an earlier release may be saved in an order that depends on the lists.
  Team {
    place,
    members: members.sorted_by(it => it.name[..]),
    hours: class.shared_hours(ids),
    is_mine,
  }
}

// ## What the claims mean

spec fn shows_draft(shown: [Team], class: Class, user_id: Str) -> Bool {
  class.draft is some(draft)
    and shown.size == draft.places().size
    and every i, place in draft.places() {
      ids = draft.teams[place]
      shown[i].place == place and shows(shown[i], class, ids, ids.has(user_id))
    }
}

spec fn shows(shown: Team, class: Class, ids: [Text], is_mine: Bool) -> Bool {
  opaque

  shown.is_mine == is_mine
    and shown.members.size == ids.size
    and (every id in ids {
      any member in shown.members { describes(member, class, id, is_mine) }
    })
    and (every member in shown.members {
      any id in ids { describes(member, class, id, is_mine) }
    })
    and every hour: Hour { shown.hours.has(hour) == class.can_meet(ids, hour) }
}

// A teammate comes with their address, and anyone else with none.
spec fn describes(member: Member, class: Class, id: Str, is_teammate: Bool) -> Bool {
  class.students.get(id) is some(student)
    and member.name == student.name
    and if is_teammate { member.email == student.email } else { member.email is none }
}
