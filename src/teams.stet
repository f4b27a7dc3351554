// A class's published teams, as its students see them.
import server/backend { User }
import ../share/week { Hour }
import ./access
import ./changes
import ./state { Class, PublishedTeam, State }

// Only the user's own team has email addresses.
pub data Member { key name: Text, email: Text? }

// `place` is the team's number less one. Only the user's own team is said to have changed.
pub data Team {
  key place: Int,
  members: List<Member>,
  hours: List<Hour>,
  is_mine: Bool,
  has_changed: Bool = false,
}

export query published(user: User, db: State, id: Text) -> List<Team> {
  // The class's students get an answer, and nobody else does.
  claim succeeds == (db.classes.row(id) is some(saved) and saved.students.has(user.id))

  // They're shown no draft.
  claim if succeeds and db.classes.row(id) is some(saved) and not saved.is_published {
    match saved.before_revision {
      some(teams) => shows_published(result, saved, teams, user.id)
      none => result.is_empty()
    }
  }

  // They're shown the very teams that were checked and published.
  claim if succeeds and db.is_valid() and db.classes.row(id) is some(saved) and saved.is_published {
    shows_draft(result, saved, user.id)
  }

  // They're told that their team changed just if a revision of it has been published.
  claim if succeeds and db.classes.row(id) is some(saved) {
    every team in result {
      team.has_changed == (team.is_mine and was_changed(saved, team.place))
    }
  }

  teams_for(access.class_taken(db, user, id), user.id)
}

pub fn teams_for(class: Class, user_id: Str) -> List<Team> {
  claim shows_published(result, class, class.published_teams(), user_id)
  claim if class.is_published and class.is_seated() { shows_draft(result, class, user_id) }
  claim every team in result {
    team.has_changed == (team.is_mine and was_changed(class, team.place))
  }

  teams = class.published_teams()
  List
    .filled_by(teams.size, place => place)
    .filter(place => teams[place].members.any(id => class.students.has(id)))
    .map(place => Team(class, place, teams[place], user_id))
}

fn Team.new(class: Class, place: Int, team: PublishedTeam, user_id: Str) -> Team {
  claim result.place == place and result.hours == team.hours
  claim shows(result, class, class.without_leavers(team.members), user_id)
  claim result.has_changed == (result.is_mine and was_changed(class, place))
  claim every i in 1..result.members.size { result.members[i - 1].name <= result.members[i].name }

  ids = class.without_leavers(team.members)
  is_mine = ids.has(user_id)
  members = ids.filter_map(id => {
    student = try class.students.get(id)
    Member { name: student.name, email: if is_mine { student.email } else { none } }
  })

  // A draft from an earlier release may be saved in an order that depends on the lists.
  Team {
    place,
    members: members.sorted_by(it => it.name[..]),
    hours: team.hours,
    is_mine,
    has_changed: is_mine and was_changed(class, place),
  }
}

// This is false until a revision is published, since it would tell of the draft.
fn was_changed(class: Class, place: Int) -> Bool {
  claim result
    == (class.is_published
      and class.before_revision is some(was)
      and class.draft is some(now)
      and changes.differs(was, now, place))

  (some(before_revision), some(draft)) = (class.before_revision, class.draft) else return false
  class.is_published and changes.has_changed(before_revision, draft, place)
}

// Until a class is published, its teams come from its roster and those from before its revision.
pub proof fn draft_is_ignored(class: Class, other: Class, user_id: Str) {
  require not class.is_published, not other.is_published
  require identical(class.students, other.students),
    identical(class.before_revision, other.before_revision)
  claim identical(teams_for(class, user_id), teams_for(other, user_id))

  prove identical(class.published_teams(), other.published_teams())
  prove every team: PublishedTeam {
    identical(class.without_leavers(team.members), other.without_leavers(team.members))
  }

  prove every place: Int, team: PublishedTeam {
    identical(Team(class, place, team, user_id), Team(other, place, team, user_id))
  }
}

// ## What the claims mean

// Each team that has anyone left is shown once, with its number and hours, and without its leavers.
spec fn shows_published(shown: [Team], class: Class, teams: [PublishedTeam], user_id: Str) -> Bool {
  is_in_order(shown)
    and (every team in shown {
      teams.get(team.place) is some(was)
        and was.members.any(id => class.students.has(id))
        and team.hours == was.hours
        and shows(team, class, class.without_leavers(was.members), user_id)
    })
    and every place, was in teams {
      if was.members.any(id => class.students.has(id)) {
        any team in shown { team.place == place }
      }
    }
}

spec fn shows_draft(shown: [Team], class: Class, user_id: Str) -> Bool {
  class.draft is some(draft)
    and is_in_order(shown)
    and (every team in shown {
      draft.teams.get(team.place) is some(ids)
        and not ids.is_empty()
        and shows(team, class, ids, user_id)
        and every hour: Hour { team.hours.has(hour) == class.can_meet(ids, hour) }
    })
    and every place, ids in draft.teams {
      ids.is_empty() or any team in shown { team.place == place }
    }
}

spec fn is_in_order(shown: [Team]) -> Bool {
  every i in 1..shown.size { shown[i - 1].place < shown[i].place }
}

spec fn shows(shown: Team, class: Class, ids: [Text], user_id: Str) -> Bool {
  opaque

  is_mine = ids.has(user_id)
  shown.is_mine == is_mine
    and shown.members.size == ids.size
    and (every id in ids {
      any member in shown.members { describes(member, class, id, is_mine) }
    })
    and every member in shown.members {
      any id in ids { describes(member, class, id, is_mine) }
    }
}

// A teammate comes with their address, and anyone else with none.
spec fn describes(member: Member, class: Class, id: Str, is_teammate: Bool) -> Bool {
  class.students.get(id) is some(student)
    and member.name == student.name
    and if is_teammate { member.email == student.email } else { member.email is none }
}
