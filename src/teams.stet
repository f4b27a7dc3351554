// A class's published teams, as its students see them.
import server/backend { User }
import ../share/week { Hour }
import ./access
import ./state { Class, State }

// Only the user's own team has email addresses.
pub data Member { key name: Text, email: Text? }

pub data Team { members: List<Member>, hours: List<Hour>, is_mine: Bool }

// This is empty until the teams are published.
export query published(user: User, db: State, id: Text) -> List<Team> {
  class = access.class_taken(db, user, id)
  if not class.is_published { return [] }
  class.seating().map(ids => Team(class, ids, is_mine: ids.has(user.id)))
}

fn Team.new(class: Class, ids: [Text], is_mine: Bool) -> Team {
  members = ids.filter_map(id => {
    student = try class.students.get(id)
    Member { name: student.name, email: if is_mine { student.email } else { none } }
  })

  // The saved order would show who was pinned.
  Team { members: members.sorted_by(it => it.name[..]), hours: class.shared_hours(ids), is_mine }
}
