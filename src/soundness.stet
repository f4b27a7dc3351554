// What has to be true of published teams. The search only proposes teams, and these checks decide.
import server/private_rows { Private }
import server/store
import ../share/week { Hour }
import ./state { Class, Draft, Wishes }

pub type WishTable = store.Table<(Text, Text), Private<Wishes>>

// `id` is the class's.
pub fn is_sound(wishes: WishTable, id: Str, class: Class, draft: Draft) -> Bool {
  // Nobody is left out, or listed twice, and no outsider is let in.
  claim if result {
    every student, _ in class.students {
      any team in draft.teams { team.has(student) }
    }
  }

  claim if result {
    every student, _ in class.students {
      draft.teams.sum(team => team.count(it => it == student)) == 1
    }
  }

  claim if result {
    every team in draft.teams {
      every member in team { class.students.has(member) }
    }
  }

  claim if result {
    every team in draft.teams { class.sizes.smallest <= team.size <= class.sizes.largest }
  }

  claim if result {
    every team in draft.teams {
      any hour: Hour {
        every member in team {
          class.students.get(member) is some(student) and student.hours.has(hour)
        }
      }
    }
  }

  // Nobody has to work with someone on their avoid list.
  claim if result {
    every team in draft.teams {
      every author in team {
        every other in team { not avoids(wishes, id, author, other) }
      }
    }
  }

  seats_everyone_once(class, draft.teams)
    and draft.teams.all(team => class.sizes.allows(team.size))
    and draft.teams.all(team => not class.shared_hours(team).is_empty())
    and draft.teams.all(team => keeps_apart(wishes, id, team))
}

spec fn avoids(wishes: WishTable, id: Str, author: Str, other: Str) -> Bool {
  wishes.row((id, author)) is some(stored)
    and stored.read(private_rows.read_as(stored.owner)) is some(lists)
    and lists.avoid.has(other)
}

fn seats_everyone_once(class: Class, teams: [List<Text>]) -> Bool {
  class.students.all((student, _) => teams.sum(team => team.count(it => it == student)) == 1)
    and teams.all(team => team.all(member => class.students.has(member)))
}

// This doesn't tell its caller who avoids whom.
pub fn keeps_apart(wishes: WishTable, id: Str, team: [Text]) -> Bool {
  team.all(author => {
    stored = wishes.get((id, author)) else return true
    lists = stored.read(private_rows.read_as(stored.owner)) else never
    not lists.avoid.any(avoided => team.has(avoided))
  })
}
