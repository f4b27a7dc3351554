// What has to be true of a draft. The search only proposes teams, and these checks decide.
import server/private_rows { Private }
import server/store
import ../share/week { Hour }
import ./state { Class, Draft, Wishes }

pub type WishTable = store.Table<(Text, Text), Private<Wishes>>

// `id` is the class's.
pub fn is_sound(wishes: WishTable, id: Str, class: Class, draft: Draft) -> Bool {
  // Nobody is left out, or listed twice, and no outsider is let in.
  spec has_each_once = every student, _ in class.students {
    draft.teams.sum(team => team.count(it => it == student)) == 1
  }

  spec has_no_outsider = every team in draft.teams {
    every member in team { class.students.has(member) }
  }

  // An empty list is a gap in the numbers, and isn't shown as a team.
  spec fits_limits = every team in draft.teams {
    team.is_empty() or class.sizes.smallest <= team.size <= class.sizes.largest
  }

  spec all_can_meet = every team in draft.teams {
    team.is_empty() or any hour: Hour { class.can_meet(team, hour) }
  }

  // Nobody has to work with someone on their avoid list.
  spec has_no_avoided_pair = every team in draft.teams {
    every author in team {
      every other in team { not avoids(wishes, id, author, other) }
    }
  }

  claim result
    == (has_each_once and has_no_outsider and fits_limits and all_can_meet and has_no_avoided_pair)
  claim if result {
    every student, _ in class.students {
      any team in draft.teams { team.has(student) }
    }
  }

  seats_everyone_once(class, draft.teams)
    and draft.teams.all(team => team.is_empty() or class.sizes.allows(team.size))
    and draft.teams.all(team => team.is_empty() or not class.shared_hours(team).is_empty())
    and draft.teams.all(team => keeps_apart(wishes, id, team))
}

pub spec fn avoids(wishes: WishTable, id: Str, author: Str, other: Str) -> Bool {
  wishes.row((id, author)) is some(stored)
    and stored.read(private_rows.read_as(stored.owner)) is some(lists)
    and lists.avoid.has(other)
}

fn seats_everyone_once(class: Class, teams: [List<Text>]) -> Bool {
  class.students.all((student, _) => teams.sum(team => team.count(it => it == student)) == 1)
    and teams.all(team => team.all(member => class.students.has(member)))
}

// This doesn't tell its caller who avoids whom.
pub fn keeps_apart(wishes: WishTable, id: Str, team: [Text]) -> Bool {
  team.all(author => {
    stored = wishes.get((id, author)) else return true
    lists = stored.read(private_rows.read_as(stored.owner)) else never
    not lists.avoid.any(avoided => team.has(avoided))
  })
}

// Whether `rerun` keeps the pins of the draft that the class has now.
pub fn keeps_pins(class: Class, rerun: Draft) -> Bool {
  // No student gains a pin, or loses one.
  claim if result {
    every student: Text {
      rerun.pins.has(student) == (pinned_to(class, student) is not none)
    }
  }

  // A pinned student is on the team of that number, if there are still so many teams.
  claim if result {
    every student: Text {
      if pinned_to(class, student) is some(place) and rerun.teams.get(place) is some(team) {
        team.has(student)
      }
    }
  }

  // In a revision, there always are.
  claim if result and class.is_being_revised() {
    every student: Text {
      if pinned_to(class, student) is some(place) { place < rerun.teams.size }
    }
  }

  // Even if there aren't, those pinned together share a team, and those pinned apart don't.
  claim if result {
    every one: Text, other: Text {
      if pinned_to(class, one) is some(place) and pinned_to(class, other) is some(other_place) {
        rerun.pins.get(one) is some(new_place)
          and rerun.teams.get(new_place) is some(team)
          and team.has(one)
          and (rerun.pins.get(other) == new_place) == (other_place == place)
      }
    }
  }

  draft = class.draft else return rerun.pins.is_empty()
  pinned = class.students.keys().filter(id => draft.pins.has(id))
  rerun.follows_pins()
    and rerun.pins.all((id, _) => class.students.has(id) and draft.pins.has(id))
    and pinned.all(id => {
      (some(was), some(now)) = (draft.pins.get(id), rerun.pins.get(id)) else return false
      (now == was or (was >= rerun.teams.size and not class.is_being_revised()))
        and pinned.all(other => (draft.pins.get(other) == was) == (rerun.pins.get(other) == now))
    })
}

pub spec fn pinned_to(class: Class, student: Str) -> Int? {
  if class.students.has(student) and class.draft is some(draft) {
    draft.pins.get(student)
  } else {
    none
  }
}
