// What the search for teams is given. It knows each student only by their place in `people`.
import ../../share/sizes { Sizes }
import ../../share/week { Hour }
import ./split { Split }

// The search knows each team by its place in a list. This stands for the team of a student who has
// none.
pub const no_team = -1

// `free` has a bit for each hour of the week. `apart` has those whom this student avoids, and also
// those who avoid them, and `picks` has none of either. So nothing that the search does can depend
// on which of the two asked. In a revision, it's a move to put them on any team but their `home`,
// if they have one.
pub data Person { free: i128, picks: List<Int> = [], apart: List<Int> = [], home: Int = no_team }

pub fn Person.new(hours: [Hour]) -> Person {
  var free: i128 = 0
  for hour in hours { free |= i128(1) << hour }

  Person { free }
}

pub fn Person.is_free_at(self, hour: Hour) -> Bool { (@free >> hour) & 1 == 1 }

// Each group in `pinned` stays together, on a different team from the other groups. While the
// search works on a list of teams, a group's team has the same place there as the group has here.
pub data Problem { people: List<Person>, sizes: Sizes, pinned: List<List<Int>> = [] }

pub fn Problem.unpinned(self) -> List<Int> {
  List
    .filled_by(@people.size, student => student)
    .filter(student => not @pinned.any(group => group.has(student)))
}

// Teams leave the search through this, so nothing outside it relies on their places.
pub fn Problem.split(self, teams: [List<Int>]) -> Split<Int> {
  for place, group in @pinned {
    if not group.all(it => teams[place].has(it)) { panic("the search moved a pinned student") }
  }

  Split { pinned: teams[..@pinned.size], others: teams[@pinned.size..] }
}

// By student, which of `teams` they're on.
pub fn Problem.team_by_student(self, teams: [List<Int>]) -> List<Int> {
  var team_of = List.filled(@people.size, no_team)
  for team, members in teams {
    for member in members { team_of[member] = team }
  }

  team_of
}

// By student, how many of the class share an hour with them. The fewer do, the harder they are to
// place.
pub fn Problem.company(self) -> List<Int> {
  @people.map(person => @people.count(other => other.free & person.free != 0))
}

// The pinned groups' teams, and each of `movable` who has a home on that team.
pub fn Problem.home_teams(self, movable: [Int]) -> List<List<Int>> {
  var teams = @pinned
  for student in movable {
    home = @people[student].home
    if home == no_team { continue }
    teams.grow_by(max(home + 1 - teams.size, 0), [])
    teams[home].push(student)
  }

  teams
}
