// A class's teams, as its instructor sees them.
import server/backend { User }
import ../share/week { Hour }
import ./access
import ./obstacles
import ./state { Class, Draft, State, Tally }

pub data Seat { key id: Text, name: Text, email: Text, is_pinned: Bool }

pub data BoardTeam { seats: List<Seat>, hours: List<Hour> }

pub type Status = ready | has_moves | out_of_date | published

// `unplaced` has the names of those who have joined since the draft was built.
pub data Lineup { status: Status, teams: List<BoardTeam>, unplaced: List<Text>, tally: Tally }

// `obstacle` says why a draft can't be built now, if it can't.
pub data Board { obstacle: Text?, lineup: Lineup? }

export query get(user: User, db: State, id: Text) -> Board {
  class = access.class_taught(db, user, id)
  Board { obstacle: obstacles.first(class), lineup: class.draft.map(draft => Lineup(class, draft)) }
}

pub fn Lineup.new(class: Class, draft: Draft) -> Lineup {
  teams = class.seating()
  unplaced = class.students.filter((id, _) => not teams.any(team => team.has(id)))
  Lineup {
    status: status_of(class, draft),
    teams: teams.map(team => BoardTeam(class, draft, team)),
    unplaced: unplaced.map((_, student) => student.name),
    tally: draft.tally,
  }
}

fn status_of(class: Class, draft: Draft) -> Status {
  if class.is_published { return :published }
  if draft.revision != class.revision { return :out_of_date }
  if draft.follows_pins() { :ready } else { :has_moves }
}

fn BoardTeam.new(class: Class, draft: Draft, team: [Text]) -> BoardTeam {
  seats = team.filter_map(id => {
    student = try class.students.get(id)
    Seat { id, name: student.name, email: student.email, is_pinned: draft.pins.has(id) }
  })

  BoardTeam { seats, hours: class.shared_hours(team) }
}
