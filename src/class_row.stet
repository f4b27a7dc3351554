// What is saved about a class, and what can be worked out from that.
part of state

pub type Title = Text
  where not it.is_blank() and it.char_count() <= 100, "Enter a title of up to 100 characters."

// The search for teams has to fit in one request.
pub const max_students = 300

// `name` is what they go by in this class. They have no `hours` until they've answered.
pub data Student { name: UserName, email: Text, hours: List<Hour> = [] }

pub fn Student.has_answered(self) -> Bool { not @hours.is_empty() }

// The classmates that a student would like to join, and to avoid.
pub data Wishes { picks: Named = [], avoid: Named = [] }

// Other modules can only change a draft's pins, so they can't make old teams look up to date.
pub type Draft {
  // User ids. A team's place here is its number less one, so a gap in the numbers is an empty list.
  pub readonly teams: List<List<Text>>,
  pub readonly change_count: Int,  // the class's, when this was built

  // The place in `teams` of each pinned student, which may not be where the search put them.
  pub pins: Map<Text, Int> = Map(),
}

// An earlier release saved a `tally` of granted picks with each draft, which hinted at the lists.
// Listing it here lets those rows be read without it. `change_count` is saved as a class's is.
pub Draft is store.Row {
  change_count as "revision"
  removed = ["tally"]
}

// main.stet lets only the search call this.
pub fn Draft.new(class: Class, take teams: List<List<Text>>) -> Draft {
  Draft { teams, change_count: class.change_count }
}

// The places that have a team, in order.
pub fn Draft.places(self) -> List<Int> {
  claim every place: Int {
    result.has(place) == (0 <= place < @teams.size and not @teams[place].is_empty())
  }

  claim every i in 1..result.size { result[i - 1] < result[i] }

  List.filled_by(@teams.size, place => place).filter(place => not @teams[place].is_empty())
}

// This is false from when a student is moved until the next rerun.
pub fn Draft.follows_pins(self) -> Bool {
  claim result
    == every student, place in @pins { 0 <= place < @teams.size and @teams[place].has(student) }

  @pins.all((id, place) => @teams.get(place) is some(team) and team.has(id))
}

// A team as it was published. Some of its members may have left since.
pub data PublishedTeam { members: List<Text>, hours: List<Hour> }

pub data Class {
  instructor_id: Text,
  title: Title,
  sizes: Sizes,
  code: Text,
  students: Map<Text, Student> = Map(),  // by user id

  // This goes up whenever the roster, the size limits or anyone's answers change. A draft is
  // out of date unless it has the same count.
  change_count: Int = 0,
  draft: Draft? = none,

  // Whether the draft is published, which locks the class. So it's false during a revision, though
  // there are published teams then. Saved rows and replies both have this name.
  is_published: Bool = false,

  // The published teams as they were when the last revision began, by place. They stay the
  // published teams until it ends, and then show what it changed. Reopening drops them.
  before_revision: List<PublishedTeam>? = none,

  // The draft as it was just before the last rerun, while that can be undone. It keeps its own
  // change count, so old teams don't come back looking up to date.
  before_rerun: Draft? = none,
}

// Saved rows keep the names that they were first written with. Anywhere else, a revision is only
// ever the revising of published teams.
pub Class is store.Row {
  change_count as "revision"
  before_revision as "baseline"
}

pub type Stage = collecting | drafted | published | being_revised

pub fn Class.stage(self) -> Stage {
  if @is_published { return :published }
  if @is_being_revised() { return :being_revised }
  if @draft is none { :collecting } else { :drafted }
}

pub fn Class.is_being_revised(self) -> Bool { not @is_published and @before_revision is not none }

// The teams that students see, by place.
pub fn Class.published_teams(self) -> List<PublishedTeam> {
  claim if @is_published and @draft is some(checked) {
    result.size == checked.teams.size and every place, ids in checked.teams {
      result[place].members == ids
        and every hour: Hour { result[place].hours.has(hour) == @can_meet(ids, hour) }
    }
  }

  if not @is_published { return @before_revision else [] }
  draft = @draft else return []
  draft.teams.map(members => PublishedTeam { members, hours: @shared_hours(members) })
}

pub fn Class.without_leavers(self, team: [Text]) -> List<Text> {
  claim every id: Text { result.has(id) == (team.has(id) and @students.has(id)) }

  team.filter(id => @students.has(id))
}

pub fn Class.is_newcomer(self, student_id: Str) -> Bool {
  @is_being_revised() and @home_of(student_id) is none
}

// Where the student was when the revision began. A newcomer was nowhere.
pub fn Class.home_of(self, student_id: Str) -> Int? {
  claim if @before_revision is some(teams) {
    match result {
      some(place) => teams.get(place) is some(team) and team.members.has(student_id)
      none => every team in teams { not team.members.has(student_id) }
    }
  }

  (try @before_revision).find_where(team => team.members.has(student_id))
}

pub fn Class.hours_of(self, student_id: Str) -> List<Hour> {
  @students.get(student_id)?.hours else []
}

// How many students are free at each hour of the week.
pub fn Class.count_free(self) -> List<Int> {
  var counts = List.filled(week.hours_a_week, 0)
  for _, student in @students {
    for hour in student.hours { counts[hour] += 1 }
  }

  counts
}

pub fn Class.shared_hours(self, team: [Text]) -> List<Hour> {
  // Nobody is told to meet at an hour that they didn't tick, and no hour that suits all is missed.
  claim every hour: Hour { result.has(hour) == @can_meet(team, hour) }

  first = team.first() else return []
  @hours_of(first).filter(hour => team.all(id => @is_free(id, hour)))
}

pub spec fn Class.can_meet(self, team: [Text], hour: Hour) -> Bool {
  team.size > 0 and every id in team {
    @students.get(id) is some(student) and student.hours.has(hour)
  }
}

fn Class.is_free(self, student_id: Str, hour: Hour) -> Bool {
  @students.get(student_id) is some(student) and student.hours.has(hour)
}

// The draft's teams have each student once and nobody else, and no pin moves anyone.
pub spec fn Class.is_seated_by(self, draft: Draft) -> Bool {
  (every student, _ in @students {
    draft.teams.sum(team => team.count(it => it == student)) == 1
  })
    and (every team in draft.teams {
      every member in team { @students.has(member) }
    })
    and every student, place in draft.pins {
      0 <= place < draft.teams.size and draft.teams[place].has(student)
    }
}

// The draft's teams, with pinned students moved to theirs, and without those who have left.
pub fn Class.seating(self) -> List<List<Text>> {
  // A draft that can be published is shown with just the teams that were checked.
  claim if @draft is some(saved) and @is_seated_by(saved) {
    result.size == saved.teams.size
      and every place, checked in saved.teams { is_permutation(result[place], checked) }
  }

  draft = @draft else return []
  var teams = @pinned_by_team()
  for team, built in draft.teams {
    invariant teams.size == draft.teams.size
    invariant every later in team..teams.size { teams[later] == @pinned_to(draft, later) }
    invariant if @is_seated_by(draft) {
      every done in 0..team { is_permutation(teams[done], draft.teams[done]) }
    }

    teams[team] += @not_pinned(draft, built)
    proof pins_move_nobody(self, draft, team)
  }

  teams
}

// Has a list for each of the draft's teams.
pub fn Class.pinned_by_team(self) -> List<List<Text>> {
  draft = @draft else return []
  List.filled_by(draft.teams.size, team => @pinned_to(draft, team))
}

// The places of the teams that have anyone pinned to them, in order.
pub fn Class.pinned_places(self) -> List<Int> {
  pinned = @pinned_by_team()
  List.filled_by(pinned.size, place => place).filter(place => not pinned[place].is_empty())
}

fn Class.pinned_to(self, draft: Draft, team: Int) -> List<Text> {
  @students.keys().filter(id => draft.pins.get(id) == team)
}

fn Class.not_pinned(self, draft: Draft, built: [Text]) -> List<Text> {
  built.filter(id => @students.has(id) and not draft.pins.has(id))
}
