// What the server saves, and the rules that it follows. Rows are held in memory, and each change is
// synced to a log on disk before the reply is sent.
part rules

import server/members
import server/private_rows { Private }
import server/saved_state
import server/store
import ../share/naming { Named }
import ../share/sizes { Sizes }
import ../share/week { Hour }
import ./codes
import ./roles { Role }
import ./soundness

// A form shows the message that follows each `where`.
pub type UserName = Text
  where not it.is_blank() and it.char_count() <= 100, "Enter a name of up to 100 characters."

pub type Title = Text
  where not it.is_blank() and it.char_count() <= 100, "Enter a title of up to 100 characters."

// The search for teams has to fit in one request.
pub const max_students = 300

// `name` is what they go by in this class. They have no `hours` until they've answered.
pub data Student { name: UserName, email: Text, hours: List<Hour> = [] }

pub fn Student.has_answered(self) -> Bool { not @hours.is_empty() }

// The classmates that a student would like to join, and to avoid.
pub data Wishes { picks: Named = [], avoid: Named = [] }

// How well a draft does by the class's picks. A picker is helped if they get any of theirs.
pub data Tally { pickers: Int = 0, pickers_helped: Int = 0, picks: Int = 0, picks_granted: Int = 0 }

pub data Draft {
  teams: List<List<Text>>,  // user ids
  revision: Int,            // the class's, when this was built
  tally: Tally,

  // The place in `teams` of each pinned student, which may not be where the search put them.
  pins: Map<Text, Int> = Map(),
}

// This is false from when a student is moved until the next rerun.
pub fn Draft.follows_pins(self) -> Bool {
  @pins.all((id, place) => @teams.get(place) is some(team) and team.has(id))
}

pub data Class {
  instructor_id: Text,
  title: Title,
  sizes: Sizes,
  code: Text,
  students: Map<Text, Student> = Map(),  // by user id

  // This goes up whenever the roster, the size limits or anyone's answers change.
  revision: Int = 0,
  draft: Draft? = none,
  is_published: Bool = false,
}

pub type Stage = collecting | drafted | published

pub fn Class.stage(self) -> Stage {
  if @is_published { :published } else if @draft is none { :collecting } else { :drafted }
}

pub fn Class.hours_of(self, student_id: Str) -> List<Hour> {
  @students.get(student_id)?.hours else []
}

// How many students are free at each hour of the week.
pub fn Class.count_free(self) -> List<Int> {
  var counts = List.filled(week.hours_a_week, 0)
  for _, student in @students {
    for hour in student.hours { counts[hour] += 1 }
  }

  counts
}

pub fn Class.shared_hours(self, team: [Text]) -> List<Hour> {
  // Nobody is told to meet at an hour that they didn't tick, and no hour that suits all is missed.
  claim every hour: Hour {
    result.has(hour)
      == (team.size > 0 and every id in team {
        @students.get(id) is some(student) and student.hours.has(hour)
      })
  }

  first = team.first() else return []
  @hours_of(first).filter(hour => team.all(id => @is_free(id, hour)))
}

fn Class.is_free(self, student_id: Str, hour: Hour) -> Bool {
  @students.get(student_id) is some(student) and student.hours.has(hour)
}

// The draft's teams, with pinned students moved to theirs, and without those who have left.
pub fn Class.seating(self) -> List<List<Text>> {
  draft = @draft else return []
  var teams = @pinned_by_team()
  for team, built in draft.teams {
    teams[team] += built.filter(id => @students.has(id) and not draft.pins.has(id))
  }

  teams
}

// Has a list for each of the draft's teams.
pub fn Class.pinned_by_team(self) -> List<List<Text>> {
  draft = @draft else return []
  List.filled_by(
    draft.teams.size,
    team => @students.keys().filter(id => draft.pins.get(id) == team),
  )
}

pub data ClassIndexes {
  instructor: store.Index<Text>,
  student: store.Index<Text>,
  code: store.Index<Text>,
}

pub ClassIndexes is store.Indexes<Text, Class> {
  fn add_keys(edit self, _id: Text, class: Class) {
    @instructor.add(class.instructor_id)
    @code.add_unique(codes.key(class.code))
    for student_id, _ in class.students { @student.add(student_id) }
  }
}

pub type State {
  // By user id. Show these to others, and not email addresses.
  pub names: store.Table<Text, UserName> = store.Table(),
  pub classes: store.Table<Text, Class, store.InMemory, ClassIndexes> = store.Table(),  // by id

  // By class id and user id. main.stet lists the only functions that can look inside these.
  pub wishes: store.Table<(Text, Text), Private<Wishes>> = store.Table(),
}

pub State is store.Tables

pub const database = saved_state.Database<State>.new()

// Users sign in with an email address that they've shown is theirs. Their session is in a cookie.
pub const store_options: saved_state.Options = saved_state.Options {
  members: members.Options {
    token_transport: :cookie,
    names: :confirmed_emails,
    // So that an admin who leaves can be removed by another. Any admin can then demote or disable
    // the rest, so say that in your README.
    top_role: Role.admin.rank(),
  },
}

pub State is saved_state.Stored {
  keeps_members = true
  keeps_jobs = true
  staff_role = Role.staff.rank()  // The lowest rank for an export that takes `Staff`.

  // This runs after every change, whichever mutation, job or sign-up made it. If a rule is broken,
  // nothing is saved. rules.stet spells each one out, and state.tests tries to break it.
  fn rules(before: State, after: State, edit tx: saved_state.Tx) {
    State { names, classes, wishes } = after

    only_own_name = names.all_changes(before.names, (member_id, _, _) => member_id == tx.user_id)
    tx.guard_rule(
      "only staff can set someone else's name",
      only_own_name or tx.role >= Role.staff.rank(),
    )

    is_own_class =
      classes.all_changes(before.classes, (_, was, now) => may_change_class(tx, was, now))
    kept_own_class = tx.keeps_rule("only its instructor runs a class", is_own_class)
    proved require kept_own_class

    is_own_place =
      classes.all_changes(before.classes, (_, was, now) => speaks_only_for(tx.user_id, was, now))
    kept_own_place = tx.keeps_rule(
      "only a student can put themselves in a class, or give their hours",
      is_own_place,
    )
    proved require kept_own_place

    are_own_wishes = wishes.all_changes(
      before.wishes,
      (key, _, now) => may_change_wishes(after, tx.user_id, key, now),
    )
    kept_own_wishes = tx.keeps_rule("only its author can change a list", are_own_wishes)
    proved require kept_own_wishes

    is_counted = classes.all_changes(before.classes, (_, was, now) => counts_changes(was, now))
      and wishes.all_changes(before.wishes, (key, _, _) => has_moved_on(before, after, key.0))
    kept_counted = tx.keeps_rule(
      "no change to answers, the roster or the size limits goes unnoticed",
      is_counted,
    )
    proved require kept_counted

    is_fresh = classes.all_changes(before.classes, (_, was, now) => publishes_only_fresh(was, now))
    kept_fresh = tx.keeps_rule("a draft that's out of date isn't published", is_fresh)
    proved require kept_fresh

    is_sound =
      classes.all_changes(before.classes, (id, _, now) => publishes_only_sound(after, id, now))
    kept_sound = tx.keeps_rule(
      "published teams seat everyone once, fit the limits, can meet and have no avoided pair",
      is_sound,
    )
    proved require kept_sound

    is_fixed =
      classes.all_changes(before.classes, (_, was, now) => leaves_published_alone(was, now))
    kept_fixed = tx.keeps_rule("a published class doesn't change", is_fixed)
    proved require kept_fixed
  }
}
