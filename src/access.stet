// Who may see and do what. Queries and mutations get their rows from these functions, and don't
// test the user themselves.
import calls
import server/backend { User }
import server/private_rows
import ./codes
import ./roles { Role }
import ./state { Class, State, Wishes }

// ## Instructors

pub fn may_teach(user: User) -> Bool { user.role >= Role.instructor.rank() }

pub fn check_may_teach(user: User) {
  if not may_teach(user) {
    fail calls.forbidden("Only an instructor can start a class.")
  }
}

pub fn classes_taught(db: State, user: User) -> List<(Text, Class)> {
  if not may_teach(user) { return [] }
  db.classes.all_with_key(it => it.instructor, user.id).reversed().to_list()
}

pub fn class_taught(db: State, user: User, id: Str) -> Class {
  claim if succeeds { result.instructor_id == user.id }

  if db.classes.get(id) is some(class) and class.instructor_id == user.id and may_teach(user) {
    return class
  }

  fail calls.not_found("You don't teach that class, or it has been deleted.")
}

pub fn class_to_change(db: State, user: User, id: Str) -> Class {
  claim succeeds
    == (db.classes.row(id) is some(saved)
      and saved.instructor_id == user.id
      and user.role >= Role.instructor.rank()
      and not saved.is_published)

  class = class_taught(db, user, id)
  if class.is_published {
    fail calls.forbidden(
      "The teams are published. Reopen the class, or revise its teams, to change it."
    )
  }

  class
}

// ## Students

// Knowing its code is what lets someone join a class.
pub fn class_with_code(db: State, code: Str) -> (Text, Class) {
  db.classes.find(it => it.code, codes.key(code))
    else fail calls.not_found("No class has that code. Check it with your instructor.")
}

pub fn classes_taken(db: State, user: User) -> List<(Text, Class)> {
  db.classes.all_with_key(it => it.student, user.id).reversed().to_list()
}

pub fn class_taken(db: State, user: User, id: Str) -> Class {
  claim if succeeds { result.students.has(user.id) }

  if db.classes.get(id) is some(class) and class.students.has(user.id) { return class }
  fail calls.not_found("You aren't in that class, or it has been deleted.")
}

pub const closed_to_students =
  "This class's teams are already published. Ask your instructor to revise them."

pub fn class_to_answer(db: State, user: User, id: Str) -> Class {
  class = class_taken(db, user, id)
  if class.is_published { fail calls.forbidden(closed_to_students) }
  class
}

// Nothing else returns a student's lists, and this only opens a row that the user owns.
pub fn own_wishes(db: State, user: User, class_id: Str) -> Wishes {
  stored = db.wishes.get((class_id, user.id)) else return Wishes {}
  stored.read(private_rows.read_as(user.id)) else Wishes {}
}
