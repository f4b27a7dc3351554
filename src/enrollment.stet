// How a student gets into a class, and out of it.
import calls
import server/backend { Tx, User }
import ../share/naming { name_key }
import ../share/sizes { Sizes }
import ./access
import ./account
import ./state { Class, State, Student, UserName, max_students }

pub data TakenClass {
  key id: Text,
  title: Text,
  instructor: Text,
  sizes: Sizes,
  has_answered: Bool,
  is_published: Bool,
  is_being_revised: Bool,
}

pub fn TakenClass.new(db: State, user: User, id: Str, class: Class) -> TakenClass {
  TakenClass {
    id,
    title: class.title,
    instructor: account.name_of(db, class.instructor_id),
    sizes: class.sizes,
    has_answered: not class.hours_of(user.id).is_empty(),
    is_published: class.is_published,
    is_being_revised: class.is_being_revised(),
  }
}

export query get(user: User, db: State, id: Text) -> TakenClass {
  TakenClass(db, user, id, access.class_taken(db, user, id))
}

// `refusal` says why this user can't join, if they can't.
pub data Invitation {
  class_id: Text,
  title: Text,
  instructor: Text,
  sizes: Sizes,
  has_joined: Bool,
  refusal: Text?,
}

export query invitation(user: User, db: State, code: Text) -> Invitation {
  (class_id, class) = access.class_with_code(db, code)
  Invitation {
    class_id,
    title: class.title,
    instructor: account.name_of(db, class.instructor_id),
    sizes: class.sizes,
    has_joined: class.students.has(user.id),
    refusal: why_not_join(class, user.id),
  }
}

export mutation join(edit db: State, edit tx: Tx, code: Text, name: UserName) -> Text {
  var (id, class) = access.class_with_code(db, code)
  if class.students.has(tx.user_id) { return id }
  if why_not_join(class, tx.user_id) is some(reason) { fail calls.forbidden(reason) }
  check_name_is_free(class, name)

  email = tx.members.get(tx.user_id)?.name else panic("whoever is signed in has an account")
  class.students[tx.user_id] = Student { name, email }
  class.change_count += 1
  db.classes.put(id, class)
  id
}

fn why_not_join(class: Class, user_id: Str) -> Text? {
  if class.instructor_id == user_id {
    return "You teach this class, so you can't join it as a student."
  }

  if class.is_published { return access.closed_to_students }
  if class.students.size >= max_students { return "This class is full." }
  none
}

fn check_name_is_free(class: Class, name: Str) {
  wanted = name_key(name)

  // A mark that reverses the text could make this look like any other name.
  if wanted.is_empty() or name.chars.any(it => it.is_unsafe_to_print()) {
    fail calls.invalid(
      "That name has a hidden character. Clear it and type it again.",
      field: "name",
    )
  }

  if class.students.any((_, student) => name_key(student.name) == wanted) {
    fail calls.invalid(
      "A classmate already goes by that name. Add an initial or a nickname.",
      field: "name",
    )
  }
}

export mutation leave(user: User, edit db: State, edit tx: Tx, id: Text) {
  drop_student(edit db, id, access.class_to_answer(db, user, id), tx.user_id)
}

pub fn drop_student(edit db: State, id: Str, take class: Class, student_id: Str) {
  if class.students.swap_remove(student_id) is none { return }
  class.change_count += 1
  db.classes.put(id, class)
  db.wishes.remove((id, student_id))
}
