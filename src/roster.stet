// The instructor's list of who is in a class.
import fields
import server/backend { After, Tx, User }
import ./access
import ./codes
import ./enrollment
import ./state { State }

// A student who hasn't answered has 0 `free_hours`.
pub data RosterRow { key id: Text, name: Text, email: Text, free_hours: Int }

pub RosterRow is fields.Fields

// `free` has the number of students who are free at each hour of the week.
pub data Roster { code: Text, students: List<RosterRow>, free: List<Int> }

export query get(user: User, db: State, id: Text) -> Roster {
  // Only its instructor is sent a class's code, or all of its addresses.
  claim if succeeds { db.classes.row(id)?.instructor_id == user.id }

  class = access.class_taught(db, user, id)
  students = class.students.map((student_id, student) => RosterRow {
    id: student_id,
    name: student.name,
    email: student.email,
    free_hours: student.hours.size,
  })

  Roster { code: class.code, students, free: class.count_free() }
}

export mutation remove(user: User, edit db: State, id: Text, student_id: Text) {
  enrollment.drop_student(edit db, id, access.class_to_change(db, user, id), student_id)
}

// The old code stops working, and those who have joined stay.
export mutation replace_code(_user: User, id: Text) -> After<NewCode, ()> {
  After(NewCode { id, code: codes.draw() })
}

pub data NewCode { id: Text, code: Text }

pub NewCode is backend.Change {
  fn save(self, user: User, edit db: State, edit _tx: Tx) {
    var class = access.class_to_change(db, user, @id)
    class.code = @code
    db.classes.put(@id, class)
  }
}
