// The instructor's list of who is in a class.
import fields
import server/backend { After, Tx, User }
import ./access
import ./codes
import ./enrollment
import ./state { State }

pub data RosterRow { key id: Text, name: Text, email: Text }

pub RosterRow is fields.Fields

pub data Roster { code: Text, students: List<RosterRow> }

export query get(user: User, db: State, id: Text) -> Roster {
  class = access.class_taught(db, user, id)
  students = class.students.map((student_id, student) => RosterRow {
    id: student_id,
    name: student.name,
    email: student.email,
  })

  Roster { code: class.code, students }
}

export mutation remove(user: User, edit db: State, id: Text, student_id: Text) {
  enrollment.drop_student(edit db, id, access.class_to_change(db, user, id), student_id)
}

// The old code stops working, and those who have joined stay.
export mutation replace_code(_user: User, id: Text) -> After<NewCode, ()> {
  After(NewCode { id, code: codes.draw() })
}

data NewCode { id: Text, code: Text }

NewCode is backend.Change {
  fn save(self, user: User, edit db: State, edit _tx: Tx) {
    var class = access.class_to_change(db, user, @id)
    class.code = @code
    db.classes.put(@id, class)
  }
}
