// Pinning students to a team of the draft. A pin is never tested against an avoid list here, since
// a refusal would show the instructor what's on it.
import calls
import server/backend { User }
import ./access
import ./soundness
import ./state { Class, Draft, State }

// Teams are numbered from 0.
pub data Pin { student_id: Text, team: Int }

// Pinning a student to another team moves them there.
export mutation add(user: User, edit db: State, id: Text, pins: List<Pin>) {
  claim keeps_undo(old db, db, id)

  var class = access.class_to_change(db, user, id)
  class.draft = draft_with(class, pins)
  db.classes.put(id, class)
}

fn draft_with(class: Class, pins: [Pin]) -> Draft {
  var draft = class.draft else fail calls.invalid("Build a draft first.")
  places = draft.places()
  for pin in pins {
    if not class.students.has(pin.student_id) {
      fail calls.invalid("That student is no longer in this class.")
    }

    if not places.has(pin.team) { fail calls.invalid("The draft no longer has that team.") }

    draft.pins[pin.student_id] = pin.team
  }

  draft
}

export mutation remove(user: User, edit db: State, id: Text, student_ids: List<Text>) {
  // The pins that are left are just those that the instructor could see, and chose to keep.
  claim if succeeds and (old db).classes.row(id) is some(was) and was.draft is not none {
    db.classes.row(id) is some(now) and now.draft is some(saved) and every student: Text {
      saved.pins.get(student)
        == if student_ids.has(student) { none } else { soundness.pinned_to(was, student) }
    }
  }

  claim keeps_undo(old db, db, id)

  var class = access.class_to_change(db, user, id)
  var draft = class.draft else return
  draft.pins.retain(
    (student_id, _) => class.students.has(student_id) and not student_ids.has(student_id)
  )
  class.draft = draft
  db.classes.put(id, class)
}

// Pinning and unpinning make no difference to what an undo brings back.
spec fn keeps_undo(before: State, after: State, id: Text) -> Bool {
  identical(after.classes.row(id)?.before_rerun, before.classes.row(id)?.before_rerun)
}
