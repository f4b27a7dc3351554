// A student's free hours, and the classmates that they'd like to join or avoid.
import calls { Edit }
import server/backend { Tx, User }
import server/private_rows { Private }
import ../share/naming { Named }
import ../share/week { Hour }
import ./access
import ./soundness
import ./state { Class, State, Wishes }

pub data Answers { hours: List<Hour>, picks: Named, avoid: Named }

pub data Classmate { key id: Text, name: Text, is_newcomer: Bool }

pub data Sheet { answers: Answers, classmates: List<Classmate> }

export query mine(user: User, db: State, id: Text) -> Sheet {
  class = access.class_taken(db, user, id)
  everyone = class.students.map((student_id, student) => Classmate {
    id: student_id,
    name: student.name,
    is_newcomer: class.is_newcomer(student_id),
  })

  Sheet {
    answers: own_answers(db, user, id, class),
    classmates: everyone.filter(it => it.id != user.id),
  }
}

fn own_answers(db: State, user: User, id: Str, class: Class) -> Answers {
  Wishes { picks, avoid } = access.own_wishes(db, user, id)
  Answers { hours: class.hours_of(user.id), picks, avoid }
}

// No refusal here depends on anyone else's lists, so trying a name tells the student nothing.
export mutation save(
  user: User,
  edit db: State,
  edit tx: Tx,
  id: Text,
  change: Edit<Answers>,
) -> Answers {
  // The avoid list that teams are checked against has every name that the student sent.
  claim if succeeds and tx.user_id == user.id {
    (old db).classes.row(id) is some(was)
      and change.over(own_answers(old db, user, id, was)) returns sent
      and every other in sent.avoid { soundness.avoids(db.wishes, id, user.id, other) }
  }

  // Each saved list has just the names that they sent for it.
  claim if succeeds and tx.user_id == user.id {
    (old db).classes.row(id) is some(was)
      and change.over(own_answers(old db, user, id, was)) returns sent
      and every other: Text {
        lists = access.own_wishes(db, user, id)
        lists.picks.has(other) == sent.picks.has(other)
          and lists.avoid.has(other) == sent.avoid.has(other)
      }
  }

  // Their saved hours are just those that they ticked.
  claim if succeeds and tx.user_id == user.id {
    (old db).classes.row(id) is some(was)
      and change.over(own_answers(old db, user, id, was)) returns sent
      and db.classes.row(id) is some(now)
      and now.students.get(user.id) is some(student)
      and every hour: Hour { student.hours.has(hour) == sent.hours.has(hour) }
  }

  var class = access.class_to_answer(db, user, id)
  saved = own_answers(db, user, id, class)
  answers = tidy(change.over(saved))
  check_answers(answers)
  check_names(answers, saved, class, user.id)

  // Saving the form as it was mustn't put a draft out of date.
  if answers == saved { return saved }

  if edit class.students.get(tx.user_id) is some(student) { student.hours = answers.hours }
  class.change_count += 1
  db.classes.put(id, class)
  wishes = Wishes { picks: answers.picks, avoid: answers.avoid }
  db.wishes.put((id, tx.user_id), Private(tx.user_id, wishes))
  answers
}

fn tidy(answers: Answers) -> Answers {
  claim every hour: Hour { result.hours.has(hour) == answers.hours.has(hour) }
  claim every id: Text { result.picks.has(id) == answers.picks.has(id) }
  claim every id: Text { result.avoid.has(id) == answers.avoid.has(id) }

  Answers {
    hours: Set.of(answers.hours).keys().sorted(),
    picks: Set.of(answers.picks).keys().sorted(),
    avoid: Set.of(answers.avoid).keys().sorted(),
  }
}

fn check_answers(answers: Answers) {
  if answers.hours.is_empty() {
    fail calls.invalid("Tick at least one hour when you're free.")
  }

  if answers.picks.any(pick => answers.avoid.has(pick)) {
    fail calls.invalid("You can't ask both to join and to avoid the same classmate.")
  }
}

// Someone who has left may stay on a list, in case they come back.
fn check_names(answers: Answers, saved: Answers, class: Class, author_id: Str) {
  for id in answers.picks + answers.avoid {
    if id == author_id { fail calls.invalid("You can't name yourself.") }
    if not (class.students.has(id) or saved.picks.has(id) or saved.avoid.has(id)) {
      fail calls.invalid("Someone you named is no longer in this class. Take them off your list.")
    }
  }
}
