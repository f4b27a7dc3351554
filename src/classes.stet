// Starting a class, and finding one's own.
import calls { Edit, Seen }
import server/backend { After, Tx, User }
import ../share/sizes { Sizes }
import ./access
import ./codes
import ./enrollment { TakenClass }
import ./soundness { WishTable }
import ./state { Class, Stage, State, Title }

pub data Settings { title: Title, sizes: Sizes }

pub data TaughtClass {
  key id: Text,
  settings: Settings,
  students: Int,
  answered: Int,
  stage: Stage,
}

fn TaughtClass.new(id: Str, class: Class) -> TaughtClass {
  TaughtClass {
    id,
    settings: Settings { title: class.title, sizes: class.sizes },
    students: class.students.size,
    answered: class.students.count((_, student) => student.has_answered()),
    stage: class.stage(),
  }
}

// The newest classes come first.
pub data MyClasses { may_teach: Bool, teaching: List<TaughtClass>, taking: List<TakenClass> }

export query mine(user: User, db: State) -> MyClasses {
  MyClasses {
    may_teach: access.may_teach(user),
    teaching: access.classes_taught(db, user).map(((id, class)) => TaughtClass(id, class)),
    taking: access.classes_taken(db, user).map(((id, class)) => TakenClass(db, user, id, class)),
  }
}

export query get(user: User, db: State, id: Text) -> TaughtClass {
  TaughtClass(id, access.class_taught(db, user, id))
}

export mutation start(_user: User, settings: Settings) -> After<NewClass, Text> {
  After(NewClass { settings, code: codes.draw() })
}

pub data NewClass { settings: Settings, code: Text }

pub NewClass is backend.Change {
  fn save(self, user: User, edit db: State, edit tx: Tx) -> Text {
    access.check_may_teach(user)
    Settings { title, sizes } = @settings
    check_sizes(sizes)
    id = tx.new_id()
    db.classes.insert(id, Class { instructor_id: user.id, title, sizes, code: @code })
    id
  }
}

export mutation update(user: User, edit db: State, id: Text, change: Edit<Settings>) -> Settings {
  var class = access.class_to_change(db, user, id)
  settings = change.over(Settings { title: class.title, sizes: class.sizes })
  check_sizes(settings.sizes)
  if settings.sizes != class.sizes { class.change_count += 1 }
  class.title = settings.title
  class.sizes = settings.sizes
  db.classes.put(id, class)
  settings
}

export mutation delete(user: User, edit db: State, seen: Seen<TaughtClass>) {
  id = seen.value.id
  class = access.class_taught(db, user, id)
  seen.check_unchanged(TaughtClass(id, class))
  db.classes.remove(id)
  erase_wishes(edit db.wishes, id, class)
}

fn erase_wishes(edit wishes: WishTable, id: Str, class: Class) {
  // Its students' lists go, and no others do.
  claim every key: (Text, Text) {
    is_erased = key.0 == id and class.students.has(key.1)
    identical(wishes.row(key), if is_erased { none } else { (old wishes).row(key) })
  }

  for student_id, _ in class.students {
    invariant every key: (Text, Text) {
      is_erased = key.0 == id and class.students.has(key.1) and not _rest.has(key.1)
      identical(wishes.row(key), if is_erased { none } else { (old wishes).row(key) })
    }

    wishes.remove((id, student_id))
  }
}

fn check_sizes(sizes: Sizes) {
  if sizes.smallest > sizes.largest {
    fail calls.invalid("The smallest team can't be larger than the largest.")
  }
}
