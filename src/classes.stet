// Starting a class, and finding one's own.
import calls
import server/backend { After, Tx, User }
import ../share/sizes { Sizes }
import ./access
import ./codes
import ./state { Class, State, Title }

pub data Settings { title: Title, sizes: Sizes }

pub data ListedClass { key id: Text, title: Text, sizes: Sizes }

// The newest classes come first.
pub data MyClasses { may_teach: Bool, teaching: List<ListedClass>, taking: List<ListedClass> }

export query mine(user: User, db: State) -> MyClasses {
  MyClasses {
    may_teach: access.may_teach(user),
    teaching: access.classes_taught(db, user).map(((id, class)) => listed(id, class)),
    taking: access.classes_taken(db, user).map(((id, class)) => listed(id, class)),
  }
}

fn listed(id: Str, class: Class) -> ListedClass {
  ListedClass { id, title: class.title, sizes: class.sizes }
}

export mutation start(_user: User, settings: Settings) -> After<NewClass, Text> {
  After(NewClass { settings, code: codes.draw() })
}

data NewClass { settings: Settings, code: Text }

NewClass is backend.Change {
  fn save(self, user: User, edit db: State, edit tx: Tx) -> Text {
    access.check_may_teach(user)
    Settings { title, sizes } = @settings
    check_sizes(sizes)
    id = tx.new_id()
    db.classes.insert(id, Class { instructor_id: user.id, title, sizes, code: @code })
    id
  }
}

fn check_sizes(sizes: Sizes) {
  if sizes.smallest > sizes.largest {
    fail calls.invalid("The smallest team can't be larger than the largest.")
  }
}
