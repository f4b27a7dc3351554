// Publishing a draft, revising it, and taking it back.
import calls { Seen }
import server/backend { User }
import ./access
import ./board { Lineup }
import ./soundness
import ./state { State }

// `seen` is what the instructor was looking at, so they can't publish a rerun from another tab.
export mutation publish(user: User, edit db: State, id: Text, seen: Seen<Lineup>) {
  // `State.rules` says what can't be published. This says that a good draft is.
  claim if access.class_to_change(old db, user, id) returns was
      and was.draft is some(saved)
      and saved.change_count == was.change_count
      and saved.follows_pins()
      and soundness.is_sound((old db).wishes, id, was, saved)
      and seen.check_unchanged(Lineup(was, saved)) returns _ {
    succeeds
      and db.classes.row(id) is some(now)
      and now.is_published
      and identical(now.draft, was.draft)
  }

  var class = access.class_to_change(db, user, id)
  draft = class.draft else fail calls.invalid("Build a draft first.")
  if draft.change_count != class.change_count {
    fail calls.invalid(
      "Answers, the roster or the size limits have changed since this draft was built. Rerun it first."
    )
  }

  if not draft.follows_pins() {
    fail calls.invalid("You've moved someone since this draft was built. Rerun it first.")
  }

  seen.check_unchanged(Lineup(class, draft))

  if not soundness.is_sound(db.wishes, id, class, draft) {
    fail calls.invalid("This draft breaks a rule. Rerun it.")
  }

  class.is_published = true
  class.before_rerun = none
  db.classes.put(id, class)
}

// Unlocks the class, and leaves its teams published.
export mutation revise(user: User, edit db: State, id: Text) {
  claim succeeds
    == (access.class_taught(old db, user, id) returns was
      and (was.is_published or was.is_being_revised()))

  claim if succeeds {
    (old db).classes.row(id) is some(was)
      and db.classes.row(id) is some(now)
      and now.is_being_revised()
      and now.published_teams() == was.published_teams()
  }

  var class = access.class_taught(db, user, id)
  if class.is_being_revised() { return }
  if not class.is_published {
    fail calls.invalid("This class has no published teams to revise.")
  }

  class.before_revision = class.published_teams()
  class.is_published = false
  db.classes.put(id, class)
}

// The teams become a draft again, and students can change their answers.
export mutation reopen(user: User, edit db: State, id: Text) {
  var class = access.class_taught(db, user, id)
  if not (class.is_published or class.is_being_revised()) { return }
  class.is_published = false
  class.before_revision = none
  class.before_rerun = none
  db.classes.put(id, class)
}
