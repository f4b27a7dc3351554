// Publishing a draft, and taking it back.
import calls { Seen }
import server/backend { User }
import ./access
import ./board { Lineup }
import ./soundness
import ./state { State }

// `seen` is what the instructor was looking at, so they can't publish a rerun from another tab.
export mutation publish(user: User, edit db: State, id: Text, seen: Seen<Lineup>) {
  var class = access.class_to_change(db, user, id)
  draft = class.draft else fail calls.invalid("Build a draft first.")
  if draft.revision != class.revision {
    fail calls.invalid(
      "Answers, the roster or the size limits have changed since this draft was built. Rerun it first."
    )
  }

  if not draft.follows_pins() {
    fail calls.invalid("You've moved someone since this draft was built. Rerun it first.")
  }

  seen.check_unchanged(Lineup(class, draft))

  if not soundness.is_sound(db.wishes, id, class, draft) {
    fail calls.invalid("This draft breaks a rule. Rerun it.")
  }

  class.is_published = true
  db.classes.put(id, class)
}

// The teams become a draft again, and students can change their answers.
export mutation reopen(user: User, edit db: State, id: Text) {
  var class = access.class_taught(db, user, id)
  class.is_published = false
  db.classes.put(id, class)
}
