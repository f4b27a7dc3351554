// Building a draft of a class's teams, and undoing a rerun.
import calls { CallError }
import server/backend { After, Tx, User }
import ./access
import ./matching
import ./obstacles
import ./soundness
import ./state { Class, Draft, PublishedTeam, State, database }

// This is the same whatever the cause, since the cause may be someone's avoid list.
const found_none = "No teams were found that keep every rule. You can try again, pin fewer students, widen the size limits or ask for more free hours."

// The search can take seconds, so it comes before the transaction, which would hold up every save.
export mutation build(user: User, id: Text) -> After<NewDraft, ()> {
  // Comparing several searches would be a way to rate a draft.
  claim draft_for.calls.size <= 1

  db = database.state()
  class = access.class_to_change(db, user, id)
  draft = draft_for(db, id, class, Random.below(1 << 50))
  After(NewDraft { id, draft, previous: class.draft, before_revision: class.before_revision })
}

pub fn draft_for(db: State, id: Str, class: Class, seed: Int) -> Draft {
  proved require db.classes.row(id) is some(saved) and identical(saved, class)
  claim if succeeds {
    obstacles.first(class) is none and matching.is_drawn_up_for(class, result)
  }

  claim if obstacles.first(class) is none and matching.still_work(db, id, class) {
    succeeds and matching.moves_nobody(class, result)
  }

  claim if fails refusal {
    match obstacles.first(class) {
      some(obstacle) => identical(refusal, calls.invalid(obstacle))
      none => gives_no_reason(refusal)
    }
  }

  if obstacles.first(class) is some(obstacle) { fail calls.invalid(obstacle) }
  matching.propose(db, id, class, seed) else fail calls.invalid(found_none).with_code("found_none")
}

pub spec fn gives_no_reason(refusal: CallError) -> Bool {
  identical(refusal, calls.invalid(found_none).with_code("found_none"))
    or identical(refusal, calls.unreachable(matching.too_busy))
}

pub data NewDraft {
  id: Text,
  draft: Draft,
  previous: Draft?,
  before_revision: List<PublishedTeam>?,
}

// While it was being built, no answer changed, nobody pinned or reran, and no revision began or
// ended.
fn NewDraft.still_fits(self, class: Class) -> Bool {
  class.change_count == @draft.change_count
    and class.draft == @previous
    and class.before_revision == @before_revision
}

pub NewDraft is backend.Change {
  fn save(self, user: User, edit db: State, edit _tx: Tx) {
    // `State.rules` says this too, but can't tell a rerun that finds the same teams from a pin.
    claim if succeeds {
      (old db).classes.row(@id) is some(was)
        and db.classes.row(@id) is some(now)
        and now.draft is some(saved)
        and soundness.keeps_pins(was, saved)
    }

    // Every rerun leaves the draft that it replaced to be brought back, and a first build none.
    claim if succeeds {
      (old db).classes.row(@id) is some(was)
        and db.classes.row(@id) is some(now)
        and identical(now.before_rerun, was.draft)
    }

    var class = access.class_to_change(db, user, @id)
    if not @still_fits(class) {
      fail calls.invalid("The class changed while its teams were being built. Try again.")
    }

    if not soundness.is_sound(db.wishes, @id, class, @draft) { panic("the search broke a rule") }
    if not soundness.keeps_pins(class, @draft) { panic("the search ignored a pin") }

    class.before_rerun = replace(edit class.draft, @draft)
    db.classes.put(@id, class)
  }
}

export mutation undo_rerun(user: User, edit db: State, id: Text) {
  // Its instructor can undo a rerun whenever there's one, and nobody else ever can.
  claim succeeds
    == ((old db).classes.row(id) is some(was)
      and was.instructor_id == user.id
      and access.may_teach(user)
      and not was.is_published
      and was.before_rerun is not none)

  // The replaced draft comes back whole, there's no redo, and the rest of the class is left alone.
  claim if succeeds {
    (old db).classes.row(id) is some(was)
      and db.classes.row(id) is some(now)
      and identical(now, Class { ..was, draft: was.before_rerun, before_rerun: none })
  }

  var class = access.class_to_change(db, user, id)
  class.draft = class.before_rerun.take() else fail calls.invalid("There's no rerun to undo.")
  db.classes.put(id, class)
}
