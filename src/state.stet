// What the server saves, and the rules that it follows. Rows are held in memory, and each change is
// synced to a log on disk before the reply is sent.
part class_row
part proofs/seating
part rules

import server/members
import server/private_rows { Private }
import server/saved_state
import server/store
import ../share/naming { Named }
import ../share/sizes { Sizes }
import ../share/week { Hour }
import ./codes
import ./roles { Role }
import ./soundness

// A form shows the message that follows each `where`.
pub type UserName = Text
  where not it.is_blank() and it.char_count() <= 100, "Enter a name of up to 100 characters."

pub data ClassIndexes {
  instructor: store.Index<Text>,
  student: store.Index<Text>,
  code: store.Index<Text>,
}

pub ClassIndexes is store.Indexes<Text, Class> {
  fn add_keys(edit self, _id: Text, class: Class) {
    @instructor.add(class.instructor_id)
    @code.add_unique(codes.key(class.code))
    for student_id, _ in class.students { @student.add(student_id) }
  }
}

pub type State {
  pub names: store.Table<Text, UserName> = store.Table(),  // by user id
  pub classes: store.Table<Text, Class, store.InMemory, ClassIndexes> = store.Table(),  // by id

  // By class id and user id. main.stet lists the only functions that can look inside these.
  pub wishes: store.Table<(Text, Text), Private<Wishes>> = store.Table(),
}

pub State is store.Tables

pub const database = saved_state.Database<State>.new()

// Users sign in with an email address that they've shown is theirs. Their session is in a cookie.
pub const store_options: saved_state.Options = saved_state.Options {
  members: members.Options {
    token_transport: :cookie,
    names: :confirmed_emails,
    // So that an admin who leaves can be removed by another.
    top_role: Role.admin.rank(),
  },
}

pub State is saved_state.Stored {
  keeps_members = true
  keeps_jobs = true
  staff_role = Role.staff.rank()  // The lowest rank for an export that takes `Staff`.

  // This runs after every change, whichever mutation, job or sign-up made it. If a rule is broken,
  // nothing is saved. rules.stet spells each one out, and state.tests tries to break it.
  fn rules(before: State, after: State, edit tx: saved_state.Tx) {
    State { names, classes, wishes } = after

    only_own_name = names.all_changes(before.names, (member_id, _, _) => member_id == tx.user_id)
    tx.guard_rule(
      "only staff can set someone else's name",
      only_own_name or tx.role >= Role.staff.rank(),
    )

    is_own_class =
      classes.all_changes(before.classes, (_, was, now) => may_change_class(tx, was, now))
    kept_own_class = tx.keeps_rule("only its instructor runs a class", is_own_class)
    proved require kept_own_class

    is_own_place =
      classes.all_changes(before.classes, (_, was, now) => speaks_only_for(tx.user_id, was, now))
    kept_own_place = tx.keeps_rule(
      "only a student can put themselves in a class, or give their hours",
      is_own_place,
    )
    proved require kept_own_place

    are_own_wishes = wishes.all_changes(
      before.wishes,
      (key, _, now) => may_change_wishes(after, tx.user_id, key, now),
    )
    kept_own_wishes = tx.keeps_rule("only its author can change a list", are_own_wishes)
    proved require kept_own_wishes

    are_erased = classes.all_changes(
      before.classes,
      (id, was, now) => erases_leavers_wishes(after, id, was, now),
    )
    kept_erased =
      tx.keeps_rule("a student's lists are deleted when they leave, or their class is", are_erased)
    proved require kept_erased

    is_counted = classes.all_changes(before.classes, (_, was, now) => counts_changes(was, now))
      and wishes.all_changes(before.wishes, (key, _, _) => has_moved_on(before, after, key.0))
    kept_counted = tx.keeps_rule(
      "no change to answers, the roster or the size limits goes unnoticed",
      is_counted,
    )
    proved require kept_counted

    is_dated =
      classes.all_changes(before.classes, (_, was, now) => drafts_from_saved_answers(was, now))
    kept_dated =
      tx.keeps_rule("a new draft has the change count of answers that are saved", is_dated)
    proved require kept_dated

    is_good_draft =
      classes.all_changes(before.classes, (id, was, now) => drafts_only_sound(after, id, was, now))
    kept_good_draft =
      tx.keeps_rule("a new draft is fit to publish, and keeps the last one's pins", is_good_draft)
    proved require kept_good_draft

    is_undoable =
      classes.all_changes(before.classes, (_, was, now) => keeps_replaced_draft(was, now))
    kept_undoable = tx.keeps_rule(
      "the draft that a rerun replaced is kept until it's undone, published or reopened",
      is_undoable,
    )
    proved require kept_undoable

    is_fresh = classes.all_changes(before.classes, (_, was, now) => publishes_only_fresh(was, now))
    kept_fresh = tx.keeps_rule("a draft that's out of date isn't published", is_fresh)
    proved require kept_fresh

    is_sound =
      classes.all_changes(before.classes, (id, _, now) => publishes_only_sound(after, id, now))
    kept_sound = tx.keeps_rule(
      "published teams seat everyone once, fit the limits, can meet and have no avoided pair",
      is_sound,
    )
    proved require kept_sound

    is_fixed =
      classes.all_changes(before.classes, (_, was, now) => leaves_published_alone(was, now))
    kept_fixed = tx.keeps_rule("a published class doesn't change", is_fixed)
    proved require kept_fixed

    are_kept = classes.all_changes(before.classes, (_, was, now) => keeps_published_teams(was, now))
    kept_teams = tx.keeps_rule("teams that are being revised stay as they were published", are_kept)
    proved require kept_teams
  }

  // The rules never see rows that a backup or another release has left. A start tests those here,
  // with an empty `before`.
  fn invariants(before: State, after: State, edit checks: saved_state.Checks) {
    are_sound = before.classes.size() > 0 or after.has_only_sound_teams()
    checks.guard_rule("all published teams are sound, and follow their pins", are_sound)
    proved require if before.is_valid() and are_sound and checks.have_passed() { after.is_valid() }
  }
}
