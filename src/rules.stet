// The rules that every change has to follow, whichever mutation makes it. `State.rules` lists them.
part of state

// ## Who may change what

fn is_taught_by(class: Class, tx: saved_state.Tx) -> Bool {
  class.instructor_id == tx.user_id and tx.role >= Role.instructor.rank()
}

fn may_change_class(tx: saved_state.Tx, old_class: Class?, new_class: Class?) -> Bool {
  match (old_class, new_class) {
    (some(was), some(now)) => (is_taught_by(was, tx) and is_taught_by(now, tx))
      or changes_only_student(tx.user_id, was, now)
    (some(class), none) | (none, some(class)) => is_taught_by(class, tx)
    (none, none) => true
  }
}

fn changes_only_student(user_id: Str, was: Class, now: Class) -> Bool {
  Class {
    instructor_id,
    title,
    sizes,
    code,
    students,
    change_count: _,
    draft,
    is_published,
    before_revision,
    before_rerun,
  } = now

  instructor_id == was.instructor_id
    and title == was.title
    and sizes == was.sizes
    and code == was.code
    and draft == was.draft
    and is_published == was.is_published
    and before_revision == was.before_revision
    and before_rerun == was.before_rerun
    and was.students.all((id, _) => id == user_id or students.has(id))
}

fn speaks_only_for(user_id: Str, old_class: Class?, new_class: Class?) -> Bool {
  now = new_class else return true
  was = old_class else return now.students.is_empty()
  now.students.all((id, student) => id == user_id or was.students.get(id) == student)
}

// A student's wishes also go when they're removed, or when the class is deleted.
fn may_change_wishes(after: State, user_id: Str, key: (Text, Text), row: Private<Wishes>?) -> Bool {
  (class_id, author_id) = key
  is_enrolled = after.classes.get(class_id) is some(class) and class.students.has(author_id)
  saved = row else return not is_enrolled
  is_enrolled and author_id == user_id and saved.owner == user_id
}

fn erases_leavers_wishes(after: State, id: Str, old_class: Class?, new_class: Class?) -> Bool {
  was = old_class else return true
  was.students.all((student_id, _) => {
    (new_class is some(now) and now.students.has(student_id))
      or not after.wishes.has((id, student_id))
  })
}

// ## Noticing changes

fn counts_changes(old_class: Class?, new_class: Class?) -> Bool {
  (some(was), some(now)) = (old_class, new_class) else return true
  now.change_count > was.change_count
    or (now.change_count == was.change_count
      and now.sizes == was.sizes
      and now.students == was.students)
}

fn has_moved_on(before: State, after: State, class_id: Str) -> Bool {
  was = before.classes.get(class_id) else return true
  now = after.classes.get(class_id) else return true
  now.change_count > was.change_count
}

// ## Drafting

// Returns the class's draft, unless it had that one before and at most the pins have changed, or an
// undo has brought it back.
fn new_draft(old_class: Class?, now: Class) -> read Draft? {
  from now

  draft = try now.draft
  if old_class is some(was) and is_undo(was, now) { return none }
  earlier = old_class?.draft else return draft
  is_same = draft.teams == earlier.teams and draft.change_count == earlier.change_count
  if is_same { none } else { draft }
}

// A draft with a higher count would come to look fresh as answers changed, and so would one that
// was saved along with a change to them.
fn drafts_from_saved_answers(old_class: Class?, new_class: Class?) -> Bool {
  now = new_class else return true
  draft = new_draft(old_class, now) else return true
  old_class is some(was)
    and draft.change_count == was.change_count
    and now.change_count == was.change_count
}

fn drafts_only_sound(after: State, id: Str, old_class: Class?, new_class: Class?) -> Bool {
  (some(was), some(now)) = (old_class, new_class) else return true
  draft = new_draft(old_class, now) else return true
  soundness.is_sound(after.wishes, id, was, draft) and soundness.keeps_pins(was, draft)
}

// ## Undoing

fn is_undo(was: Class, now: Class) -> Bool {
  was.before_rerun is not none and now.draft == was.before_rerun and now.before_rerun is none
}

// What an undo brings back isn't checked as a new draft, so it can only ever be the class's last.
fn keeps_replaced_draft(old_class: Class?, new_class: Class?) -> Bool {
  now = new_class else return true
  was = old_class else return now.before_rerun is none
  is_reopened = (was.is_published or was.is_being_revised()) and now.before_revision is none
  if now.is_published or is_reopened { return now.before_rerun is none }

  // A rerun that finds the same teams makes no new draft, but still counts.
  now.before_rerun == was.draft
    or is_undo(was, now)
    or (now.before_rerun == was.before_rerun and new_draft(old_class, now) is none)
}

// ## Publishing

fn publishes_only_fresh(old_class: Class?, new_class: Class?) -> Bool {
  now = new_class else return true
  if not now.is_published { return true }
  (some(was), some(draft)) = (old_class, now.draft) else return false
  was.draft == draft and draft.change_count == now.change_count and draft.follows_pins()
}

fn publishes_only_sound(after: State, id: Str, new_class: Class?) -> Bool {
  now = new_class else return true
  not now.is_published
    or (now.draft is some(draft) and soundness.is_sound(after.wishes, id, now, draft))
}

// This covers the students' lists too, since a change to one has to raise the class's count.
fn leaves_published_alone(old_class: Class?, new_class: Class?) -> Bool {
  (some(was), some(now)) = (old_class, new_class) else return true
  not (was.is_published and now.is_published) or was == now
}

// Only publishing replaces the published teams, and only reopening takes them down.
fn keeps_published_teams(old_class: Class?, new_class: Class?) -> Bool {
  now = new_class else return true
  was = old_class else return now.before_revision is none
  if now.is_published { return now.before_revision == was.before_revision }
  recorded = now.before_revision else return true
  (was.is_published or was.is_being_revised()) and recorded == was.published_teams()
}

// ## What's true of every saved state

// The claims about what people are shown start from this.
pub spec fn State.is_valid(self) -> Bool {
  every id: Text {
    if @classes.row(id) is some(class) and class.is_published { class.is_seated() }
  }
}

pub spec fn Class.is_seated(self) -> Bool {
  opaque

  @draft is some(draft) and @is_seated_by(draft)
}

pub proof fn new_state_is_valid() { claim State {}.is_valid() }

fn State.has_only_sound_teams(self) -> Bool {
  claim if result { @is_valid() }

  @classes.all().to_list().all(((id, class)) => is_sound_if_published(self, id, class))
}

fn is_sound_if_published(db: State, id: Str, class: Class) -> Bool {
  claim if result and class.is_published { class.is_seated() }

  if not class.is_published { return true }
  draft = class.draft else return false
  draft.follows_pins() and soundness.is_sound(db.wishes, id, class, draft)
}
