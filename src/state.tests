// These tests break each rule in `State.rules` on purpose. The mutations never do, so nothing else
// would notice if a rule were weakened or removed.

// Ida teaches Ann, Bo, Cy and Di, in a class whose id is "c".
fn sample() -> State {
  var db = State {}
  var class = Class {
    instructor_id: "ida",
    title: "Robotics",
    sizes: Sizes { smallest: 2, largest: 3 },
    code: "A",
  }

  for id in ["ann", "bo", "cy", "di"] { class.students[id] = someone }

  db.classes.insert("c", class)
  db
}

const someone = Student { name: "Someone", email: "", hours: [1] }

table role_of(user_id: Str) -> Role {
  "admin"        => :admin
  "ida" or "max" => :instructor
  else           => :student
}

fn is_allowed(before: State, user_id: Str, change: fn(edit State)) -> Bool {
  var after = copy before
  var tx = saved_state.fake_tx(user_id, Moment.epoch(), role_of(user_id).rank())
  change(edit after)
  saved_state.run_rules(before, after, edit tx)
  tx.broken_rule is none
}

fn State.edit_class(edit self, change: fn(edit Class)) { _ = @classes.update("c", change) }

fn State.edit_and_count(edit self, change: fn(edit Class)) {
  @edit_class(change)
  @edit_class(it => it.change_count += 1)
}

fn State.put_avoid(edit self, author_id: Str, avoided_id: Str) {
  @wishes.put(("c", author_id), Private(author_id, Wishes { avoid: [avoided_id] }))
}

test "only staff can set someone else's name" {
  expect is_allowed(sample(), each("ann", "admin"), db => db.names.put("ann", "Ann"))
  expect not is_allowed(sample(), each("bo", "ida"), db => db.names.put("ann", "Ann"))
}

test "only an instructor starts a class, and in their own name" {
  (user_id, instructor_id) = (each("ida", "ann"), each("ida", "max", "ann"))
  class = Class { instructor_id, title: "Optics", sizes: Sizes {}, code: "B" }
  expect is_allowed(sample(), user_id, db => db.classes.put("d", class))
    == (user_id == "ida" and instructor_id == "ida")
}

test "only its instructor can change or delete a class" {
  user_id = each("ida", "max", "admin", "ann")
  is_hers = user_id == "ida"
  expect is_allowed(sample(), user_id, db => db.edit_class(it => it.title = "Optics")) == is_hers
  expect is_allowed(sample(), user_id, db => db.edit_class(it => it.code = "B")) == is_hers
  expect is_allowed(sample(), user_id, db => db.classes.remove("c")) == is_hers
  expect not is_allowed(sample(), user_id, db => db.edit_class(it => it.instructor_id = "max"))
}

test "only a student can put themselves in a class" {
  user_id = each("ed", "ann", "ida")
  expect is_allowed(sample(), user_id, db => db.edit_and_count(it => it.students["ed"] = someone))
    == (user_id == "ed")
}

test "only a student or their instructor can take them out" {
  user_id = each("ann", "ida", "bo", "max")
  expect is_allowed(sample(), user_id, db => db.edit_and_count(it => {
    _ = it.students.swap_remove("ann")
  })) == (user_id is "ann" | "ida")
}

test "only a student can give their own answers" {
  user_id = each("ann", "bo", "ida", "admin")
  is_ann = user_id == "ann"
  expect is_allowed(sample(), user_id, db => db.edit_and_count(it => it.students["ann"] = Student {
    ..someone,
    hours: [7],
  })) == is_ann

  expect is_ann == is_allowed(sample(), user_id, db => {
    db.put_avoid("ann", "bo")
    db.edit_and_count(_ => {})
  })
}

test "an instructor can't drop an avoid list and keep its author" {
  var before = sample()
  before.put_avoid("ann", "bo")
  is_removed = each(true, false)
  expect is_removed == is_allowed(before, "ida", db => {
    db.wishes.remove(("c", "ann"))
    db.edit_and_count(it => if is_removed { _ = it.students.swap_remove("ann") })
  })
}

test "a student's lists are deleted when they leave, or their class is" {
  var before = sample()
  before.put_avoid("ann", "bo")
  expect not is_allowed(before, "ida", db => db.classes.remove("c"))
  expect not is_allowed(
    before,
    "ann",
    db => db.edit_and_count(it => it.students.retain((id, _) => id != "ann")),
  )
}

test "no change to answers, the roster or the size limits goes unnoticed" {
  expect not is_allowed(sample(), "ann", db => db.put_avoid("ann", "bo"))
  expect not is_allowed(sample(), "ann", db => db.edit_class(it => it.students["ann"] = Student {
    ..someone,
    hours: [7],
  }))

  expect not is_allowed(sample(), "ed", db => db.edit_class(it => it.students["ed"] = someone))
  expect not is_allowed(sample(), "ida", db => db.edit_class(it => it.sizes.largest = 9))
  expect not is_allowed(sample(), "ida", db => db.edit_class(it => it.change_count -= 1))
}

// ## Drafting

const pairs: List<List<Text>> = [["ann", "bo"], ["cy", "di"]]
const other_pairs: List<List<Text>> = [["ann", "cy"], ["bo", "di"]]

fn State.put_draft(edit self, teams: List<List<Text>>, change_count: Int = 0) {
  @edit_class(it => it.before_rerun = replace(edit it.draft, Draft { teams, change_count }))
}

fn drafted(teams: List<List<Text>> = pairs) -> State {
  var db = sample()
  db.put_draft(teams)
  db
}

test "a new draft has the change count of answers that are saved" {
  var before = each(sample(), drafted())
  before.edit_and_count(_ => {})
  change_count = each(0, 1, 2)
  expect is_allowed(before, "ida", db => db.put_draft(other_pairs, change_count: change_count))
    == (change_count == 1)
}

test "a change to the class can't bring its draft along to the new change count" {
  expect not is_allowed(drafted(), "ida", db => {
    db.edit_and_count(it => it.sizes.largest = 9)
    db.put_draft(pairs, change_count: 1)
  })
}

test "a class doesn't start with a draft" {
  var class = Class { instructor_id: "ida", title: "Optics", sizes: Sizes {}, code: "B" }
  class.draft = Draft(class, pairs)
  expect not is_allowed(sample(), "ida", db => db.classes.put("d", class))
}

test "a new draft is fit to publish" {
  var before = sample()
  before.put_avoid("ann", "cy")
  teams: List<List<Text>> = each(pairs, other_pairs, [["ann", "bo"]], [["ann"], ["bo", "cy", "di"]])
  expect is_allowed(before, "ida", db => db.put_draft(teams)) == (teams == pairs)
}

fn State.pin(edit self, pins: [(Str, Int)]) {
  @edit_class(it => if edit it.draft is some(draft) {
    for (student_id, team) in pins { draft.pins[student_id] = team }
  })
}

// The rerun puts Ann and Cy on team 0, and Bo and Di on team 1.
fn can_rerun(old_pins: [(Str, Int)], new_pins: [(Str, Int)]) -> Bool {
  var before = drafted(teams: [["ann"], ["bo"], ["cy"], ["di"]])
  before.pin(old_pins)
  is_allowed(before, "ida", db => {
    db.put_draft(other_pairs)
    db.pin(new_pins)
  })
}

test "a rerun doesn't move a pinned student, drop a pin or add one" {
  expect can_rerun([("bo", 1)], [("bo", 1)])
  expect not can_rerun([("bo", 0)], [("bo", each(0, 1))])
  expect not can_rerun([("bo", 1)], [])
  expect not can_rerun([], [("bo", 1)])
}

test "a rerun drops the pin of someone who has left" { expect can_rerun([("ed", 0)], []) }

test "a rerun with fewer teams renumbers pinned groups, but doesn't split or merge them" {
  expect can_rerun([("ann", 2), ("cy", 2), ("bo", 3)], [("ann", 0), ("cy", 0), ("bo", 1)])
  expect not can_rerun([("ann", 2), ("bo", 2)], [("ann", 0), ("bo", 1)])
  expect not can_rerun([("ann", 0), ("cy", 2)], [("ann", 0), ("cy", 0)])
}

// ## Publishing

fn can_publish(before: State, user_id: Str = "ida") -> Bool {
  is_allowed(before, user_id, db => db.edit_class(it => it.is_published = true))
}

test "only its instructor can draft or publish a class's teams" {
  expect can_publish(drafted()) and not can_publish(drafted(), user_id: each("ann", "max"))
  expect not is_allowed(drafted(), "ann", db => db.edit_class(it => it.draft = none))
}

test "published teams have every student once, and nobody else" {
  expect not can_publish(sample())
  expect not can_publish(drafted(teams: [["ann", "bo", "cy"]]))
  expect not can_publish(drafted(teams: [["ann", "bo"], ["cy", "di", each("ann", "di", "ed")]]))
}

test "published teams are within the size limits" {
  expect not can_publish(drafted(teams: [["ann", "bo", "cy"], ["di"]]))
  expect not can_publish(drafted(teams: [["ann", "bo", "cy", "di"]]))
}

test "a gap in the numbers isn't a team" {
  db = drafted(teams: [["ann", "bo"], [], ["cy", "di"]])
  expect can_publish(db) and db.classes.get("c")?.draft?.places() == [0, 2]
}

test "a published team has a common free hour" {
  var db = drafted()
  db.edit_class(it => it.students["di"] = Student { ..someone, hours: [2] })
  expect not can_publish(db)
}

test "a published team has no avoided pair" {
  var db = drafted()
  (author_id, avoided_id) = each(("cy", "di"), ("di", "cy"), ("ann", "cy"))
  db.put_avoid(author_id, avoided_id)
  expect can_publish(db) == (author_id == "ann")
}

test "a draft isn't published if it's out of date, or ignores a pin" {
  var stale = drafted(), moved = drafted()
  stale.edit_and_count(_ => {})
  moved.edit_class(it => if edit it.draft is some(draft) { draft.pins["ann"] = 1 })
  expect not can_publish(stale) and not can_publish(moved)
}

test "a published class doesn't change" {
  var before = drafted()
  before.edit_class(it => it.is_published = true)
  expect not is_allowed(before, "ida", db => db.edit_class(it => it.title = "Optics"))
  expect not is_allowed(before, "ann", db => {
    db.put_avoid("ann", "cy")
    db.edit_and_count(_ => {})
  })
}

// ## Revising

fn published() -> State {
  var db = drafted()
  db.edit_class(it => it.is_published = true)
  db
}

fn State.unlock(edit self, before_revision: List<PublishedTeam>?) {
  @edit_class(it => {
    it.is_published = false
    it.before_revision = before_revision
  })
}

fn as_published(teams: [List<Text>], hours: List<Hour> = [1]) -> List<PublishedTeam> {
  teams.map(members => PublishedTeam { members, hours })
}

test "only its instructor begins or ends a revision, and only of published teams" {
  user_id = each("ida", "max", "ann")
  var db = published()
  expect is_allowed(db, user_id, it => it.unlock(as_published(pairs))) == (user_id == "ida")
  db.unlock(as_published(pairs))
  expect is_allowed(db, user_id, it => it.unlock(none)) == (user_id == "ida")
  expect not is_allowed(drafted(), user_id, it => it.unlock(each(as_published(pairs), [])))
}

test "teams that are being revised stay as they were published" {
  var db = published()
  other = each(
    as_published(other_pairs),
    as_published(pairs.reversed()),
    as_published(pairs, hours: [1, 2]),
  )
  expect not is_allowed(db, "ida", it => it.unlock(other))
  db.unlock(as_published(pairs))
  expect not is_allowed(db, "ida", it => it.unlock(other))
  expect not is_allowed(db, "ida", it => it.edit_class(class => {
    class.is_published = true
    class.before_revision = other
  }))
}

test "in a revision, a pinned team keeps its number however few teams there are" {
  var before = drafted(teams: [["ann"], ["bo"], ["cy"], ["di"]])
  before.unlock(as_published(pairs))
  before.pin([("bo", 2)])
  (teams, place): (List<List<Text>>, Int) =
    each((other_pairs, 1), ([["ann", "cy"], [], ["bo", "di"]], 2))
  expect (place == 2) == is_allowed(before, "ida", db => {
    db.put_draft(teams)
    db.pin([("bo", place)])
  })
}

test "a class doesn't start with published teams" {
  class = Class {
    instructor_id: "ida",
    title: "Optics",
    sizes: Sizes {},
    code: "B",
    before_revision: as_published(pairs),
  }

  expect not is_allowed(sample(), "ida", db => db.classes.put("d", class))
}

// ## Undoing

// A rerun has replaced `pairs` with `other_pairs`, after a change to the class.
fn after_rerun() -> State {
  var db = drafted()
  db.edit_and_count(_ => {})
  db.put_draft(other_pairs, change_count: 1)
  db
}

fn State.undo(edit self) { @edit_class(it => it.draft = it.before_rerun.take()) }

test "only its instructor can undo a rerun, or change what that would bring back" {
  user_id = each("ida", "max", "admin", "ann")
  expect is_allowed(after_rerun(), user_id, db => db.undo()) == (user_id == "ida")
  expect is_allowed(after_rerun(), user_id, db => db.put_draft(other_pairs, change_count: 1))
    == (user_id == "ida")
}

test "an undo brings back the draft that was replaced, and leaves no redo" {
  expect not is_allowed(after_rerun(), "ida", db => db.put_draft(pairs))
  expect not is_allowed(after_rerun(), "ida", db => {
    db.undo()
    match each(0..3) {
      0 => db.pin([("ann", 0)])
      1 => db.edit_class(it => it.draft = Draft { teams: pairs.reversed(), change_count: 0 })
      else => db.edit_class(it => it.draft = Draft { teams: pairs, change_count: 1 })
    }
  })
}

test "a rerun keeps the draft that it replaced, and nothing else changes that" {
  kept: Draft? = each(none, Draft { teams: pairs, change_count: 1 })
  expect not is_allowed(after_rerun(), "ida", db => db.edit_class(it => it.before_rerun = kept))
  expect not is_allowed(
    each(drafted(), after_rerun()),
    "ida",
    db => db.edit_class(it => it.draft = Draft(it, pairs.reversed())),
  )
}

test "there's nothing to undo in a new class, or after publishing or reopening" {
  var class = Class { instructor_id: "ida", title: "Optics", sizes: Sizes {}, code: "B" }
  class.before_rerun = Draft(class, pairs)
  expect not is_allowed(sample(), "ida", db => db.classes.put("d", class))

  var before = after_rerun()
  before.unlock(as_published(pairs))
  (is_reopened, is_dropped) = (each(false, true), each(false, true))
  expect is_dropped == is_allowed(before, "ida", db => db.edit_class(it => {
    if is_reopened { it.before_revision = none } else { it.is_published = true }
    if is_dropped { it.before_rerun = none }
  }))
}

// ## Starting

test "a start refuses published teams that no change could have saved" {
  var db = drafted()
  db.edit_class(it => it.is_published = true)
  expect db.has_only_sound_teams()
  match each(0..4) {
    0 => db.edit_class(it => it.draft = none)
    1 => db.edit_class(it => it.students["ed"] = someone)
    2 => db.put_avoid("ann", "bo")
    else => db.pin([("ann", 1)])
  }

  expect not db.has_only_sound_teams()
  db.edit_class(it => it.is_published = false)
  expect db.has_only_sound_teams()
}
