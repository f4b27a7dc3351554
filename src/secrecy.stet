// Proves that the exports about classes don't give away a student's lists. Nothing calls this.
import calls { CallError, Edit, Seen }
import error
import server/backend { Tx, User }
import server/private_rows { Private }
import ../share/week { Hour }
import ./answers
import ./board
import ./classes
import ./drafts
import ./enrollment
import ./pins
import ./publishing
import ./roster
import ./soundness { WishTable }
import ./state { Draft, State, UserName, Wishes }
import ./teams

// ## Queries

// Replacing someone else's lists makes no difference to what the user is sent, even in a refusal.
pub fn lists_stay_secret(
  edit db: State,
  user: User,
  asked: Text,
  class_id: Text,
  author_id: Text,
  other_lists: Private<Wishes>,
) -> ProofOnly<Bool> fails nothing {
  claim result

  if author_id == user.id { return proof_only(true) }
  before = Replies(db, user, asked)
  db.wishes.put((class_id, author_id), other_lists)
  after = Replies(db, user, asked)
  proof_only(identical(before, after))
}

data Replies {
  sheet: Outcome<answers.Sheet>,
  draft: Outcome<board.Board>,
  taught: Outcome<classes.TaughtClass>,
  listed: Outcome<classes.MyClasses>,
  taken: Outcome<enrollment.TakenClass>,
  invitation: Outcome<enrollment.Invitation>,
  enrolled: Outcome<roster.Roster>,
  published: Outcome<List<teams.Team>>,
}

// `asked` is any id or code.
fn Replies.new(db: State, user: User, asked: Text) -> Replies {
  Replies {
    sheet: outcome(() => answers.mine(user, db, asked)),
    draft: outcome(() => board.get(user, db, asked)),
    taught: outcome(() => classes.get(user, db, asked)),
    listed: outcome(() => classes.mine(user, db)),
    taken: outcome(() => enrollment.get(user, db, asked)),
    invitation: outcome(() => enrollment.invitation(user, db, asked)),
    enrolled: outcome(() => roster.get(user, db, asked)),
    published: outcome(() => teams.published(user, db, asked)),
  }
}

// ## Mutations

// The saved data as it is, and as it would be if one student had given other lists.
pub data Worlds { db: State, tx: Tx, class_id: Text, author_id: Text, other_lists: Private<Wishes> }

// Whether a write gets the same reply or refusal in both worlds, even if it's that student's own.
// It also has to save the same in both, or a later query could show the difference.
inline fn Worlds.agree<T>(
  self,
  write: fn(edit State, edit Tx) -> T fails CallError | error.Error,
) -> ProofOnly<Bool> {
  proof maps_go_by_entries()
  var db = copy @db, other_db = @other_db(), tx = copy @tx, other_tx = copy @tx

  // allow(lost-edit): nothing here is meant to be saved
  replies =
    (outcome(() => write(edit db, edit tx)), outcome(() => write(edit other_db, edit other_tx)))
  proof_only(
    identical(replies.0, replies.1) and differ_only_in(db, other_db, (@class_id, @author_id))
  )
}

fn Worlds.other_db(self) -> State {
  var db = copy @db
  db.wishes.put((@class_id, @author_id), @other_lists)
  db
}

spec fn differ_only_in(db: State, other: State, lists_key: (Text, Text)) -> Bool {
  State { names, classes: class_rows, wishes } = db  // A new table has to be listed here.
  identical(names, other.names)
    and (every id: Text { identical(class_rows.row(id), other.classes.row(id)) })
    and every key: (Text, Text) {
      key == lists_key or identical(wishes.row(key), other.wishes.row(key))
    }
}

// There's one of these for each mutation of a class. `drafts.build` has a section of its own.

pub fn starting(worlds: Worlds, user: User, new_class: classes.NewClass) -> ProofOnly<Bool>
    fails nothing {
  claim result

  worlds.agree((db, tx) => new_class.save(user, edit db, edit tx))
}

pub fn updating(
  worlds: Worlds,
  user: User,
  id: Text,
  change: Edit<classes.Settings>,
) -> ProofOnly<Bool> fails nothing {
  claim result

  worlds.agree((db, _) => classes.update(user, edit db, id, change))
}

pub fn deleting(worlds: Worlds, user: User, seen: Seen<classes.TaughtClass>) -> ProofOnly<Bool>
    fails nothing {
  claim result

  worlds.agree((db, _) => classes.delete(user, edit db, seen))
}

pub fn replacing_code(worlds: Worlds, user: User, new_code: roster.NewCode) -> ProofOnly<Bool>
    fails nothing {
  claim result

  worlds.agree((db, tx) => new_code.save(user, edit db, edit tx))
}

pub fn joining(worlds: Worlds, code: Text, name: UserName) -> ProofOnly<Bool> fails nothing {
  claim result

  worlds.agree((db, tx) => enrollment.join(edit db, edit tx, code, name))
}

pub fn leaving(worlds: Worlds, user: User, id: Text) -> ProofOnly<Bool> fails nothing {
  claim result

  worlds.agree((db, tx) => enrollment.leave(user, edit db, edit tx, id))
}

pub fn removing(worlds: Worlds, user: User, id: Text, student_id: Text) -> ProofOnly<Bool>
    fails nothing {
  claim result

  worlds.agree((db, _) => roster.remove(user, edit db, id, student_id))
}

pub fn answering(
  worlds: Worlds,
  user: User,
  id: Text,
  change: Edit<answers.Answers>,
) -> ProofOnly<Bool> fails nothing {
  claim result

  if user.id == worlds.author_id { return proof_only(true) }  // `naming` has this case.
  worlds.agree((db, tx) => answers.save(user, edit db, edit tx, id, change))
}

// When a student changes their answers, whom they name makes no difference outside their own
// private row. Nor does whom they had named before.
pub fn naming(
  worlds: Worlds,
  user: User,
  change: Edit<answers.Answers>,
  other_change: Edit<answers.Answers>,
) -> ProofOnly<Bool> fails nothing {
  claim result

  proof maps_go_by_entries()
  id = worlds.class_id
  if user.id != worlds.author_id or worlds.tx.user_id != user.id { return proof_only(true) }
  var db = copy worlds.db, other_db = worlds.other_db()
  var tx = copy worlds.tx, other_tx = copy worlds.tx

  // allow(lost-edit): nothing here is meant to be saved
  (hours, other_hours) = (
    hours_if_changed(user, edit db, edit tx, id, change),
    hours_if_changed(user, edit other_db, edit other_tx, id, other_change),
  )
  if hours is none or hours != other_hours { return proof_only(true) }
  proof_only(differ_only_in(db, other_db, (id, user.id)))
}

// Saves the answers. Returns none if that's refused, or if they're as they were.
fn hours_if_changed(
  user: User,
  edit db: State,
  edit tx: Tx,
  id: Text,
  change: Edit<answers.Answers>,
) -> List<Hour>? {
  was = answers.mine(user, db, id) catch _ { return none }
  now = answers.save(user, edit db, edit tx, id, change) catch _ { return none }
  if now == was.answers { none } else { now.hours }
}

pub fn pinning(worlds: Worlds, user: User, id: Text, added: List<pins.Pin>) -> ProofOnly<Bool>
    fails nothing {
  claim result

  worlds.agree((db, _) => pins.add(user, edit db, id, added))
}

pub fn unpinning(worlds: Worlds, user: User, id: Text, student_ids: List<Text>) -> ProofOnly<Bool>
    fails nothing {
  claim result

  worlds.agree((db, _) => pins.remove(user, edit db, id, student_ids))
}

pub fn undoing(worlds: Worlds, user: User, id: Text) -> ProofOnly<Bool> fails nothing {
  claim result

  worlds.agree((db, _) => drafts.undo_rerun(user, edit db, id))
}

pub fn revising(worlds: Worlds, user: User, id: Text) -> ProofOnly<Bool> fails nothing {
  claim result

  worlds.agree((db, _) => publishing.revise(user, edit db, id))
}

pub fn reopening(worlds: Worlds, user: User, id: Text) -> ProofOnly<Bool> fails nothing {
  claim result

  worlds.agree((db, _) => publishing.reopen(user, edit db, id))
}

// Publishing has to refuse a draft that has an avoided pair. `State.rules` lets no such draft be
// saved, and a later change to a list puts the draft out of date.
pub fn publishing_draft(
  worlds: Worlds,
  user: User,
  id: Text,
  seen: Seen<board.Lineup>,
) -> ProofOnly<Bool> fails nothing {
  claim result

  if worlds.db.classes.get(id) is some(class)
      and class.draft is some(draft)
      and draft.change_count == class.change_count {
    is_sound_in_both = soundness.is_sound(worlds.db.wishes, id, class, draft)
      and soundness.is_sound(worlds.other_db().wishes, id, class, draft)
    if not is_sound_in_both { return proof_only(true) }
  }

  worlds.agree((db, _) => publishing.publish(user, edit db, id, seen))
}

// ## Building

// Whatever everyone's lists are replaced with, all that can differ is the teams, or whether any are
// found. So a figure that's made from the lists, and kept with a draft or put in a refusal, breaks
// this.
pub fn building(db: State, other_wishes: WishTable, id: Text, seed: Int) -> ProofOnly<Bool>
    fails nothing {
  claim result

  class = db.classes.get(id) else return proof_only(true)
  var other_db = copy db

  // allow(lost-edit): nothing here is meant to be saved
  other_db.wishes = copy other_wishes
  one = outcome(() => drafts.draft_for(db, id, class, seed))
  other = outcome(() => drafts.draft_for(other_db, id, class, seed))
  proof_only(identical(one, other) or differ_in_teams(one, other))
}

spec fn differ_in_teams(one: Outcome<Draft>, other: Outcome<Draft>) -> Bool {
  match (one, other) {
    (:replied(draft), :replied(other_draft)) => not identical(draft.teams, other_draft.teams)
    (:replied(_), :refused(refusal)) | (:refused(refusal), :replied(_)) =>
      drafts.gives_no_reason(refusal)
    (:refused(refusal), :refused(other_refusal)) =>
      drafts.gives_no_reason(refusal) and drafts.gives_no_reason(other_refusal)
    else => false
  }
}

// Nor does saving what was built add anything from the lists, to the class or to the reply.
pub fn saving_draft(worlds: Worlds, user: User, built: drafts.NewDraft) -> ProofOnly<Bool>
    fails nothing {
  claim result

  worlds.agree((db, tx) => built.save(user, edit db, edit tx))
}

// ## Undoing

// An undo makes no difference to what anyone else is sent, even in a refusal. A proof can't follow
// the two queries that find classes by an index, so access.tests covers those.
pub fn undo_goes_unseen(
  edit db: State,
  instructor: User,
  id: Text,
  user: User,
  asked: Text,
) -> ProofOnly<Bool> fails nothing {
  claim result

  if instructor.id == user.id { return proof_only(true) }
  before = Replies(db, user, asked)
  was = db.classes.get(id) else return proof_only(true)
  drafts.undo_rerun(instructor, edit db, id) catch _ { return proof_only(true) }
  now = db.classes.get(id) else return proof_only(false)
  proof teams.draft_is_ignored(was, now, user.id)
  after = Replies(db, user, asked)
  proof_only(
    identical(before, Replies { ..after, listed: before.listed, invitation: before.invitation })
  )
}

// ## Replies and refusals

type Outcome<T> = replied(T) | refused(CallError) | failed(error.Error)

inline fn outcome<T>(reply: fn() -> T fails CallError | error.Error) -> Outcome<T> {
  :replied(reply() catch failure {
    match failure {
      CallError(refusal) => return :refused(refusal)
      error.Error(cause) => return :failed(cause)
    }
  })
}
