// Proves that no query about a class shows a student's lists to anyone else. Nothing calls this.
import calls { CallError }
import error
import server/backend { User }
import server/private_rows { Private }
import ./answers
import ./board
import ./classes
import ./enrollment
import ./roster
import ./state { State, Wishes }
import ./teams

// Replacing someone else's lists makes no difference to what the user is sent, even in a refusal.
pub fn lists_stay_secret(
  edit db: State,
  user: User,
  asked: Text,
  class_id: Text,
  author_id: Text,
  other_lists: Private<Wishes>,
) -> ProofOnly<Bool> fails nothing {
  claim result

  if author_id == user.id { return proof_only(true) }
  before = Replies(db, user, asked)
  db.wishes.put((class_id, author_id), other_lists)
  after = Replies(db, user, asked)
  proof_only(identical(before, after))
}

data Replies {
  sheet: Outcome<answers.Sheet>,
  draft: Outcome<board.Board>,
  taught: Outcome<classes.TaughtClass>,
  listed: Outcome<classes.MyClasses>,
  taken: Outcome<enrollment.TakenClass>,
  invitation: Outcome<enrollment.Invitation>,
  enrolled: Outcome<roster.Roster>,
  published: Outcome<List<teams.Team>>,
}

// `asked` is any id or code.
fn Replies.new(db: State, user: User, asked: Text) -> Replies {
  Replies {
    sheet: outcome(() => answers.mine(user, db, asked)),
    draft: outcome(() => board.get(user, db, asked)),
    taught: outcome(() => classes.get(user, db, asked)),
    listed: outcome(() => classes.mine(user, db)),
    taken: outcome(() => enrollment.get(user, db, asked)),
    invitation: outcome(() => enrollment.invitation(user, db, asked)),
    enrolled: outcome(() => roster.get(user, db, asked)),
    published: outcome(() => teams.published(user, db, asked)),
  }
}

type Outcome<T> = replied(T) | refused(CallError) | failed(error.Error)

fn outcome<T>(reply: fn() -> T fails CallError | error.Error) -> Outcome<T> {
  :replied(reply() catch failure {
    match failure {
      CallError(refusal) => return :refused(refusal)
      error.Error(cause) => return :failed(cause)
    }
  })
}
