// The rules that every change has to follow, whichever mutation makes it. `State.rules` lists them.
part of state

// ## Who may change what

fn is_taught_by(class: Class, tx: saved_state.Tx) -> Bool {
  class.instructor_id == tx.user_id and tx.role >= Role.instructor.rank()
}

fn may_change_class(tx: saved_state.Tx, old_class: Class?, new_class: Class?) -> Bool {
  match (old_class, new_class) {
    (some(was), some(now)) => is_taught_by(was, tx) and is_taught_by(now, tx)
    (some(class), none) | (none, some(class)) => is_taught_by(class, tx)
    (none, none) => true
  }
}
