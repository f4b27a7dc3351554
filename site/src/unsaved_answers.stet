// Keeps track of what a student has put on their form and not saved.
import router
import ../../share/naming { name_key }
import ../../src/answers { Answers }

// What a form holds. A name that's typed isn't among its answers until it's chosen.
pub data Held { answers: Answers, has_typed_name: Bool }

// While the form is there, it takes on the server's answers after each save. So any difference is
// the student's doing, even one of order.
fn Held.differs_from(self, saved: Answers) -> Bool { @has_typed_name or @answers != saved }

// Once the form has gone, a save may have got through that it never heard of. The server puts what
// it saves in order, so then the order mustn't count.
pub fn Held.was_lost(self, saved: Answers) -> Bool {
  Held { ..self, answers: in_order(@answers) }.differs_from(in_order(saved))
}

fn in_order(given: Answers) -> Answers {
  Answers { hours: given.hours.sorted(), picks: given.picks.sorted(), avoid: given.avoid.sorted() }
}

// `entered` is none if the form's answers don't fit their type, and `typed` is what's in its lists'
// fields. `on.unsaved` is told what the form holds, or none when that's what is saved.
pub helper unsaved_changes(entered: Answers?, typed: Text, saved: Answers, on.unsaved: Held?) {
  // A typed name stopped the last save, and is still there.
  pub var was_stopped = false
  live has_typed_name = not name_key(typed).is_empty()
  live held = entered.map(given => Held { answers: given, has_typed_name: @has_typed_name })
  pub live is_unsaved = @held?.differs_from(saved) else true

  // Returns whether a typed name stops the form from being saved.
  pub fn stop_if_typed() -> Bool {
    if @has_typed_name { @was_stopped = true }
    @has_typed_name
  }

  task forget_stop {
    run while not @has_typed_name

    @was_stopped = false
  }

  task report {
    restart on @held, @is_unsaved

    on.unsaved(if @is_unsaved { @held } else { none })
  }

  task ask_before_leaving {
    run while @is_unsaved

    await router.ask_before_leaving("Leave without saving your answers?")
  }
}
