// Where a student gives their free hours and names classmates.
import editing { Draft }
import icons { Icon }
import ../../share/naming { max_named }
import ../../src/answers { Sheet }
import ./classmate_picker { ClassmatePicker }
import ./hour_picker { HourPicker }
import ./private_typing { PrivateTyping }
import ./unsaved_answers { Held, unsaved_changes }

// `on.unsaved` is told what the form holds, or none when that's what is saved.
pub view AnswersForm(id: Str, sheet: Sheet, is_being_revised: Bool, on.unsaved: Held?) {
  var draft = Draft.of(sheet.answers)
  var typed_pick = ""
  var typed_avoid = ""
  live hours = @draft.hours.value() else []
  live picks = @draft.picks.value() else []
  live avoid = @draft.avoid.value() else []
  live changes = unsaved_changes(
    @draft.value(),
    @typed_pick + @typed_avoid,
    sheet.answers,
    on.unsaved: on.unsaved(value),
  )

  // A lab's computers are shared, so an unsaved list mustn't be kept on the device.
  <form
    class="answers"
    edits={edit @draft}
    key={id}
    data-never-store=""
    on.submit={if not @changes.stop_if_typed() { await Server.answers.save(id, form) }}
  >
    <PrivateTyping/>
    <div class="with-side">
      <div class="card stack">
        <hgroup>
          <h2>"When could you meet?"</h2>
          <p>
            "Tick every hour that's usually free, so that more teams can fit you."
            <span class="wide-only">" Drag to tick a block."</span>
          </p>
        </hgroup>
        <HourPicker hours={@hours} on.change={@draft.hours.set(value)}/>
      </div>
      <div class="stack">
        <div class="card stack">
          <span class="emblem"><Icon name={icons.heart_handshake}/></span>
          <hgroup>
            <h2>"Who would you like to join?"</h2>
            <p>"Pick up to {max_named}, or nobody. They won't be told."</p>
          </hgroup>
          // This offers everyone, since a missing name would show who is on the folded list.
          <ClassmatePicker
            label="Classmates to join"
            classmates={sheet.classmates}
            chosen={@picks}
            typed={edit @typed_pick}
            on.change={@draft.picks.set(value)}
          />
          <small class="muted">
            "{sheet.classmates.size.with_noun("classmate has", "classmates have")} joined so far. Come back if someone is missing."
          </small>
        </div>
        <AvoidCard is_being_revised={is_being_revised}>
          <ClassmatePicker
            label="Classmates to avoid"
            classmates={sheet.classmates}
            chosen={@avoid}
            typed={edit @typed_avoid}
            on_other_list={@picks}
            on.change={@draft.avoid.set(value)}
          />
        </AvoidCard>
      </div>
    </div>
    <SaveBar
      free_hours={@hours.size}
      is_unsaved={@changes.is_unsaved}
      was_stopped={@changes.was_stopped}
    />
  </form>
}

view SaveBar(free_hours: Int, is_unsaved: Bool, was_stopped: Bool) {
  <div class="save-bar card row">
    // This is the same for either list, since the avoid list may be folded. Unlike a failure's
    // message, it goes when the form does.
    if was_stopped {
      <p class="alert danger" role="alert">
        "Choose the name you typed from the suggestions, or clear it. Check both lists."
      </p>
    }
    <div class="row">
      <strong>{free_hours.with_noun("free hour", "free hours")}</strong>
      <span role="status">
        if is_unsaved {
          <span class="status warning">"Not saved yet"</span>
        } else if free_hours > 0 {
          <span class="status success">"Saved"</span>
        }
      </span>
    </div>
    <button class="primary">"Save answers"</button>
  </div>
}

// The list starts folded, and then looks the same whether or not it's empty, since a classmate may
// be in the next seat.
view AvoidCard(is_being_revised: Bool, children: view()) {
  <div class="card stack">
    <span class="emblem"><Icon name={icons.eye_off}/></span>
    <hgroup>
      <h2>"Anyone you'd rather avoid?"</h2>
      <p>
        "You won't be put on a team with them. Only you can see this list: your classmates and your instructor can't."
      </p>
    </hgroup>
    if is_being_revised {
      <p class="alert warning">
        "Avoiding a present teammate will split the two of you, so people may guess."
      </p>
    }
    <details>
      <summary>"Open my private list"</summary>
      <div class="stack">
        children()
        <small class="muted">
          "Name up to {max_named}. If your instructor tries to pin you together, it won't work. They may guess why, but aren't told who asked."
        </small>
      </div>
    </details>
  </div>
}
