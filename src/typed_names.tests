// What becomes of a name that a student types in one of their lists.
import calls { Seen }
import random { Rng }
import test_tabs { BrowserTab, css }
import unicode
import server/scenarios { becomes_true, wait }
import ../share/sizes { Sizes }
import ./account { joined, sign_in_by_form }
import ./answers { Answers }
import ./classes
import ./main { play }
import ./sample { Sample, monday, robotics, tuesday }
import ./screens { name_classmate, open_class, too_late }

with scenarios

const to_join = "Classmates to join"
const to_avoid = "Classmates to avoid"
const choose_it = "Choose the name you typed from the suggestions, or clear it. Check both lists."

// Everyone has saved Monday at 9 am, and Dina picks Ann.
fn four_students() -> Sample {
  var class = robotics([])
  for name in ["Ann", "Bo", "Cy", "Dina"] {
    class.enroll(name, joined(name.lower_ascii()))
    class.answer(name, [monday])
  }

  class.answer("Dina", [monday], picks: ["Ann"])
  class
}

fn as_first_saved() -> Answers { Answers { hours: [monday], picks: [], avoid: [] } }

fn save_bar(tab: BrowserTab) -> Text { tab.texts(css(".save-bar .status")).join(" ") }

fn fold_or_unfold(tab: BrowserTab) { tab.click(css("summary")) }

// ## Typed, but not chosen

test "an avoid that's only typed stops the save until it's chosen" with test_tabs {
  set_time_limit(2m)
  play(() => {
    class = four_students()
    tab = open_class(class, "Ann")
    fold_or_unfold(tab)
    tab.type(to_avoid, "Dina")
    expect save_bar(tab) == "Not saved yet"
    tab.click("Tue 9 am")
    tab.click("Save answers")
    expect tab.is_visible(choose_it) and class.answers_of("Ann") == as_first_saved()

    tab.click(to_avoid)
    tab.click(css("[role=option]", text: "Dina"))
    tab.click("Save answers")
    expect save_bar(tab) == "Saved" and not tab.is_visible(choose_it)
    expect class.answers_of("Ann")
      == Answers { hours: [monday, tuesday], picks: [], avoid: [class.id_of("Dina")] }
    class.build()
    expect not class.teams().has("Ann Dina")
  })
}

test "Enter on a misspelled name saves nothing, and blanks aren't a name" with test_tabs {
  set_time_limit(2m)
  play(() => {
    class = four_students()
    tab = open_class(class, "Ann")
    tab.type(to_join, "Deena")
    tab.press("enter")
    expect tab.is_visible(choose_it) and class.answers_of("Ann") == as_first_saved()
    tab.type(to_join, "")
    expect save_bar(tab) == "Saved"

    tab.type(to_join, " ")
    tab.click("Tue 9 am")
    tab.click("Save answers")
    expect save_bar(tab) == "Saved" and class.answers_of("Ann").hours == [monday, tuesday]
  })
}

test "Enter on a suggestion chooses it" with test_tabs {
  set_time_limit(2m)
  play(() => {
    tab = open_class(four_students(), "Ann")
    tab.type(to_join, "Din")
    tab.press("enter")
    expect tab.texts(css(".chip")) == ["Dina ×"] and tab.value(to_join) == ""
    expect not tab.is_visible(choose_it)
  })
}

test "leaving asks first if a name has been typed" with test_tabs {
  set_time_limit(2m)
  field = each(to_join, to_avoid)
  play(() => {
    class = four_students()
    tab = open_class(class, "Ann")
    fold_or_unfold(tab)
    tab.type(field, "Dina")
    tab.click("Classes")
    expect tab.browser_messages() == ["Leave without saving your answers?"]
    expect tab.address() == "/classes/{class.id}"
  })
}

// ## Whatever is done to the form

type Step = typing | choosing | pressing | removing | ticking | folding | saving

// Each is done to one of the two lists, if it's done to any.
fn Step.perform(self, tab: BrowserTab, edit rng: Rng) {
  field = if tab.is_visible(to_avoid) and rng.chance(0.5) { to_avoid } else { to_join }
  match self {
    :typing => tab.type(field, ["Dina", "o", "Deena", " ", "\u{a0}", ""][rng.below(6)])
    :choosing => for key in ["down", "enter"] { tab.press_in(field, key) }
    :pressing => tab.press_in(field, ["enter", "escape", "backspace", "tab"][rng.below(4)])
    :removing => for key in ["ctrl+a", "backspace", "backspace"] { tab.press_in(field, key) }
    :ticking => tab.click("Tue 9 am")
    :folding => fold_or_unfold(tab)
    :saving => tab.click("Save answers")
  }
}

// The chosen names and the typed one, in each list. It leaves the avoid list as it was.
fn names_on_form(tab: BrowserTab) -> List<List<Text>> {
  is_folded = not tab.is_visible(to_avoid)
  if is_folded { fold_or_unfold(tab) }
  names = [(to_join, ".chip:not(details *)"), (to_avoid, "details .chip")].map(((field, chips)) => {
    typed = unicode.trim(tab.value(field))
    tab.texts(css(chips)).sorted() + if typed.is_empty() { [] } else { [Text(typed)] }
  })

  if is_folded { fold_or_unfold(tab) }
  names
}

fn as_chips(class: Sample, ids: [Text]) -> List<Text> {
  class.pupils.filter(it => ids.has(it.id)).map(it => "{it.name} ×")
}

test "the bar says Saved if the form shows just what's saved, and only then" with test_tabs {
  set_time_limit(5m)
  seed = each(1, 2, 3)
  play(() => {
    class = four_students()
    tab = open_class(class, "Ann")
    var rng = random.new(seed), times_saved = 0
    for _ in 0..60 {
      Step.all[rng.below(Step.all.size)].perform(tab, edit rng)
      saved = class.answers_of("Ann")
      is_saved = names_on_form(tab) == [saved.picks, saved.avoid].map(ids => as_chips(class, ids))
        and (tab.attribute("Tue 9 am", "aria-pressed") == "true") == saved.hours.has(tuesday)
      expect save_bar(tab) == if is_saved { "Saved" } else { "Not saved yet" }
      if is_saved { times_saved += 1 }
    }

    expect 5 <= times_saved <= 55
  })
}

// ## When the form goes

test "a name that was typed in a folded list isn't shown with the teams" with test_tabs {
  set_time_limit(2m)
  play(() => {
    class = four_students()
    tab = open_class(class, "Ann")
    fold_or_unfold(tab)
    tab.type(to_avoid, "Dina")
    fold_or_unfold(tab)
    tab.click("Save answers")
    expect tab.is_visible(choose_it) and not tab.is_visible(to_avoid)
    expect not tab.screen().contains("Dina")

    class.build()
    class.publish()
    expect becomes_true(1m, () => tab.is_visible("All teams"))
    expect tab.texts(css("[role=alert], [role=status]")).filter(it => not it.is_empty())
      == [too_late]
    expect not tab.screen().contains("“Dina”")
  })
}

// Each way that a form can be taken away or drawn afresh.
type Ending =
  | publishing
  | removal
  | deletion
  | leaving_class
  | session_end
  | signing_in_again
  | link_and_back
  | reloading
  | saving_elsewhere

fn Ending.happen(self, class: Sample, tab: BrowserTab) {
  match self {
    :publishing => {
      class.build()
      class.publish()
    }
    :removal => class.remove("Ann")
    :deletion => {
      class.ida.send(Server.classes.delete(Seen.of(class.ida.send(Server.classes.get(class.id)))))
    }
    :leaving_class => for button in ["Leave class", "Leave"] { tab.click(button) }
    :session_end => {
      expect class.student("Ann").post("/_calls/sign_out", "").status() == 204
      expect becomes_true(2m, () => tab.is_visible("Your session has ended."))
    }
    :signing_in_again => {
      Ending.session_end.happen(class, tab)
      class.remove("Ann")
      sign_in_by_form(tab, "ann", "a-password")
    }
    :link_and_back => {
      tab.set_allowed(:dialogs, true)
      tab.click("Classes")
      tab.back()
    }
    :reloading => tab.reload()
    :saving_elsewhere => class.answer("Ann", [tuesday], avoid: ["Cy"])
  }
}

type Place = folded_list | open_list | picks

test "typed text shows nowhere but in its own open field, whatever ends the form" with test_tabs {
  set_time_limit(5m)
  (ending, place) = (each(Ending.all), each(Place.all))
  play(() => {
    class = four_students()
    tab = open_class(class, "Ann")
    fold_or_unfold(tab)
    tab.type(if place is :picks { to_join } else { to_avoid }, "Zelda")
    if place is :folded_list { fold_or_unfold(tab) }
    tab.click("Tue 9 am")
    ending.happen(class, tab)
    for _ in 0..4 {
      in_field = if place is :folded_list { "<nowhere>" } else { `: "Zelda">` }
      expect not tab.screen().replace(in_field, "").contains("Zelda")
      wait(10s)
    }
  })
}

test "a folded list shows no name when it has also been changed elsewhere" with test_tabs {
  set_time_limit(2m)
  play(() => {
    class = four_students()
    tab = open_class(class, "Ann")
    fold_or_unfold(tab)
    name_classmate(tab, to_avoid, "Dina")
    fold_or_unfold(tab)
    class.answer("Ann", [monday], avoid: ["Cy"])
    wait(30s)
    tab.click("Save answers")
    expect class.answers_of("Ann").avoid == [class.id_of("Cy")]
    expect not tab.screen().contains("Dina") and not tab.screen().contains("Cy")
  })
}

// A form holds keys back while it's being sent, and can't enter them in a field that's hidden.
test "a name that's typed during a slow save and then folded away isn't quoted" with test_tabs {
  set_time_limit(2m)
  play(() => {
    tab = open_class(four_students(), "Ann")
    fold_or_unfold(tab)
    tab.click("Tue 9 am")
    tab.set_network(:late_request(20s))
    tab.click("Save answers")
    tab.click(to_avoid)
    for key in ["z", "e", "l"] { tab.press(key) }

    fold_or_unfold(tab)
    expect becomes_true(1m, () => tab.is_visible("Some of what you typed wasn't saved."))
    expect not tab.screen().contains("zel")
    wait(30s)
    expect not tab.screen().contains("zel")
  })
}

test "typing that's lost on another screen is still quoted" with test_tabs {
  set_time_limit(2m)
  play(() => {
    class = four_students()
    other = Sample.taught_by(class.ida, "Pottery", Sizes {})
    tab = open_class(class, "Ann")
    tab.click("Classes")
    tab.type("Class code", other.code)
    tab.click("Find class")
    tab.type("Your name in this class", "Annie")
    Ending.deletion.happen(other, tab)
    expect becomes_true(1m, () => tab.screen().contains("You had typed: “Annie”"))
  })
}

// ## Finding a classmate

fn offered_for(tab: BrowserTab, field: Str, typed: Str) -> List<Text> {
  tab.type(field, typed)
  tab.texts(css("[role=option]"))
}

test "blanks and invisible characters don't hide a classmate" with test_tabs {
  set_time_limit(2m)
  field = each(to_join, to_avoid)
  play(() => {
    var class = four_students()
    class.enroll("Mary  Jo", joined("mary"))
    class.enroll("Ed\u{200b}na", joined("edna"))
    tab = open_class(class, "Ann")
    fold_or_unfold(tab)
    for typed in ["Bo ", " bo", "BO"] { expect offered_for(tab, field, typed) == ["Bo"] }

    expect offered_for(tab, field, "Mary Jo") == ["Mary Jo"]
    expect offered_for(tab, field, "Edna") == ["Ed\u{200b}na"]
    expect offered_for(tab, field, "ina") == ["Dina"]
    expect offered_for(tab, field, "Zed ").is_empty()
  })
}
