// What becomes of a name that a student types in one of their lists.
import test_tabs { BrowserTab, css }
import server/scenarios
import ./account { joined }
import ./answers { Answers }
import ./main { play }
import ./revising { open_class }
import ./sample { Sample, monday, robotics, tuesday }

with scenarios

const to_join = "Classmates to join"
const to_avoid = "Classmates to avoid"
const choose_it = "Choose the name you typed from the suggestions, or clear it. Check both lists."

// Everyone has saved Monday at 9 am, and Dina picks Ann.
fn four_students() -> Sample {
  var class = robotics([])
  for name in ["Ann", "Bo", "Cy", "Dina"] {
    class.enroll(name, joined(name.lower_ascii()))
    class.answer(name, [monday])
  }

  class.answer("Dina", [monday], picks: ["Ann"])
  class
}

fn as_first_saved() -> Answers { Answers { hours: [monday], picks: [], avoid: [] } }

fn save_bar(tab: BrowserTab) -> Text { tab.texts(css(".save-bar .status")).join(" ") }

fn fold_or_unfold(tab: BrowserTab) { tab.click(css("summary")) }

// ## Typed, but not chosen

test "an avoid that's only typed stops the save until it's chosen" with test_tabs {
  set_time_limit(2m)
  play(() => {
    class = four_students()
    tab = open_class(class, "Ann")
    fold_or_unfold(tab)
    tab.type(to_avoid, "Dina")
    expect save_bar(tab) == "Not saved yet"
    tab.click("Tue 9 am")
    tab.click("Save answers")
    expect tab.is_visible(choose_it) and class.answers_of("Ann") == as_first_saved()

    tab.click(to_avoid)
    tab.click(css("[role=option]", text: "Dina"))
    tab.click("Save answers")
    expect save_bar(tab) == "Saved" and not tab.is_visible(choose_it)
    expect class.answers_of("Ann")
      == Answers { hours: [monday, tuesday], picks: [], avoid: [class.id_of("Dina")] }
    class.build()
    expect not class.teams().has("Ann Dina")
  })
}

test "Enter on a misspelled name saves nothing, and blanks aren't a name" with test_tabs {
  set_time_limit(2m)
  play(() => {
    class = four_students()
    tab = open_class(class, "Ann")
    tab.type(to_join, "Deena")
    tab.press("enter")
    expect tab.is_visible(choose_it) and class.answers_of("Ann") == as_first_saved()
    tab.type(to_join, "")
    expect save_bar(tab) == "Saved"

    tab.type(to_join, " ")
    tab.click("Tue 9 am")
    tab.click("Save answers")
    expect save_bar(tab) == "Saved" and class.answers_of("Ann").hours == [monday, tuesday]
  })
}

test "Enter chooses a suggestion that has been reached, and never guesses one" with test_tabs {
  set_time_limit(2m)
  play(() => {
    tab = open_class(four_students(), "Ann")
    tab.type(to_join, "Dina")
    tab.press("enter")
    expect tab.is_visible(choose_it) and tab.count(css(".chip")) == 0
    tab.type(to_join, "Din")
    tab.press("down")
    tab.press("enter")
    expect tab.texts(css(".chip")) == ["Dina ×"] and tab.value(to_join) == ""
  })
}

test "leaving asks first if a name has been typed" with test_tabs {
  set_time_limit(2m)
  field = each(to_join, to_avoid)
  play(() => {
    class = four_students()
    tab = open_class(class, "Ann")
    fold_or_unfold(tab)
    tab.type(field, "Dina")
    tab.click("Classes")
    expect tab.browser_messages() == ["Leave without saving your answers?"]
    expect tab.address() == "/classes/{class.id}"
  })
}
