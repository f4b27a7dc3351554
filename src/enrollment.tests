import tasks
import test_tabs { css, open_tab }
import unicode
import server/scenarios
import ./account { join_by_form, joined }
import ./classes
import ./main { play }
import ./roster
import ./sample { robotics }

with scenarios

test "a student joins once, however they type the code, and can leave" {
  play(() => {
    (class, ann) = (robotics(["bo"]), joined("ann"))
    expect ann.send(Server.enrollment.join(class.code.lower_ascii().replace("-", " "), "ann"))
      == class.id
    expect ann.send(Server.enrollment.join(class.code, "annie")) == class.id
    expect class.roster_names() == ["ann", "bo"]
    expect ann.send(Server.classes.mine()).taking.map(it => it.title) == ["Robotics"]

    ann.send(Server.enrollment.leave(class.id))
    expect class.roster_names() == ["bo"] and ann.send(Server.classes.mine()).taking.is_empty()
  })
}

test "of two students who join under one name at once, one is asked for another" {
  play(() => {
    simulate(only: [], () => {
      (class, alexes) = (robotics([]), [joined("alex1"), joined("alex2")])
      names = ["Alex Kim", " alex  KIM"]
      replies =
        tasks.map_index(2, i => alexes[i].post_call(Server.enrollment.join(class.code, names[i])))
      expect replies.count(reply => reply.contains("already goes by that name")) == 1
      expect class.roster_names().size == 1
    })
  })
}

test "a student can't join under a name that's drawn just like a classmate's" {
  play(() => {
    var class = robotics([])
    class.enroll("Alex Kim", joined("alex"))
    name = each("Alex\u{a0}Kim", "Alex Kim\u{200b}", "\u{202e}miK xelA")
    expect class.enroll(name, joined("eve")) fails e and e.kind is :invalid
    expect class.roster_names() == ["Alex Kim"]
  })
}

test "a removed student can't come back once the code is replaced" {
  play(() => {
    class = robotics(["ann", "bo"])
    class.remove("ann")
    class.ida.send(Server.roster.replace_code(class.id))
    expect class.rejoin("ann") fails e and e.message.starts_with("No class has that code.")
    expect class.roster_names() == ["bo"]
  })
}

test "an instructor can't join their own class" {
  play(() => {
    class = robotics([])
    expect class.ida.send(Server.enrollment.join(class.code, "ida")) fails e
      and e.message.starts_with("You teach this class")
  })
}

test "a class takes 300 students and no more" {
  var class = Class { instructor_id: "ida", title: "Robotics", sizes: Sizes {}, code: "" }
  for number in 0..300 {
    expect why_not_join(class, "{number}") is none
    class.students["{number}"] = Student { name: "Someone", email: "" }
  }

  expect why_not_join(class, "ann") == "This class is full."
}

// ## Names

fn may_join_beside(classmate: UserName, name: Str) -> Bool {
  var class = Class { instructor_id: "ida", title: "Robotics", sizes: Sizes {}, code: "" }
  class.students["someone"] = Student { name: classmate, email: "" }
  check_name_is_free(class, name) catch _ { return false }
  true
}

test "no blank or invisible character in Unicode makes a name, or tells two names apart" {
  for code in 0..=0x10ffff {
    letter = Char.of(u32(code)) else continue
    is_control = code < 0x20 or 0x7f <= code <= 0x9f
    if not (is_control or letter.is_space() or unicode.is_default_ignorable(letter)) { continue }

    inside: Text = if letter.is_space() { "Alex{letter}Kim" } else { "Al{letter}ex Kim" }
    names: List<Text> = [
      inside,
      "{letter}Alex Kim",
      "Alex {letter} Kim",
      "Alex Kim{letter}",
      "{letter}",
    ]
    expect (code, names.filter(name => may_join_beside("Alex Kim", name))) == (code, [])
  }
}

test "a name in any script is accepted once, even if it's spelled with a joiner" {
  name: UserName = each(
    "Alex Kím",
    "Alex O’Kim",
    "山田\u{3000}太郎",
    "葛\u{e0100}西",
    "അവന്\u{200d}",
    "علی\u{200c}رضا",
  )
  expect may_join_beside("Alex Kim", name) and not may_join_beside(name, name)
}

expect not may_join_beside("Sofia", "So\u{fb01}a")
expect not may_join_beside("Zoë", "Zoe\u{200b}\u{308}")
expect not may_join_beside("Alex Kim", "Alex\u{2800}Kim")

// ## Through the page

test "a class's link leads a newcomer through signing up and into the class" with test_tabs {
  play(() => {
    class = robotics([])
    tab = open_tab("/join/{class.code}")
    join_by_form(tab, "ann")
    expect tab.is_visible("ida is making teams of 2.")
    tab.click("Join the class")
    expect tab.address() == "/classes/{class.id}" and class.roster_names() == ["ann"]
    tab.visit("/join/{class.code}")
    expect tab.is_visible("You're already in this class.")
  })
}

test "a student mistypes the code, joins, and later leaves" with test_tabs {
  play(() => {
    (class, tab) = (robotics([]), joined("ann").open_tab("/"))
    tab.type("Class code", "AAAA-AAAA")
    tab.click("Find class")
    expect tab.is_visible("No class has that code. Check it with your instructor.")
    tab.type("Class code", class.code)
    tab.click("Find class")
    tab.click("Join the class")
    tab.click("Classes")
    tab.click("Robotics")
    tab.click("Leave class")
    tab.click("Leave")
    expect tab.address() == "/" and tab.count(css(".class-card")) == 0
  })
}
