import tasks
import test_tabs { css, open_tab }
import server/scenarios
import ./account { join_by_form, joined }
import ./classes
import ./main { play }
import ./roster
import ./sample { robotics }

with scenarios

test "a student joins once, however they type the code, and can leave" {
  play(() => {
    (class, ann) = (robotics(["bo"]), joined("ann"))
    expect ann.send(Server.enrollment.join(class.code.lower_ascii().replace("-", " "), "ann"))
      == class.id
    expect ann.send(Server.enrollment.join(class.code, "annie")) == class.id
    expect class.roster_names() == ["ann", "bo"]
    expect ann.send(Server.classes.mine()).taking.map(it => it.title) == ["Robotics"]

    ann.send(Server.enrollment.leave(class.id))
    expect class.roster_names() == ["bo"] and ann.send(Server.classes.mine()).taking.is_empty()
  })
}

test "of two students who join under one name at once, one is asked for another" {
  play(() => {
    simulate(only: [], () => {
      (class, alexes) = (robotics([]), [joined("alex1"), joined("alex2")])
      names = ["Alex Kim", " alex  KIM"]
      replies =
        tasks.map_index(2, i => alexes[i].post_call(Server.enrollment.join(class.code, names[i])))
      expect replies.count(reply => reply.contains("already goes by that name")) == 1
      expect class.roster_names().size == 1
    })
  })
}

test "a student can't join under a name that's drawn just like a classmate's" {
  play(() => {
    var class = robotics([])
    class.enroll("Alex Kim", joined("alex"))
    name = each("Alex\u{a0}Kim", "Alex Kim\u{200b}", "\u{202e}miK xelA")
    expect class.enroll(name, joined("eve")) fails e and e.kind is :invalid
    expect class.roster_names() == ["Alex Kim"]
  })
}

test "a removed student can't come back once the code is replaced" {
  play(() => {
    class = robotics(["ann", "bo"])
    class.ida.send(Server.roster.remove(class.id, class.id_of("ann")))
    class.ida.send(Server.roster.replace_code(class.id))
    expect class.student("ann").send(Server.enrollment.join(class.code, "ann")) fails e
      and e.message.starts_with("No class has that code.")
    expect class.roster_names() == ["bo"]
  })
}

test "an instructor can't join their own class" {
  play(() => {
    class = robotics([])
    expect class.ida.send(Server.enrollment.join(class.code, "ida")) fails e
      and e.message.starts_with("You teach this class")
  })
}

test "a class takes 300 students and no more" {
  var class = Class { instructor_id: "ida", title: "Robotics", sizes: Sizes {}, code: "" }
  for number in 0..300 {
    expect why_not_join(class, "{number}") is none
    class.students["{number}"] = Student { name: "Someone", email: "" }
  }

  expect why_not_join(class, "ann") == "This class is full."
}

// ## Through the page

test "a class's link leads a newcomer through signing up and into the class" with test_tabs {
  play(() => {
    class = robotics([])
    tab = open_tab("/join/{class.code}")
    join_by_form(tab, "ann")
    expect tab.is_visible("ida is making teams of 2.")
    tab.click("Join the class")
    expect tab.address() == "/classes/{class.id}" and class.roster_names() == ["ann"]
    tab.visit("/join/{class.code}")
    expect tab.is_visible("You're already in this class.")
  })
}

test "a student mistypes the code, joins, and later leaves" with test_tabs {
  play(() => {
    (class, tab) = (robotics([]), joined("ann").open_tab("/"))
    tab.type("Class code", "AAAA-AAAA")
    tab.click("Find class")
    expect tab.is_visible("No class has that code. Check it with your instructor.")
    tab.type("Class code", class.code)
    tab.click("Find class")
    tab.click("Join the class")
    tab.click("Classes")
    tab.click("Robotics")
    tab.click("Leave class")
    tab.click("Leave")
    expect tab.address() == "/" and tab.count(css(".class-card")) == 0
  })
}
