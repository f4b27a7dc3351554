import test_tabs { css }
import server/scenarios { TestClient, anonymous, becomes_true }
import ./account { joined, signed_in }
import ./main { play }
import ./people { id_of, invited }
import ./sample { answered_robotics, published_robotics, robotics }
import ./screens { card_badges, numbered_teams, open_class, open_roster, open_teams }

with scenarios

pub fn start_class(instructor: TestClient, title: Title, sizes: Sizes = Sizes {}) -> Text {
  instructor.send(Server.classes.start(Settings { title, sizes }))
}

test "an instructor starts a class, after mending its size limits" with test_tabs {
  play(() => {
    tab = invited("ida", :instructor).0.open_tab("/")
    tab.click("New class")
    tab.type("Title", "Robotics")
    tab.type("Smallest team", "1")
    tab.click("Start the class")
    expect tab.is_visible("Choose a size from 2 to 12.")
    tab.type("Smallest team", "5")
    tab.click("Start the class")
    expect tab.is_visible("The smallest team can't be larger than the largest.")
    tab.type("Largest team", "6")
    tab.click("Start the class")
    expect tab.has_text(css("main"), "Teams of 5 to 6")
  })
}

test "a student isn't offered a new class, and can't start one" with test_tabs {
  play(() => {
    ann = joined("ann")
    expect not ann.open_tab("/").is_visible("New class")
    expect start_class(ann, "Mine") fails e and e.message == "Only an instructor can start a class."
    expect start_class(anonymous(), "Mine") fails e and e.kind is :signed_out
  })
}

test "an instructor's list has only their own classes, newest first" {
  play(() => {
    (ida, max) = (invited("ida", :instructor).0, invited("max", :instructor).0)
    _ = [start_class(ida, "Robotics"), start_class(max, "Poetry"), start_class(ida, "Optics")]
    expect ida.send(Server.classes.mine()).teaching.map(it => it.settings.title)
      == ["Optics", "Robotics"]
  })
}

test "new size limits put a draft out of date, and a new title doesn't" with test_tabs {
  play(() => {
    class = answered_robotics()
    class.build()
    tab = open_roster(class)
    tab.click("Settings")
    tab.type("Title", "Robots")
    tab.click("Save settings")
    expect tab.texts(css("h1")) == ["Robots"] and class.lineup().status is :ready
    tab.type("Largest team", "3")
    tab.click("Save settings")
    expect class.publish() fails e and e.message.contains("changed since this draft was built")
  })
}

test "a published class's settings are locked, but its instructor can delete it" with test_tabs {
  play(() => {
    class = answered_robotics()
    class.build()
    class.publish()
    (taught, ann) = (class.ida.send(Server.classes.get(class.id)), class.student("ann"))
    change = Edit.of(taught.settings, Settings { title: "Robots", sizes: Sizes {} })
    expect class.ida.send(Server.classes.update(class.id, change)) fails e
      and e.message.contains("Reopen")
    expect ann.send(Server.classes.update(class.id, change)) fails e and e.kind is :not_found
    expect ann.send(Server.classes.delete(Seen.of(taught))) fails e and e.kind is :not_found

    (tab, anns_tab) =
      (class.ida.open_tab("/teach/{class.id}?tab=settings"), open_class(class, "ann"))
    expect not tab.is_visible("Save settings")
    tab.click("Delete class")
    tab.click("Delete")
    expect tab.address() == "/" and tab.count(css(".class-card")) == 0
    expect becomes_true(
      15s,
      () => anns_tab.is_visible("You aren't in that class, or it has been deleted."),
    )
  })
}

test "a class's card says how far it has got" with test_tabs {
  play(() => {
    class = robotics(["ann", "bo"])
    (ida, ann, bo) = (class.ida, class.student("ann"), class.student("bo"))
    class.answer("ann", [1])
    expect card_badges(ida) == ["1 of 2 answered"]
    expect card_badges(ann) == ["Waiting for teams"]
      and card_badges(bo) == ["Your answers are needed"]
    class.answer("bo", [1])
    class.build()
    expect card_badges(ida) == ["Draft in progress"] and card_badges(ann) == ["Waiting for teams"]
    class.publish()
    expect card_badges(ida) == ["Published"] and card_badges(ann) == ["Your team is ready"]
  })
}

test "an instructor who loses the role can't open their class until it's given back"
    with test_tabs {
  set_time_limit(2m)
  play(() => {
    (class, admin) = (published_robotics(), signed_in("admin"))
    ida_id = id_of(admin, "ida")
    admin.send(Server.people.set_role(ida_id, :student))
    expect card_badges(class.ida).is_empty()
    expect open_roster(class).is_visible("You don't teach that class, or it has been deleted.")
    expect open_class(class, "ann").texts(css(".my-team strong")) == ["ann", "bo"]

    admin.send(Server.people.set_role(ida_id, :instructor))
    office = open_teams(class)
    expect office.is_visible("Published")
    expect numbered_teams(office) == ["1: ann bo", "2: cy di", "3: ed flo"]
  })
}
