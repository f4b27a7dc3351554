import test_tabs { css }
import server/scenarios { TestClient, anonymous }
import ./account { joined }
import ./main { play }
import ./people { invited }

with scenarios

pub fn start_class(instructor: TestClient, title: Title, sizes: Sizes = Sizes {}) -> Text {
  instructor.send(Server.classes.start(Settings { title, sizes }))
}

test "an instructor starts a class, after mending its size limits" with test_tabs {
  play(() => {
    tab = invited("ida", :instructor).0.open_tab("/")
    tab.click("New class")
    tab.type("Title", "Robotics")
    tab.type("Smallest team", "1")
    tab.click("Start the class")
    expect tab.is_visible("Choose a size from 2 to 12.")
    tab.type("Smallest team", "5")
    tab.click("Start the class")
    expect tab.is_visible("The smallest team can't be larger than the largest.")
    tab.type("Largest team", "6")
    tab.click("Start the class")
    expect tab.has_text(css("main"), "Teams of 5 to 6")
  })
}

test "a student isn't offered a new class, and can't start one" with test_tabs {
  play(() => {
    ann = joined("ann")
    expect not ann.open_tab("/").is_visible("New class")
    expect start_class(ann, "Mine") fails e and e.message == "Only an instructor can start a class."
    expect start_class(anonymous(), "Mine") fails e and e.kind is :signed_out
  })
}

test "an instructor's list has only their own classes, newest first" {
  play(() => {
    (ida, max) = (invited("ida", :instructor).0, invited("max", :instructor).0)
    _ = [start_class(ida, "Robotics"), start_class(max, "Poetry"), start_class(ida, "Optics")]
    expect ida.send(Server.classes.mine()).teaching.map(it => it.settings.title)
      == ["Optics", "Robotics"]
  })
}
