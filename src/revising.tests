// Revising published teams, through the page.
import test_tabs { BrowserTab, css }
import server/scenarios { becomes_true, wait }
import ./account { joined }
import ./board { open_teams, shown_teams }
import ./main { play }
import ./sample { Sample, friday, published_robotics, revised_robotics }
import ./teams

with scenarios

fn open_class(class: Sample, name: Str) -> BrowserTab {
  class.student(name).open_tab("/classes/{class.id}")
}

const may_guess = "Avoiding a present teammate will split the two of you, so people may guess."

test "a revision gives students their form beside their teams, until reopening takes those down"
    with test_tabs {
  set_time_limit(2m)
  play(() => {
    class = published_robotics()
    (office, ann) = (open_teams(class), open_class(class, "ann"))
    before = shown_teams(ann)
    expect not ann.is_visible("Being revised")
    office.click("Revise teams")
    expect becomes_true(15s, () => ann.is_visible("Save answers"))
    expect shown_teams(ann) == before and ann.is_visible("You're on Team 1")
    expect ann.texts(css(".badge.warning")) == ["Being revised", "Being revised"]
    expect ann.texts(css("main .alert")) == [may_guess] and ann.is_visible("Leave class")

    ann.click("Fri 9 am")
    office.click("Reopen class")
    office.click("Reopen")
    expect becomes_true(15s, () => not ann.is_visible("All teams"))
    expect ann.count(css("main .alert, .my-team")) == 0 and ann.is_visible("Not saved yet")
    expect not office.is_visible("Being revised")
  })
}

test "the instructor can see the teams that are up, and change the roster and the settings"
    with test_tabs {
  set_time_limit(2m)
  play(() => {
    class = revised_robotics()
    class.answer("ann", [friday])
    class.pin(["ann"], 1)
    office = open_teams(class)
    office.click("Show published teams")
    expect office.texts(css(".members strong")) == ["ann", "bo", "cy", "di", "ed", "flo"]
    office.click("Students")
    expect office.is_visible("Remove ann") and office.is_visible("Replace code")
    office.click("Settings")
    expect office.is_visible("Save settings")
    office.visit("/")
    expect office.texts(css(".class-card .badge")) == ["Being revised"]
    expect class.student("bo").open_tab("/").texts(css(".class-card .badge"))
      == ["Teams are being revised"]
  })
}

test "a newcomer sees the teams with no addresses, and classmates see who has joined"
    with test_tabs {
  set_time_limit(2m)
  play(() => {
    var class = revised_robotics()
    class.enroll("gus", joined("gus"))
    (gus, ann) = (open_class(class, "gus"), open_class(class, "ann"))
    expect gus.texts(css(".revision .alert")) == ["You have no team yet."]
    expect shown_teams(gus).size == 3 and shown_teams(gus) == shown_teams(ann)
    expect not class.student("gus").post_call(Server.teams.published(class.id)).contains("@")
    expect ann.texts(css(".revision .alert"))
      == ["Joined since the teams were published: gus. You can pick or avoid them."]
  })
}
