import test_tabs { BrowserTab, css }
import server/scenarios { becomes_true, kill, start, wait }
import ./main { play }
import ./sample { Sample, answered_robotics, midday, rival_robotics }
import ./screens { name_classmate, open_class, open_teams, shown_teams, too_late }

with scenarios

// Cy and Di are Team 1, and Ann and Bo are Team 2.
fn drafted_robotics() -> Sample {
  class = answered_robotics()
  class.build()
  class.pin(["bo"], 1)
  class.build()
  class
}

test "students see no draft, and once it's published only their own team's addresses" {
  play(() => {
    class = drafted_robotics()
    expect class.student("ann").send(Server.teams.published(class.id)).is_empty()
    class.publish()
    kill()
    start([])
    teams = class.student("ann").send(Server.teams.published(class.id))
    expect teams.map(team => team.members.filter_map(it => it.email).join(" "))
      == ["", "ann@example.com bo@example.com"]
  })
}

test "a student's form gives way to their team, until the class is reopened" with test_tabs {
  play(() => {
    class = drafted_robotics()
    tab = open_class(class, "ann")
    class.publish()
    expect becomes_true(15s, () => tab.is_visible("You're on Team 2"))
    expect tab.texts(css(".my-team small")) == ["ann@example.com", "bo@example.com"]
    expect tab.texts(css(".my-team .span")) == ["Mon 9 am–11 am"]
    expect tab.count(css(".shared")) == 2 and tab.count(css(".shared[data-tip='Mon 10 am']")) == 1
    expect shown_teams(tab)
      == ["cy di: Mon 9 am–10 am, Tue 10 am–12 pm, Wed 10 am–11 am", "ann bo: Mon 9 am–11 am"]
    expect tab.texts(css("[data-team='2'] .status")) == ["Yours"]
    tab.click("Copy email addresses")
    expect tab.copied() == "ann@example.com, bo@example.com"
    expect not tab.is_visible("Save answers") and not tab.is_visible("Leave class")

    office = open_teams(class)
    expect shown_teams(office) == shown_teams(tab) and not office.is_visible("Pin ann")
    office.click("Students")
    expect not office.is_visible("Remove ann") and not office.is_visible("Replace code")
    office.click("Go to teams")
    office.click("Reopen class")
    office.click("Reopen")
    expect becomes_true(15s, () => tab.is_visible("Save answers"))
  })
}

test "the instructor downloads a row for each student" with test_tabs {
  play(() => {
    class = drafted_robotics()
    class.publish()
    tab = open_teams(class)
    tab.click("Download CSV")
    rows = tab.downloads()[0].text().replace("\"", "").lines().map(line => Text(line))
    expect rows.size == 5 and rows[1].starts_with("1,cy,cy@example.com,Mon 9 am–10 am, Tue")
    expect rows[4] == "2,bo,bo@example.com,Mon 9 am–11 am"
  })
}

// ## Changes that weren't saved in time

// Waits for the published teams, and returns the notices that are shown with them.
fn notices_with_teams(tab: BrowserTab) -> List<Text> {
  expect becomes_true(1m, () => tab.is_visible("All teams"))
  tab.texts(css("main [role=alert]"))
}

test "a student whose changes weren't saved when the teams were published is told so"
    with test_tabs {
  set_time_limit(2m)
  play(() => {
    class = rival_robotics()
    class.build()
    di = open_class(class, "di")
    cy = open_class(class, "cy")
    di.click("Tue 9 am")
    di.click("Open my private list")
    name_classmate(di, "Classmates to avoid", "bo")
    class.publish()

    expect notices_with_teams(di) == [too_late] and di.texts(css(".my-team strong")) == ["bo", "di"]
    expect notices_with_teams(cy).is_empty() and cy.texts(css(".my-team strong")) == ["ann", "cy"]
  })
}

// What Di last did before the teams were published.
table Doing           | is_lost: Bool {
  ticking             | true
  picking             | true
  avoiding            | true
  typing              | true
  saving_too_late     | true
  editing_after_save  | true
  undoing             | false
  saving              | false
  saving_unheard      | false
  saving_elsewhere    | false
  saving_while_hidden | false
}

fn Doing.act(self, class: Sample, tab: BrowserTab) {
  match self {
    :ticking | :saving_too_late => tab.click("Tue 9 am")
    :picking => name_classmate(tab, "Classmates to join", "ann")
    :avoiding => {
      tab.click("Open my private list")
      name_classmate(tab, "Classmates to avoid", "cy")
    }
    :typing => tab.type("Classmates to join", "ann")
    :editing_after_save => for button in ["Tue 9 am", "Save answers", "Wed 9 am"] {
      tab.click(button)
    }
    :undoing => for button in ["Tue 9 am", "Tue 9 am"] { tab.click(button) }
    :saving => for button in ["Tue 9 am", "Save answers"] { tab.click(button) }
    :saving_unheard => {
      // The server saves these in another order.
      for name in ["cy", "bo"] { name_classmate(tab, "Classmates to join", name) }

      tab.set_network(:late_reply(20s))
      tab.click("Save answers")
    }
    :saving_elsewhere => class.answer("di", midday, picks: ["bo"])
    :saving_while_hidden => {
      tab.hide()
      class.answer("di", midday, picks: ["bo"])
    }
  }

  if self is :saving_too_late {
    tab.set_network(:late_request(20s))
    tab.click("Save answers")
  }
}

test "a student gets the same notice whatever change was lost, and none if nothing was"
    with test_tabs {
  set_time_limit(5m)
  doing = each(Doing.all)
  play(() => {
    class = rival_robotics()
    tab = open_class(class, "di")
    doing.act(class, tab)
    class.build()
    class.publish()
    wait(30s)
    tab.show()
    expect notices_with_teams(tab) == if doing.is_lost { [too_late] } else { [] }

    // After reopening, the form starts from the saved answers, so there's nothing more to lose.
    class.reopen()
    expect becomes_true(15s, () => tab.is_visible("Saved"))
    class.publish()
    expect notices_with_teams(tab).is_empty()
  })
}
