// Scenes run the real main on a simulated network, disk and clock. sample.tests sets up a class,
// and screens.tests drives its page.
import test_tabs { css, open_tab }
import server/scenarios { becomes_true, wait }
import ./account { join_by_form, joined, signed_in }  // `joined` is for stet eval.
import ./sample { robotics }                          // So is this.
import ./screens { name_classmate, shown_teams }

// Starts the server and runs a scene.
pub fn play(scene: fn()) {
  settings: [Str] = [
    "ADMIN_EMAIL=admin@example.com",
    "ADMIN_PASSWORD=a-password",
    "SMTP={scenarios.mail_relay_address("smtp")}",
    "MAIL_FROM=app@example.com",
    "SITE_URL=https://app.example",
  ]

  scenarios.run(main, settings: settings, scene)
}

test "the example in README.md goes as it says" with scenarios, test_tabs {
  set_time_limit(3m)
  play(() => {
    office = signed_in("admin").open_tab("/")
    office.click("New class")
    office.type("Title", "Robotics")
    for field in ["Smallest team", "Largest team"] { office.type(field, "2") }

    office.click("Start the class")
    code = office.texts(css(".class-code")).join("")
    tab = open_tab("/", browser: "private")
    for (name, day) in [("bo", "Tue"), ("cy", "Wed"), ("di", "Wed"), ("ann", "Tue")] {
      tab.visit("/join/{code}")
      join_by_form(tab, name)
      tab.click("Join the class")
      tab.click("Mon 9 am")
      tab.click("{day} 9 am")
      if name == "ann" {
        name_classmate(tab, "Classmates to join", "bo")
        tab.click("Open my private list")
        name_classmate(tab, "Classmates to avoid", "cy")
      }

      tab.click("Save answers")
      if name != "ann" { tab.click("Sign out") }
    }

    expect becomes_true(15s, () => office.is_visible("4 of 4 answered"))
    wait(1s)
    for button in ["Go to teams", "Build a draft", "Publish teams", "Publish"] {
      office.click(button)
    }

    expect shown_teams(office).sorted()
      == ["ann bo: Mon 9 am–10 am, Tue 9 am–10 am", "cy di: Mon 9 am–10 am, Wed 9 am–10 am"]
    expect becomes_true(15s, () => tab.texts(css(".my-team strong")) == ["ann", "bo"])
    expect tab.is_visible("bo@example.com")
    expect tab.texts(css(".my-team .span")) == ["Mon 9 am–10 am", "Tue 9 am–10 am"]
  })
}
