import test_tabs { css, role }
import server/scenarios { becomes_true }
import ./account { joined }
import ./main { play }
import ./sample { robotics }
import ./screens { open_roster }

with scenarios

test "the roster is in order of name, and follows those who join and are removed" with test_tabs {
  play(() => {
    var class = robotics(["cy", "ann"])
    tab = open_roster(class)
    class.enroll("bo", joined("bo"))
    expect becomes_true(15s, () => tab.texts(css("td strong")) == ["ann", "bo", "cy"])

    tab.click("Remove ann")
    tab.click(css("dialog button", text: "Remove"))
    expect tab.texts(css("td small")) == ["bo@example.com", "cy@example.com"]
    expect tab.is_visible("2 students · Teams of 2")
  })
}

test "the link that's copied has the latest code" with test_tabs {
  play(() => {
    class = robotics([])
    tab = open_roster(class)
    expect tab.is_visible(class.code)
    tab.click("Replace code")
    tab.click("Replace")
    tab.click("Copy link")
    code = class.ida.send(Server.roster.get(class.id)).code
    expect code != class.code and tab.is_visible(code)
    expect tab.copied() is some(link)
      and link.starts_with("http")
      and link.ends_with("/join/{code}")
  })
}

test "the instructor sees who has answered, and when the class is free" with test_tabs {
  play(() => {
    class = robotics(["ann", "bo", "cy"])
    class.answer("ann", [1, 16, 97])
    class.answer("cy", [16])
    tab = open_roster(class)
    expect tab.is_visible("2 of 3 answered")
    expect tab.texts(css("td:nth-child(2)")) == ["3 hours", "No answer yet", "1 hour"]
    expect tab.is_visible(role(:img, "Tue 10 am: 2 free"))
      and tab.texts(css(".heat")).join("") == "121"
    expect tab.texts(css(".week"))[0].contains("Sun 8 am 9 am 1 10 am 2 11 am")
    tab.click("Copy addresses to remind")
    expect tab.copied() == "bo@example.com"
  })
}
