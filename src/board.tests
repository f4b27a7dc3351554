// The instructor's Teams tab.
import test_tabs { BrowserTab, css }
import server/scenarios { becomes_true, consistently, wait }
import ../share/sizes { Sizes }
import ./account { joined }
import ./main { play }
import ./sample { Sample, answered_robotics, midday, morning, rival_robotics, robotics }
import ./screens { open_teams, press_publish, says_found_none, shown_teams }

with scenarios

test "the instructor builds a draft, and sees its teams, times and totals" with test_tabs {
  play(() => {
    tab = open_teams(answered_robotics())
    tab.click("Build a draft")
    expect becomes_true(5s, () => tab.is_visible("Ready to publish"))
    expect shown_teams(tab).sorted()
      == ["ann bo: Mon 9 am–11 am", "cy di: Mon 9 am–10 am, Tue 10 am–12 pm, Wed 10 am–11 am"]
    expect tab.texts(css(".meeting-times p")).sorted() == ["2 shared hours", "4 shared hours"]
    expect tab.texts(css(".stats dt + dd")) == ["2", "2"]
  })
}

test "granted picks aren't in the totals, and a long list of times unfolds" with test_tabs {
  play(() => {
    class = robotics(["ann", "bo", "cy"], sizes: Sizes { smallest: 3, largest: 3 })
    hours: List<Hour> = [0, 14, 28, 42, 56, 57]
    class.answer("ann", hours, picks: ["bo", "cy"])
    for name in ["bo", "cy"] { class.answer(name, hours) }

    class.build()
    tab = open_teams(class)
    expect tab.texts(css(".stats dt + dd")) == ["1", "6"]
    tab.click("2 more")
    expect tab.texts(css(".span"))[3..] == ["Thu 8 am–9 am", "Fri 8 am–10 am"]
  })
}

test "a pinned draft, and its published teams, have no figure about picks" with test_tabs {
  play(() => {
    class = rival_robotics()
    (tab, totals) = (open_teams(class), css(".stats dt, .stats dd"))
    for button in ["Build a draft", "Pin everyone", "Rerun"] { tab.click(button) }

    expect tab.texts(totals) == ["Teams", "2", "Fewest shared hours", "3", "on any team"]
    before = tab.texts(css("main"))
    class.answer("cy", morning, picks: ["ann"])
    class.answer("di", midday, picks: ["bo"])
    expect becomes_true(15s, () => tab.is_visible("Out of date"))
    wait(1s)
    tab.click("Rerun")
    expect tab.texts(css("main")) == before

    class.publish()
    expect becomes_true(15s, () => tab.is_visible("Published"))
    expect not tab.has_text(css("main"), "pick")
    expect tab.texts(totals) == ["Teams", "2", "Fewest shared hours", "3", "on any team"]
  })
}

test "the page says what it's waiting for, and then that it found no teams" with test_tabs {
  play(() => {
    class = robotics(["ann", "bo"])
    class.answer("ann", [1], avoid: ["bo"])
    tab = open_teams(class)
    expect tab.is_disabled("Build a draft") and tab.has_text(css(".alert"), "bo hasn't answered")
    class.answer("bo", [1])
    expect becomes_true(15s, () => tab.is_enabled("Build a draft"))
    tab.click("Build a draft")
    expect becomes_true(5s, () => says_found_none(tab))
  })
}

test "the instructor pins one student, drags another to them, and reruns" with test_tabs {
  play(() => {
    class = answered_robotics()
    class.build()
    tab = open_teams(class)
    tab.click("Pin di")
    tab.drag(css(".team strong", text: "ann"), css(".team strong", text: "di"))
    expect becomes_true(5s, () => tab.is_visible("Needs a rerun"))
    expect tab.is_disabled("Publish teams")
      and tab.is_visible("Too large")
      and tab.is_visible("Too small")

    tab.click("Rerun")
    expect becomes_true(5s, () => tab.is_visible("Ready to publish"))
    expect shown_teams(tab).sorted()
      == ["ann di: Mon 9 am–10 am", "bo cy: Mon 9 am–10 am, Tue 10 am–11 am"]
    tab.click("Publish teams")
    tab.click("Publish")
    expect class.lineup().status is :published
  })
}

test "a team, or everyone, is pinned and unpinned at once" with test_tabs {
  play(() => {
    class = answered_robotics()
    class.build()
    (tab, pinned) = (open_teams(class), css(".person [aria-pressed=true]"))
    tab.click("Pin Team 2")
    expect class.lineup().teams.map(team => team.seats.count(it => it.is_pinned)) == [0, 2]
    tab.click("Pin everyone")
    tab.click("Pin ann")
    expect tab.count(pinned) == 3 and tab.is_visible("Ready to publish")
    tab.click("Unpin everyone")
    expect tab.count(pinned) == 0
  })
}

test "once everyone is unpinned, a student who was away doesn't come back pinned" with test_tabs {
  play(() => {
    class = answered_robotics()
    class.build()
    class.pin(["ann", "bo"], 0)
    class.leave("bo")
    open_teams(class).click("Unpin everyone")
    class.rejoin("bo")
    expect class.lineup().teams.sum(team => team.seats.count(it => it.is_pinned)) == 0
  })
}

test "an open draft goes out of date when someone joins" with test_tabs {
  play(() => {
    var class = answered_robotics()
    class.build()
    tab = open_teams(class)
    class.enroll("ed", joined("ed"))
    expect becomes_true(15s, () => tab.is_visible("Out of date"))
    expect tab.is_disabled("Publish teams") and tab.is_visible("Not on a team yet: ed.")
    expect tab.count(css(".stats")) == 0
  })
}

// ## Publishing from a tab that has been open

// Bo changes his answers while the tab is open, and the instructor then reruns there.
fn rerun_after_answers(class: Sample, is_reply_late: Bool) -> BrowserTab {
  class.build()
  tab = open_teams(class)
  class.answer("bo", [1, 2])
  expect becomes_true(15s, () => tab.is_visible("Out of date"))
  wait(1s)
  if is_reply_late { tab.set_network(:late_reply(5s)) }
  tab.click("Rerun")
  wait(30s)
  tab.set_network(:ok)
  tab
}

test "Publish works the first time after a rerun in the same tab" with test_tabs {
  set_time_limit(2m)
  play(() => {
    class = answered_robotics()
    expect press_publish(class, rerun_after_answers(class, each(false, true)))
  })
}

test "a change from elsewhere since that rerun stops Publish once" with test_tabs {
  set_time_limit(2m)
  play(() => {
    class = answered_robotics()
    tab = rerun_after_answers(class, each(false, true))
    if each(false, true) { class.pin(["ann", "di"], 0) } else { class.answer("bo", [1]) }
    class.build()
    wait(30s)
    expect not press_publish(class, tab)
    expect tab.screen().contains("changed since you opened it")
    expect press_publish(class, tab)
  })
}

test "Publish waits for a rerun that's under way" with test_tabs {
  set_time_limit(2m)
  play(() => {
    class = answered_robotics()
    class.build()
    tab = open_teams(class)
    tab.set_network(:late_request(5s))
    tab.click("Rerun")
    expect tab.is_disabled("Publish teams")
    wait(30s)
    tab.set_network(:ok)
    expect press_publish(class, tab)
  })
}

// ## "No teams were found"

test "the warning stays until everyone is unpinned, and the draft is then ready" with test_tabs {
  set_time_limit(3m)
  play(() => {
    class = rival_robotics()
    class.build()
    tab = open_teams(class)
    tab.click("Pin ann")
    tab.drag(css(".team strong", text: "bo"), css(".team strong", text: "ann"))
    expect becomes_true(5s, () => tab.is_visible("Needs a rerun"))
    tab.click("Rerun")
    expect becomes_true(5s, () => says_found_none(tab))
    expect consistently(1m, () => says_found_none(tab))

    tab.click("Unpin everyone")
    expect not says_found_none(tab)
    expect tab.is_visible("Ready to publish") and tab.is_enabled("Publish teams")
  })
}

// Ann is pinned to Team 1 with Bo, who avoids her. Di is on Team 2.
fn wrongly_pinned() -> Sample {
  class = rival_robotics()
  class.build()
  class.pin(["ann"], 0)
  class.build()
  class.pin(["bo"], 0)
  class
}

type Event =
  | pin
  | unpin
  | unpin_and_pin_again
  | move_elsewhere
  | pinned_student_leaves
  | same_pin_elsewhere
  | new_answers

test "the warning goes if the pins change in any way, even before it comes, and only then"
    with test_tabs {
  set_time_limit(5m)
  (event, is_reply_late) = (each(Event.all), each(false, true))
  play(() => {
    class = wrongly_pinned()
    tab = open_teams(class)
    if is_reply_late { tab.set_network(:late_reply(5s)) }
    tab.click("Rerun")
    expect says_found_none(tab) != is_reply_late
    match event {
      :pin => tab.click("Pin di")
      :unpin => tab.click("Pin ann")
      :unpin_and_pin_again => {
        tab.click("Pin ann")
        expect becomes_true(8s, () => tab.attribute("Pin ann", "aria-pressed") == "false")
        class.pin(["ann"], 0)
      }
      :move_elsewhere => class.pin(["bo"], 1)
      :pinned_student_leaves => class.leave("bo")
      :same_pin_elsewhere => class.pin(["bo"], 0)
      :new_answers => class.answer("di", [3])
    }

    wait(30s)
    expect says_found_none(tab) == (event is :same_pin_elsewhere | :new_answers)
  })
}

test "a rerun that follows a pin that's still being saved gets its warning" with test_tabs {
  set_time_limit(3m)
  play(() => {
    class = wrongly_pinned()
    if each(false, true) { class.pin(["di"], 1) }  // The click then unpins her.
    tab = open_teams(class)
    tab.set_network(each(:late_request(5s), :late_reply(5s)))
    tab.click("Pin di")
    tab.click("Rerun")
    wait(30s)
    expect says_found_none(tab)
  })
}
