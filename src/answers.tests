import test_tabs { BrowserTab, css }
import server/scenarios { wait }
import ./main { play }
import ./sample { Sample, midday, morning, rival_robotics, robotics }
import ./screens { name_classmate, open_class }

with scenarios

test "answers are saved in order and without repeats" {
  play(() => {
    class = robotics(["ann", "bo", "cy"])
    class.answer("ann", [9, 2, 9], picks: ["bo", "bo"], avoid: ["cy"])
    expect class.answers_of("ann")
      == Answers { hours: [2, 9], picks: [class.id_of("bo")], avoid: [class.id_of("cy")] }
    expect class.answers_of("bo") == Answers { hours: [], picks: [], avoid: [] }
  })
}

test "answers that make no sense are refused, with the reason" {
  play(() => {
    class = robotics(["ann", "bo", "cy"])
    class.leave("cy")
    expect class.answer("ann", []) fails e and e.message.starts_with("Tick at least one hour")
    expect class.answer("ann", [1], avoid: ["ann"]) fails e and e.message.contains("yourself")
    expect class.answer("ann", [1], picks: ["cy"]) fails e and e.message.contains("no longer in")
    expect class.answer("ann", [1], picks: ["bo"], avoid: ["bo"]) fails e
      and e.message.contains("both")
  })
}

test "leaving deletes a student's answers, but doesn't take them off an avoid list" {
  play(() => {
    class = robotics(["ann", "bo"])
    class.answer("ann", [1], avoid: ["bo"])
    class.answer("bo", [1], picks: ["ann"])
    class.leave("bo")
    class.answer("ann", [1, 2], avoid: ["bo"])
    class.rejoin("bo")
    expect class.answers_of("ann").avoid == [class.id_of("bo")]
    expect class.answers_of("bo") == Answers { hours: [], picks: [], avoid: [] }
  })
}

test "a save from a screen that's behind doesn't undo a newer one" {
  play(() => {
    class = robotics(["ann", "bo"])
    from_old_screen = class.answering("ann", [1])
    class.answer("ann", [2], avoid: ["bo"])
    expect class.student("ann").send(from_old_screen) fails e and e.code == "changed_elsewhere"
    expect class.answers_of("ann").avoid == [class.id_of("bo")]
  })
}

test "hours and lists are saved together or not at all, even if the server crashes" {
  play(() => {
    class = robotics(["ann", "bo"])
    saving = class.answering("ann", [1], avoid: ["bo"])
    _ = simulate(() => class.student("ann").post_call(saving))
    saved = class.answers_of("ann")
    expect saved.hours.size == saved.avoid.size
  })
}

// ## Through the page

test "a student's answers are saved despite a lost reply, and shown again" with test_tabs {
  play(() => {
    class = robotics(["ann", "bo", "cy"])
    tab = open_class(class, "ann")
    tab.click("Save answers")
    expect tab.is_visible("Tick at least one hour when you're free.")
    tab.click("Tue 10 am")
    name_classmate(tab, "Classmates to join", "bo")
    tab.click("Open my private list")
    tab.type("Classmates to avoid", "bo")
    expect tab.count(css("[role=option]"), showing: "bo") == 0
    name_classmate(tab, "Classmates to avoid", "cy")
    expect tab.is_visible("Not saved yet")

    tab.set_network(:lost_reply(1))
    tab.click("Save answers")
    wait(45s)
    expect tab.is_visible("Saved")
    expect class.answers_of("ann")
      == Answers { hours: [16], picks: [class.id_of("bo")], avoid: [class.id_of("cy")] }

    tab.reload()
    expect tab.attribute("Tue 10 am", "aria-pressed") == "true" and tab.is_visible("1 free hour")
    expect tab.is_visible("bo") and not tab.is_visible("cy")
    tab.click("Open my private list")
    expect tab.is_visible("cy")
  })
}

test "the names that are offered to join don't show who is on a folded avoid list" with test_tabs {
  play(() => {
    class = robotics(["ann", "bo", "cy"])
    class.answer("ann", [1], avoid: ["cy"])
    tab = open_class(class, "ann")
    tab.click("Classmates to join")
    expect tab.texts(css("[role=option]")) == ["bo", "cy"]

    // Picking Cy by mistake doesn't take her off the other list.
    name_classmate(tab, "Classmates to join", "cy")
    tab.click("Save answers")
    expect tab.is_visible("You can't ask both to join and to avoid the same classmate.")
    expect class.answers_of("ann").avoid == [class.id_of("cy")]
  })
}

// What a neighbor sees as Ann fills in her form, and leaves her avoid list folded.
fn seen_from_next_seat(class: Sample, avoid: [Str]) -> List<Text> {
  class.answer("ann", [1], avoid: avoid)
  tab = open_class(class, "ann")
  var seen: List<Text> = [tab.screen()]
  tab.click("Classmates to join")
  seen.push(tab.screen())
  for pupil in class.pupils {
    tab.type("Classmates to join", pupil.name)
    seen.push(tab.screen())
  }

  name_classmate(tab, "Classmates to join", "bo")
  tab.click("Save answers")
  seen.push(tab.screen())
  tab.close()
  seen
}

test "while it's folded, the screen is the same whatever is on an avoid list" with test_tabs {
  set_time_limit(3m)
  play(() => {
    class = robotics(["ann", "bo", "cy", "di"])
    avoid: List<Str> = each(["cy"], ["di"], ["cy", "di"])
    expect seen_from_next_seat(class, avoid) == seen_from_next_seat(class, [])
  })
}

test "a pick of someone who avoids its author stays, and counts once the avoid is gone"
    with test_tabs {
  play(() => {
    class = rival_robotics()
    class.build()
    expect class.teams().sorted() == ["ann cy", "bo di"]
    tab = open_class(class, "ann")
    expect tab.texts(css(".chip")) == ["bo ×", "cy ×"]
    while_avoided = tab.screen()

    class.answer("bo", midday)
    class.answer("cy", morning, picks: ["di"])
    class.build()
    expect class.teams().sorted() == ["ann bo", "cy di"]
    expect class.lineup().teams.map(team => team.hours) == [[3], [3]]
    tab.reload()
    expect tab.screen() == while_avoided
  })
}

test "hours are ticked by the day, by dragging and by the keys" with test_tabs {
  play(() => {
    class = robotics(["ann"])
    tab = open_class(class, "ann")
    tab.click("All of Sun")
    expect tab.is_visible("14 free hours")
    tab.drag("Sun 8 am", "Sun 8 pm")
    tab.drag("Tue 10 am", "Mon 9 am")
    tab.press_in("Wed 8 am", "down")
    tab.press("right")
    tab.press("space")
    tab.hover("Fri 3 pm")
    tab.click("Save answers")
    expect class.answers_of("ann").hours == [1, 2, 15, 16, 43, 97]
  })
}

test "a sixth pick is refused" with test_tabs {
  play(() => {
    class = robotics(["ann", "bo", "cy", "di", "ed", "flo", "gus"])
    tab = open_class(class, "ann")
    for pupil in class.pupils[1..] { name_classmate(tab, "Classmates to join", pupil.name) }

    expect tab.is_visible("You can name up to 5. Take someone off first.")
    expect tab.count(css(".chip")) == 5
  })
}
