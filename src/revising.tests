// Revising published teams.
import tasks
import test_tabs { BrowserTab, css }
import server/scenarios { becomes_true, kill, start, wait }
import ../share/sizes { Sizes }
import ./account { joined, signed_in }
import ./main { play }
import ./sample {
  Sample, as_published, friday, monday, published_robotics, revised_robotics, thursday, tuesday,
  wednesday,
}
import ./screens {
  card_badges, listed_changes, name_classmate, notified, open_class, open_teams, press_publish,
  rerun, says_found_none, shown_teams,
}
import ./teams
import ./enrollment
import ./people

with scenarios

test "only published teams can be revised, and asking again changes nothing" {
  play(() => {
    class = revised_robotics()
    class.answer("ann", [friday])
    class.revise()
    expect class.published_teams("ann") == as_published
    class.reopen()
    expect class.published_teams("ann").is_empty()
    expect class.revise() fails e and e.message.contains("no published teams")
  })
}

test "the teams stay up as they were, whatever is answered, set, pinned or drafted" {
  play(() => {
    var class = published_robotics()
    expect class.published_teams("ann") == as_published
    class.revise()
    class.enroll("gus", joined("gus"))
    for pupil in class.pupils { class.answer(pupil.name, [friday]) }

    class.set_sizes(Sizes { smallest: 7, largest: 7 })
    class.pin(["ann"], 1)
    class.build()
    kill()
    start([])
    for pupil in class.pupils { expect class.published_teams(pupil.name) == as_published }
  })
}

test "leavers go from the teams at once, with their team if it's empty, until they come back" {
  play(() => {
    class = revised_robotics()
    class.remove("di")
    expect class.published_teams("cy")[1] == "2: cy, Mon Wed"
    expect class.published_teams("di") fails e and e.kind is :not_found
    class.leave("cy")
    expect class.published_teams("ann") == ["1: ann bo, Mon Tue", "3: ed flo, Mon Thu"]
    class.build()
    for name in ["cy", "di"] { class.rejoin(name) }

    expect class.published_teams("di") == as_published
  })
}

test "publishing before anything has changed just ends a revision" {
  play(() => {
    class = revised_robotics()
    class.publish()
    expect class.published_teams("ann") == as_published
    expect class.answer("ann", [friday]) fails e and e.message.contains("published")
  })
}

test "if a student leaves just as a revision is published, only one succeeds" {
  play(() => {
    class = revised_robotics()
    (publishing, leaving) = (class.publishing(), Server.enrollment.leave(class.id))
    simulate(only: [], () => {
      succeeded = tasks.map_index(2, i => {
        reply = if i == 0 {
          class.ida.post_call(publishing)
        } else {
          class.student("di").post_call(leaving)
        }

        reply.status() == 200
      })

      expect succeeded[0] != succeeded[1]
      expect (class.published_teams("cy") == as_published) == succeeded[0]
    })
  })
}

test "a pin that was published carries over, and every rerun works around it" {
  set_time_limit(2m)
  play(() => {
    class = published_robotics(pinned: ["ann"])
    class.revise()
    seats = class.lineup().teams.flat_map(team => copy team.seats)
    expect seats.filter(seat => seat.is_pinned).map(seat => seat.name) == ["ann"]
    class.answer("ann", [monday, tuesday], picks: ["cy"], avoid: ["bo"])
    for _ in 0..10 {
      class.build()
      expect class.teams() == ["ann cy", "bo di", "ed flo"]
      expect class.lineup().teams.map(team => team.place) == [0, 1, 2]
    }
  })
}

test "a student whose account is disabled keeps their place" {
  play(() => {
    class = revised_robotics()
    signed_in("admin").send(Server.people.set_disabled(class.id_of("bo"), true))
    expect class.lineup().status is :ready
    class.build()
    class.publish()
    expect class.published_teams("ann") == as_published
  })
}

// ## Through the page

const may_guess = "Avoiding a present teammate will split the two of you, so people may guess."

test "a revision gives students their form beside their teams, until reopening takes those down"
    with test_tabs {
  set_time_limit(2m)
  play(() => {
    class = published_robotics()
    (office, ann) = (open_teams(class), open_class(class, "ann"))
    before = shown_teams(ann)
    expect not ann.is_visible("Being revised")
    office.click("Revise teams")
    expect becomes_true(15s, () => ann.is_visible("Save answers"))
    expect shown_teams(ann) == before and ann.is_visible("You're on Team 1")
    expect office.has_text(css("main"), "A rerun moves as few students as it can.")
    expect ann.texts(css(".badge.warning")) == ["Being revised", "Being revised"]
    expect ann.texts(css("main .alert")) == [may_guess] and ann.is_visible("Leave class")

    ann.click("Fri 9 am")
    office.click("Reopen class")
    office.click("Reopen")
    expect becomes_true(15s, () => not ann.is_visible("All teams"))
    expect ann.count(css("main .alert, .my-team")) == 0 and ann.is_visible("Not saved yet")
    expect not office.is_visible("Being revised")
    expect office.has_text(css("main"), "A rerun rearranges everyone who isn't pinned.")
  })
}

test "the instructor can see the published teams, and change the roster and the settings"
    with test_tabs {
  set_time_limit(2m)
  play(() => {
    class = revised_robotics()
    class.answer("ann", [friday])
    class.pin(["ann"], 1)
    office = open_teams(class)
    office.click("Show published teams")
    expect office.texts(css(".members strong")) == ["ann", "bo", "cy", "di", "ed", "flo"]
    office.click("Students")
    expect office.is_visible("Remove ann") and office.is_visible("Replace code")
    office.click("Settings")
    expect office.is_visible("Save settings")
    office.visit("/")
    expect office.texts(css(".class-card .badge")) == ["Being revised"]
    expect card_badges(class.student("bo")) == ["Teams are being revised"]
  })
}

test "a newcomer sees the teams with no addresses, and classmates see who has joined"
    with test_tabs {
  set_time_limit(2m)
  play(() => {
    var class = revised_robotics()
    class.enroll("gus", joined("gus"))
    (gus, ann) = (open_class(class, "gus"), open_class(class, "ann"))
    expect gus.texts(css(".revision .alert")) == ["You have no team yet."]
    expect shown_teams(gus).size == 3 and shown_teams(gus) == shown_teams(ann)
    expect not class.student("gus").post_call(Server.teams.published(class.id)).contains("@")
    expect ann.texts(css(".revision .alert"))
      == ["Joined since the teams were published: gus. You can pick or avoid them."]
  })
}

test "a latecomer can't join until the teams are revised, and is then asked for answers"
    with test_tabs {
  set_time_limit(2m)
  play(() => {
    class = published_robotics()
    gus = joined("gus")
    tab = gus.open_tab("/join/{class.code}")
    expect tab.is_visible(
      "This class's teams are already published. Ask your instructor to revise them."
    )
    expect not tab.is_visible("Join the class")

    open_teams(class).click("Revise teams")
    expect becomes_true(15s, () => tab.is_visible("Join the class"))
    wait(1s)
    tab.click("Join the class")
    expect card_badges(gus) == ["Your answers are needed"]
    for button in ["Mon 9 am", "Save answers"] { tab.click(button) }

    expect card_badges(gus) == ["Teams are being revised"]
  })
}

test "a pick who leaves has no name until they come back, and doesn't stop a save" with test_tabs {
  set_time_limit(2m)
  play(() => {
    class = revised_robotics()
    ann = open_class(class, "ann")
    name_classmate(ann, "Classmates to join", "cy")
    ann.click("Save answers")
    class.leave("cy")
    expect becomes_true(15s, () => ann.texts(css(".chip")) == ["Someone who left ×"])
    wait(1s)
    for button in ["Fri 9 am", "Save answers"] { ann.click(button) }

    saved = class.answers_of("ann")
    expect ann.is_visible("Saved")
    expect saved.hours == [monday, tuesday, friday] and saved.picks == [class.id_of("cy")]
    class.rejoin("cy")
    expect becomes_true(15s, () => ann.texts(css(".chip")) == ["cy ×"])
  })
}

// ## What changes

const no_changes: List<Text> = ["No team changes.", "Nobody moves."]

test "a dropout's teammate moves, and leaves a gap that the next revision doesn't fill"
    with test_tabs {
  set_time_limit(5m)
  play(() => {
    var class = revised_robotics()
    class.remove("di")
    kill()
    start([])
    expect shown_teams(open_class(class, "cy"))[1] == "cy: Mon 9 am–10 am, Wed 9 am–10 am"
    class.answer("cy", [monday, wednesday], picks: ["ed"])
    office = open_teams(class)
    expect listed_changes(office).is_empty()
    rerun(office)
    changes: List<Text> = [
      "2 teams change: Team 2 (emptied) and Team 3.",
      "1 student moves.",
      "cy, Team 2, Team 3",
    ]
    expect listed_changes(office) == changes and notified(class).is_empty()
    expect office.texts(css(".team h3")) == ["Team 1", "Team 3"]

    expect press_publish(class, office)
    expect listed_changes(office)
      == ["2 teams changed: Team 2 (emptied) and Team 3.", "1 student moved.", "cy, Team 2, Team 3"]
    for tab in [office, open_class(class, "ann")] {
      expect tab.texts(css(".team h3")) == ["Team 1", "Team 3"]
      expect shown_teams(tab)
        == ["ann bo: Mon 9 am–10 am, Tue 9 am–10 am", "cy ed flo: Mon 9 am–10 am"]
    }

    office.click("Download CSV")
    rows = office.downloads()[0].text().replace("\"", "").lines().map(line => Text(line))
    expect rows[1..].map(row => row.split(',').list()[..2].join(" "))
      == ["1 ann", "1 bo", "3 cy", "3 ed", "3 flo"]
    expect notified(class) == ["cy", "ed", "flo"]
      and open_class(class, "cy").is_visible("You're on Team 3")
    office.click("Copy addresses on changed teams")
    expect office.copied() == "cy@example.com, ed@example.com, flo@example.com"

    gus = joined("gus")
    expect class.enroll("gus", gus) fails e and e.message.contains("published")
    expect class.answer("cy", [friday]) fails e and e.message.contains("published")
    expect class.leave("cy") fails e and e.message.contains("published")

    office.click("Revise teams")
    expect notified(class).is_empty() and listed_changes(office) == no_changes
    class.enroll("gus", gus)
    class.enroll("hal", joined("hal"))
    for name in ["gus", "hal"] { class.answer(name, [friday]) }

    rerun(office)
    expect listed_changes(office) == [
      "1 team changes: Team 4.",
      "Nobody moves.",
      "gus, Newcomer, Team 4",
      "hal, Newcomer, Team 4",
    ]
    expect press_publish(class, office) and notified(class) == ["gus", "hal"]
    class.reopen()
    class.publish()
    wait(15s)
    expect notified(class).is_empty() and listed_changes(office).is_empty()
  })
}

test "a team that only loses a leaver has changed" with test_tabs {
  set_time_limit(3m)
  play(() => {
    var class = revised_robotics()
    class.enroll("gus", joined("gus"))
    class.answer("gus", [tuesday])
    class.build()
    class.publish()
    class.revise()
    class.remove("bo")
    class.build()
    class.publish()
    expect listed_changes(open_teams(class)) == ["1 team changed: Team 1.", "Nobody moved."]
    expect notified(class) == ["ann", "gus"]
  })
}

// ## Reruns

test "new wishes move nobody in a revision, though they do after reopening" with test_tabs {
  set_time_limit(3m)
  play(() => {
    class = revised_robotics()
    class.answer("ann", [monday, wednesday], picks: ["cy"])
    class.answer("cy", [monday, wednesday], picks: ["ann"])
    for name in ["ann", "bo"] { expect class.published_teams(name) == as_published }

    office = open_teams(class)
    if each(false, true) {
      class.reopen()
      expect class.published_teams("ann").is_empty()
      rerun(office)
      expect class.teams().sorted() == ["ann cy di", "bo ed flo"]
    } else {
      rerun(office)
      expect listed_changes(office) == no_changes and press_publish(class, office)
      expect listed_changes(office) == ["No team changed.", "Nobody moved."]
      expect class.published_teams("bo") == ["1: ann bo, Mon"] + as_published[1..]
      expect notified(class).is_empty()
    }
  })
}

test "a newcomer goes where they're best off, and nobody moves for them" with test_tabs {
  set_time_limit(3m)
  play(() => {
    var class = revised_robotics()
    class.enroll("gus", joined("gus"))
    expect class.build() fails e and e.message.starts_with("gus hasn't answered")
    class.answer("gus", [monday, tuesday], picks: ["ed"])
    office = open_teams(class)
    rerun(office)
    expect listed_changes(office)
      == ["1 team changes: Team 3.", "Nobody moves.", "gus, Newcomer, Team 3"]
    expect class.published_teams("gus") == as_published
      and open_class(class, "gus").is_visible("You have no team yet.")

    class.answer("flo", [monday, thursday], avoid: ["gus"])
    expect class.publish() fails e and e.message.contains("changed since this draft was built")
    expect becomes_true(15s, () => listed_changes(office).is_empty())
    rerun(office)
    expect listed_changes(office)
      == ["1 team changes: Team 1.", "Nobody moves.", "gus, Newcomer, Team 1"]
  })
}

test "a pair is split with two moves, and nothing shows which of them asked" with test_tabs {
  set_time_limit(3m)
  play(() => {
    class = revised_robotics()
    class.answer("bo", [monday, tuesday], picks: ["ed"])
    bo = open_class(class, "bo")
    before = bo.screen()
    class.answer("ann", [monday, tuesday], picks: ["cy"], avoid: ["bo"])
    sent = class.sent_after_rerun()
    wait(30s)
    expect bo.screen() == before and class.published_teams("ann") == as_published
    expect listed_changes(open_teams(class))[1..]
      == ["2 students move.", "ann, Team 1, Team 2", "bo, Team 1, Team 3"]

    class.answer("ann", [monday, tuesday], picks: ["cy"])
    class.answer("bo", [monday, tuesday], picks: ["ed"], avoid: ["ann"])
    expect class.sent_after_rerun() == sent
  })
}

test "a pin is a move like any other, and one that can't work leaves the teams up" with test_tabs {
  set_time_limit(3m)
  play(() => {
    class = revised_robotics()
    class.answer("bo", [monday, tuesday], picks: ["di"])
    class.build()
    class.pin(["ann"], 1)
    office = open_teams(class)
    expect listed_changes(office).is_empty()
    rerun(office)
    expect class.teams() == ["bo di", "ann cy", "ed flo"]
    expect listed_changes(office)[1..]
      == ["2 students move.", "ann, Team 1, Team 2", "di, Team 2, Team 1"]

    class.answer("cy", [monday, wednesday], avoid: ["ann"])
    office.click("Pin cy")
    rerun(office)
    expect says_found_none(office) and office.is_disabled("Publish teams")
    expect class.publish() fails e and e.message.contains("Rerun it first")
    for pupil in class.pupils { expect class.published_teams(pupil.name) == as_published }
  })
}

test "a student who leaves and comes back changes nothing, and Publish works at once"
    with test_tabs {
  set_time_limit(3m)
  play(() => {
    class = published_robotics()
    (office, di) = (open_teams(class), open_class(class, "di"))
    office.click("Revise teams")
    expect becomes_true(15s, () => di.is_visible("Leave class"))
    for button in ["Leave class", "Leave"] { di.click(button) }

    expect class.published_teams("di") fails e and e.kind is :not_found
    wait(15s)
    class.rejoin("di")
    di.visit("/classes/{class.id}")
    expect di.is_visible("You're on Team 2")
    for tab in [di, open_class(class, "ann")] { expect tab.count(css(".revision .alert")) == 0 }

    expect class.build() fails e and e.message.starts_with("di hasn't answered")
    class.answer("di", [monday, wednesday])
    rerun(office)
    expect listed_changes(office) == no_changes and press_publish(class, office)
  })
}

// ## Gaps

// The draft has Team 1, with Ann and Bo, and Team 3, with Ed and Flo.
fn with_gap() -> Sample {
  class = revised_robotics()
  for name in ["cy", "di"] { class.remove(name) }

  class.build()
  class
}

test "pins and drags go by a team's number, and a gap takes none" with test_tabs {
  set_time_limit(3m)
  play(() => {
    class = with_gap()
    expect class.pin(["ann"], 1) fails e and e.message.contains("no longer has that team")
    office = open_teams(class)
    office.click(each("Pin Team 3", "Pin everyone"))
    expect class.lineup().status is :ready and class.lineup().teams[1].seats.all(it => it.is_pinned)
    office.drag(css(".team strong", text: "ann"), css(".team strong", text: "ed"))
    expect becomes_true(5s, () => class.teams() == ["bo", "ann ed flo"])
  })
}

test "a rerun after reopening closes the gaps" {
  play(() => {
    class = with_gap()
    class.pin(["ed"], 2)
    class.reopen()
    class.build()
    expect class.lineup().teams.map(team => team.place) == [0, 1]
  })
}

test "a new team doesn't take the number of one whose members have all just left" {
  play(() => {
    var class = revised_robotics()
    for name in ["ed", "flo"] { class.remove(name) }

    for name in ["gus", "hal"] {
      class.enroll(name, joined(name))
      class.answer(name, [friday])
    }

    class.build()
    class.publish()
    expect class.published_teams("gus") == as_published[..2] + ["4: gus hal, Fri"]
  })
}

test "the highest number is used again once a revision without it has been published"
    with test_tabs {
  set_time_limit(2m)
  play(() => {
    var class = revised_robotics()
    for name in ["ed", "flo"] { class.remove(name) }

    class.build()
    class.publish()
    expect class.published_teams("ann") == as_published[..2]
    class.revise()
    for name in ["gus", "hal"] {
      class.enroll(name, joined(name))
      class.answer(name, [friday])
    }

    class.build()
    expect listed_changes(open_teams(class)) == [
      "1 team changes: Team 3.",
      "Nobody moves.",
      "gus, Newcomer, Team 3",
      "hal, Newcomer, Team 3",
    ]
  })
}
