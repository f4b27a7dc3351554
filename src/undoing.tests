// Undoing a rerun.
import tasks
import test_tabs { BrowserTab, css }
import server/scenarios { becomes_true, kill, start, wait }
import ../share/sizes { Sizes }
import ./account { joined, signed_in }
import ./main { play }
import ./people { invited }
import ./sample { Sample, answered_robotics, mismatched_robotics, monday, tuesday }
import ./screens {
  listed_changes, notified, numbered_teams, open_class, open_teams, pinned_names, press_publish,
  rerun, says_found_none, undo,
}
import ./roster
import ./drafts

with scenarios

const no_rerun = "There's no rerun to undo."

test "a draft that comes back is out of date if answers changed, before the rerun or after it" {
  play(() => {
    class = mismatched_robotics()
    is_before = each(true, false)
    if not is_before { class.build() }
    class.answer("cy", [monday], avoid: ["ann"])
    if is_before { class.build() }
    class.undo()
    expect class.teams() == ["ann cy", "bo di"] and class.lineup().status is :out_of_date
    expect class.publish() fails e and e.message.contains("changed since this draft was built")
  })
}

test "a move that the rerun made room for comes back, and needs a rerun again" {
  play(() => {
    class = mismatched_robotics()
    class.pin(["ann", "bo"], 0)
    before = class.lineup()
    class.build()
    class.undo()
    expect class.lineup() == before and before.status is :has_moves
    expect class.publish() fails e and e.message.starts_with("You've moved someone")
  })
}

test "a rerun that finds the same teams counts, and one that's refused doesn't" {
  play(() => {
    class = mismatched_robotics()
    class.pin_everyone()
    before = class.lineup()
    class.build()
    class.pin(["bo"], 0)
    expect class.build() fails e and e.message.starts_with("Team 1 has 3 students pinned")
    class.undo()
    expect class.lineup() == before and not class.can_undo()
  })
}

test "an undo doesn't bring back a leaver or drop a newcomer, but does bring back a leaver's pin" {
  play(() => {
    var class = mismatched_robotics()
    class.pin(["di"], 1)
    class.remove("di")
    class.enroll("ed", joined("ed"))
    class.answer("ed", [monday, tuesday])
    class.build()
    class.undo()
    expect class.teams() == ["ann cy", "bo"] and class.lineup().unplaced == ["ed"]
    class.rejoin("di")
    expect class.lineup().teams[1].seats.map(it => it.is_pinned) == [false, true]
  })
}

test "an undo outlasts new settings and a new code" {
  play(() => {
    class = mismatched_robotics()
    class.build()
    class.set_sizes(Sizes { smallest: 2, largest: 3 })
    class.ida.send(Server.roster.replace_code(class.id))
    class.undo()
    expect class.teams() == ["ann cy", "bo di"] and class.lineup().status is :out_of_date
  })
}

test "reopening drops the undo, unless no teams were published" {
  play(() => {
    class = mismatched_robotics()
    class.reopen()
    expect class.can_undo()
    class.publish()
    class.revise()
    class.build()
    expect class.can_undo()
    class.reopen()
    expect class.undo() fails e and e.message == no_rerun
  })
}

test "of an undo and a publishing, or of two undos, that come at once, only one succeeds" {
  play(() => {
    class = mismatched_robotics()
    class.build()
    undoing = Server.drafts.undo_rerun(class.id)
    rivals = [undoing, each(undoing, class.publishing())]
    simulate(only: [], () => {
      succeeded = tasks.map_index(2, i => class.ida.post_call(rivals[i]).status() == 200)
      expect succeeded[0] != succeeded[1] and not class.can_undo()
      expect class.teams().has("ann bo") == (class.lineup().status is :published)
    })
  })
}

test "an undo that comes during a rerun either undoes it, stops it, or is what it replaces" {
  play(() => {
    class = mismatched_robotics()
    original = class.lineup()
    class.build()
    replacement = class.lineup()
    rivals = [Server.drafts.build(class.id), Server.drafts.undo_rerun(class.id)]
    simulate(only: [], () => {
      replies = tasks.map_index(2, i => class.ida.post_call(rivals[i]))
      expect replies[1].status() == 200
      if replies[0].status() != 200 {
        expect replies[0].contains("changed while its teams were being built")
        expect class.lineup() == original and not class.can_undo()
      } else if class.can_undo() {
        class.undo()
        expect class.lineup() == original
      } else {
        expect class.lineup() == replacement
      }
    })
  })
}

// ## Through the page

const starting: List<Text> = ["1: ann cy", "2: bo di"]

fn puts_ann_with_bo(office: BrowserTab) -> Bool {
  numbered_teams(office).map(team => Text(team[3..])).sorted() == ["ann bo", "cy di"]
}

test "an undo brings back the draft unseen, and Publish then works the first time" with test_tabs {
  set_time_limit(2m)
  play(() => {
    class = mismatched_robotics()
    (office, ann) = (open_teams(class), open_class(class, "ann"))
    before = ann.screen()
    rerun(office)
    expect puts_ann_with_bo(office) and ann.screen() == before
    undo(office)
    expect numbered_teams(office) == starting and pinned_names(office).is_empty()
    expect not office.is_visible("Undo rerun") and ann.screen() == before
    for pupil in class.pupils { expect class.published_teams(pupil.name).is_empty() }

    expect press_publish(class, office)
    for pupil in class.pupils {
      expect numbered_teams(open_class(class, pupil.name)) == starting
    }
  })
}

test "an undo brings back the pins from before the rerun, and drops later ones" with test_tabs {
  set_time_limit(2m)
  play(() => {
    office = open_teams(mismatched_robotics())
    office.click("Pin ann")
    rerun(office)
    expect numbered_teams(office) == ["1: ann bo", "2: cy di"]
    for button in ["Pin ann", "Pin di"] { office.click(button) }

    expect pinned_names(office) == ["di"]
    undo(office)
    expect numbered_teams(office) == starting and pinned_names(office) == ["ann"]
  })
}

test "an undo goes back one step, and a second is refused" with test_tabs {
  set_time_limit(2m)
  play(() => {
    class = mismatched_robotics()
    office = open_teams(class)
    rerun(office)
    first = numbered_teams(office)
    expect puts_ann_with_bo(office)

    // The teams are numbered at random, so this goes on until an undo has to change the numbers.
    var is_renumbered = false
    while not is_renumbered {
      rerun(office)
      expect puts_ann_with_bo(office)
      is_renumbered = numbered_teams(office) != first
      undo(office)
      expect numbered_teams(office) == first
    }

    before = class.lineup()
    expect class.undo() fails e and e.message == no_rerun
    expect class.lineup() == before and not office.is_visible("Undo rerun")
  })
}

test "a first build can't be undone, and the next rerun can, even after a reload" with test_tabs {
  set_time_limit(2m)
  play(() => {
    class = answered_robotics()
    expect class.undo() fails e and e.message == no_rerun
    office = open_teams(class)
    office.click("Build a draft")
    expect office.is_visible("Rerun") and not office.is_visible("Undo rerun")
    expect class.undo() fails e and e.message == no_rerun
    rerun(office)
    expect office.is_enabled("Undo rerun")
    office.reload()
    expect office.is_enabled("Undo rerun")
  })
}

test "an undo outlasts a rerun that finds no teams, and a restart" with test_tabs {
  set_time_limit(2m)
  play(() => {
    class = mismatched_robotics()
    office = open_teams(class)
    rerun(office)
    expect puts_ann_with_bo(office)
    class.pin(["ann", "di"], 0)
    rerun(office)
    expect says_found_none(office)
    kill()
    start([])
    undo(office)
    expect numbered_teams(office) == starting and pinned_names(office).is_empty()
    expect not says_found_none(office)
  })
}

test "only its instructor can undo a rerun, and only until it's published" with test_tabs {
  set_time_limit(2m)
  play(() => {
    class = mismatched_robotics()
    office = open_teams(class)
    rerun(office)
    for intruder in [class.student("ann"), invited("max", :instructor).0, signed_in("admin")] {
      expect Sample { ..class, ida: intruder }.undo() fails e and e.kind is :not_found
    }

    wait(15s)
    expect puts_ann_with_bo(office) and office.is_visible("Undo rerun")
    expect press_publish(class, office) and not office.is_visible("Undo rerun")
    expect class.undo() fails e and e.message.contains("published")
    steps: List<List<Text>> = [["Revise teams"], ["Reopen class", "Reopen"]]
    for buttons in steps[each(0, 1)..] {
      for button in buttons { office.click(button) }

      expect office.is_visible("Rerun") and not office.is_visible("Undo rerun")
      expect class.undo() fails e and e.message == no_rerun
    }
  })
}

test "in a revision, the changes are those of the draft that came back" with test_tabs {
  set_time_limit(3m)
  play(() => {
    class = mismatched_robotics()
    class.publish()
    class.revise()
    (office, bo) = (open_teams(class), open_class(class, "bo"))
    before = bo.screen()
    class.pin(["ann", "bo"], 0)
    rerun(office)
    office.click("Unpin everyone")
    moves: List<Text> = ["bo, Team 2, Team 1", "cy, Team 1, Team 2"]
    changes = listed_changes(office)
    expect changes[..2] == ["2 teams change: Team 1 and Team 2.", "2 students move."]
    expect changes[2..] == moves and bo.screen() == before
    rerun(office)
    expect listed_changes(office) == ["No team changes.", "Nobody moves."] and bo.screen() == before
    undo(office)
    expect numbered_teams(office) == ["1: ann bo", "2: cy di"] and listed_changes(office) == changes
    expect numbered_teams(bo) == starting and bo.screen() == before

    expect press_publish(class, office) and notified(class) == ["ann", "bo", "cy", "di"]
    expect listed_changes(office)[..2]
      == ["2 teams changed: Team 1 and Team 2.", "2 students moved."]
    expect listed_changes(office)[2..] == moves
  })
}

// ## Other tabs, and a slow network

test "an undo from elsewhere stops Publish once, and one's own doesn't" with test_tabs {
  set_time_limit(2m)
  play(() => {
    class = mismatched_robotics()
    office = open_teams(class)
    class.build()
    is_own = each(true, false)
    if is_own { undo(office) } else { undo(open_teams(class)) }
    expect numbered_teams(office) == starting and press_publish(class, office) == is_own
    if not is_own {
      expect office.screen().contains("changed since you opened it")
      expect press_publish(class, office)
    }
  })
}

test "an undo waits for a rerun, and Rerun and Publish wait for an undo" with test_tabs {
  set_time_limit(3m)
  play(() => {
    class = mismatched_robotics()
    office = open_teams(class)
    office.set_network(:late_request(5s))
    office.click("Rerun")
    expect office.is_disabled("Undo rerun")
    wait(30s)
    office.set_network(each(:late_request(5s), :late_reply(5s), :lost_reply(1)))
    office.click("Undo rerun")
    expect office.is_disabled("Rerun") and office.is_disabled("Publish teams")
    wait(30s)
    office.set_network(:ok)
    expect numbered_teams(office) == starting and not office.screen().contains(no_rerun)
    expect press_publish(class, office)
  })
}

test "a pin that's still being saved is dropped by an undo too" with test_tabs {
  set_time_limit(2m)
  play(() => {
    class = mismatched_robotics()
    class.build()
    office = open_teams(class)
    office.set_network(:late_request(5s))
    office.click("Pin di")
    office.set_network(:ok)
    office.click("Undo rerun")
    wait(30s)
    expect numbered_teams(office) == starting and pinned_names(office).is_empty()
  })
}

test "a rerun can be undone while there's an obstacle to another" with test_tabs {
  set_time_limit(2m)
  play(() => {
    class = mismatched_robotics()
    class.build()
    class.remove("di")
    office = open_teams(class)
    expect office.is_disabled("Rerun")
    undo(office)
    expect numbered_teams(office) == ["1: ann cy", "2: bo"] and office.is_visible("Out of date")
  })
}
