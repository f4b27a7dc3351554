import tasks
import server/scenarios { kill, start }
import ../share/sizes { Sizes }
import ./account { joined }
import ./board
import ./classes
import ./main { play }
import ./roster
import ./sample {
  Sample, answered_robotics, midday, mismatched_robotics, monday, morning, rival_robotics, robotics,
  tuesday,
}

with scenarios

test "a draft has its teams and their shared hours, even after a restart" {
  play(() => {
    class = answered_robotics()
    class.build()
    kill()
    start([])
    expect class.teams().sorted() == ["ann bo", "cy di"]
    expect class.lineup().teams.map(team => team.hours).sorted() == [[1, 2], [1, 16, 17, 30]]
  })
}

test "each plain obstacle is named, until there are none" {
  play(() => {
    var class = robotics(["ann"])
    expect class.build() fails e and e.message.starts_with("Too few students")
    for name in ["bo", "cy"] { class.enroll(name, joined(name)) }

    expect class.build() fails e
      and e.message.starts_with("3 students can't be split into teams of 2.")
    class.enroll("di", joined("di"))
    expect class.build() fails e and e.message.starts_with("4 students haven't answered")
    for name in ["ann", "bo", "cy"] { class.answer(name, [1]) }

    expect class.build() fails e and e.message.starts_with("di hasn't answered")
    class.answer("di", [2])
    expect class.build() fails e and e.message.starts_with("di isn't free at any hour")
    class.answer("ann", [1, 2])
    class.build()
    expect class.teams().sorted() == ["ann di", "bo cy"]
  })
}

test "when an avoid list is in the way, it only says that it found none" {
  play(() => {
    class = robotics(["ann", "bo"])
    class.answer("ann", [1], avoid: ["bo"])
    class.answer("bo", [1], picks: ["ann"])
    expect class.build() fails e and e.message == found_none
  })
}

type Asker = bo | ann | both

// Either split that's allowed leaves one of Ann and Bo without Cy, so the hours decide.
test "the teams don't favor whichever of a pair asked to avoid the other" {
  play(() => {
    class = rival_robotics()
    match each(Asker.all) {
      :bo => {}
      :ann => {
        class.answer("ann", morning, picks: ["cy"], avoid: ["bo"])
        class.answer("bo", midday, picks: ["ann", "cy"])
      }
      :both => {
        class.answer("ann", morning, picks: ["cy"], avoid: ["bo"])
        class.answer("bo", midday, picks: ["cy"], avoid: ["ann"])
      }
    }

    for _ in 0..20 {
      class.build()
      expect class.teams().sorted() == ["ann cy", "bo di"]
      expect class.lineup().teams.map(team => team.hours).sorted() == [morning, midday]
    }
  })
}

// Ann and Bo are a team either way.
test "the order of a team's seats doesn't tell the instructor who picked whom" {
  play(() => {
    class = robotics(["ann", "bo", "cy", "di"])
    for pupil in class.pupils { class.answer(pupil.name, [1, 2, 3]) }

    times_ann_is_first = [("ann", "bo"), ("bo", "ann")].map(((picker, picked)) => {
      class.answer(picker, [1, 2, 3], picks: [picked])
      class.answer(picked, [1, 2, 3])
      var times = 0
      for _ in 0..20 {
        class.build()
        times += class.lineup().teams.count(team => team.seats[0].name == "ann")
      }

      times
    })

    expect times_ann_is_first[0] == times_ann_is_first[1]
  })
}

// Any split of five is a team of three and a team of two, whoever is picked.
test "the teams' numbers don't tell the instructor that someone has made a pick" {
  play(() => {
    class = robotics(["ann", "bo", "cy", "di", "ed"], sizes: Sizes { smallest: 2, largest: 3 })
    for pupil in class.pupils { class.answer(pupil.name, morning) }

    without_picks = sizes_of_first_team(class)
    class.answer("ann", morning, picks: ["bo", "cy"])
    expect sizes_of_first_team(class) == without_picks
  })
}

fn sizes_of_first_team(class: Sample) -> List<Int> {
  var sizes = Set<Int>()
  for _ in 0..20 {
    class.build()
    sizes.add(class.lineup().teams[0].seats.size)
  }

  sizes.keys().sorted()
}

// Reruns the draft. Returns the reply's bytes, and those of all that the instructor can then ask
// for.
pub fn sent_after_rerun(class: Sample) -> List<Text> {
  replies = [
    class.ida.post_call(Server.drafts.build(class.id)),
    class.ida.post_call(Server.board.get(class.id)),
    class.ida.post_call(Server.roster.get(class.id)),
    class.ida.post_call(Server.classes.get(class.id)),
    class.ida.post_call(Server.classes.mine()),
  ]

  expect replies.all(reply => reply.status() == 200)
  replies.map(reply => reply.body)
}

test "with everyone pinned, the instructor is sent the same after picks have changed" {
  play(() => {
    class = rival_robotics()
    class.build()
    class.pin_everyone()
    before = sent_after_rerun(class)
    class.answer("cy", morning, picks: ["ann"])
    class.answer("di", midday, picks: ["bo"])
    expect class.lineup().status is :out_of_date
    expect sent_after_rerun(class) == before
  })
}

test "those who have left are out of the draft, and a newcomer is unplaced" {
  play(() => {
    var class = answered_robotics()
    class.build()
    class.leave("bo")
    class.enroll("ed", joined("ed"))
    expect class.teams().sorted() == ["ann", "cy di"] and class.lineup().unplaced == ["ed"]
    class.answer("ed", [1])
    class.build()
    expect class.lineup().unplaced.is_empty() and class.teams().sorted() == ["ann ed", "cy di"]
  })
}

test "an avoid that's saved during a build is either in the draft, or stops it being published" {
  play(() => {
    class = answered_robotics()
    class.build()
    avoiding = class.answering("bo", [1], avoid: ["ann"])
    simulate(only: [], () => {
      replies = tasks.map_index(2, i => {
        if i == 0 {
          class.ida.post_call(Server.drafts.build(class.id))
        } else {
          class.student("bo").post_call(avoiding)
        }
      })

      expect replies[0].status() == 200
        or replies[0].contains("changed while its teams were being built")
      expect replies[1].status() == 200
      expect (class.lineup().status is :out_of_date) == class.teams().has("ann bo")
    })
  })
}

test "a draft isn't saved over a pin, an answer or a revision that came while it was being built" {
  var class = Class { instructor_id: "ida", title: "Robotics", sizes: Sizes {}, code: "" }
  draft = Draft(class, [["ann"]])
  class.draft = draft
  built = NewDraft { id: "c", draft, previous: draft, baseline: none }
  expect built.still_fits(class)
  expect not built.still_fits(Class { ..class, revision: 1 })
  expect not built.still_fits(Class { ..class, baseline: [] })
  if edit class.draft is some(saved) { saved.pins["ann"] = 0 }
  expect not built.still_fits(class)
}

// ## Undoing a rerun

test "a draft that comes back is out of date if answers changed, before the rerun or after it" {
  play(() => {
    class = mismatched_robotics()
    is_before = each(true, false)
    if not is_before { class.build() }
    class.answer("cy", [monday], avoid: ["ann"])
    if is_before { class.build() }
    class.undo()
    expect class.teams() == ["ann cy", "bo di"] and class.lineup().status is :out_of_date
    expect class.publish() fails e and e.message.contains("changed since this draft was built")
  })
}

test "a move that the rerun made room for comes back, and needs a rerun again" {
  play(() => {
    class = mismatched_robotics()
    class.pin(["ann", "bo"], 0)
    before = class.lineup()
    class.build()
    class.undo()
    expect class.lineup() == before and before.status is :has_moves
    expect class.publish() fails e and e.message.starts_with("You've moved someone")
  })
}

test "a rerun that finds the same teams counts, and one that's refused doesn't" {
  play(() => {
    class = mismatched_robotics()
    class.pin_everyone()
    before = class.lineup()
    class.build()
    class.pin(["bo"], 0)
    expect class.build() fails e and e.message.starts_with("Team 1 has 3 students pinned")
    class.undo()
    expect class.lineup() == before and not class.can_undo()
  })
}

test "an undo doesn't bring back a leaver or drop a newcomer, but does bring back a leaver's pin" {
  play(() => {
    var class = mismatched_robotics()
    class.pin(["di"], 1)
    class.remove("di")
    class.enroll("ed", joined("ed"))
    class.answer("ed", [monday, tuesday])
    class.build()
    class.undo()
    expect class.teams() == ["ann cy", "bo"] and class.lineup().unplaced == ["ed"]
    class.rejoin("di")
    expect class.lineup().teams[1].seats.map(it => it.is_pinned) == [false, true]
  })
}

test "an undo outlasts new settings and a new code" {
  play(() => {
    class = mismatched_robotics()
    class.build()
    class.set_sizes(Sizes { smallest: 2, largest: 3 })
    class.ida.send(Server.roster.replace_code(class.id))
    class.undo()
    expect class.teams() == ["ann cy", "bo di"] and class.lineup().status is :out_of_date
  })
}

test "reopening drops the undo, unless no teams were up" {
  play(() => {
    class = mismatched_robotics()
    class.reopen()
    expect class.can_undo()
    class.publish()
    class.revise()
    class.build()
    expect class.can_undo()
    class.reopen()
    expect class.undo() fails e and e.message == "There's no rerun to undo."
  })
}

test "of an undo and a publishing, or of two undos, that come at once, only one succeeds" {
  play(() => {
    class = mismatched_robotics()
    class.build()
    undoing = Server.drafts.undo_rerun(class.id)
    rivals = [undoing, each(undoing, class.publishing())]
    simulate(only: [], () => {
      succeeded = tasks.map_index(2, i => class.ida.post_call(rivals[i]).status() == 200)
      expect succeeded[0] != succeeded[1] and not class.can_undo()
      expect class.teams().has("ann bo") == (class.lineup().status is :published)
    })
  })
}

test "an undo that comes during a rerun either undoes it, stops it, or is what it replaces" {
  play(() => {
    class = mismatched_robotics()
    starting = class.lineup()
    class.build()
    rerun = class.lineup()
    rivals = [Server.drafts.build(class.id), Server.drafts.undo_rerun(class.id)]
    simulate(only: [], () => {
      replies = tasks.map_index(2, i => class.ida.post_call(rivals[i]))
      expect replies[1].status() == 200
      if replies[0].status() != 200 {
        expect replies[0].contains("changed while its teams were being built")
        expect class.lineup() == starting and not class.can_undo()
      } else if class.can_undo() {
        class.undo()
        expect class.lineup() == starting
      } else {
        expect class.lineup() == rerun
      }
    })
  })
}
