import tasks
import server/scenarios { kill, start }
import ../share/sizes { Sizes }
import ./account { joined }
import ./main { play }
import ./sample { Sample, answered_robotics, midday, morning, rival_robotics, robotics }

with scenarios

test "a draft has its teams and their shared hours, even after a restart" {
  play(() => {
    class = answered_robotics()
    class.build()
    kill()
    start([])
    expect class.teams().sorted() == ["ann bo", "cy di"]
    expect class.lineup().teams.map(team => team.hours).sorted() == [[1, 2], [1, 16, 17, 30]]
  })
}

test "each plain obstacle is named, until there are none" {
  play(() => {
    var class = robotics(["ann"])
    expect class.build() fails e and e.message.starts_with("Too few students")
    for name in ["bo", "cy"] { class.enroll(name, joined(name)) }

    expect class.build() fails e
      and e.message.starts_with("3 students can't be split into teams of 2.")
    class.enroll("di", joined("di"))
    expect class.build() fails e and e.message.starts_with("4 students haven't answered")
    for name in ["ann", "bo", "cy"] { class.answer(name, [1]) }

    expect class.build() fails e and e.message.starts_with("di hasn't answered")
    class.answer("di", [2])
    expect class.build() fails e and e.message.starts_with("di isn't free at any hour")
    class.answer("ann", [1, 2])
    class.build()
    expect class.teams().sorted() == ["ann di", "bo cy"]
  })
}

test "when an avoid list is in the way, it only says that it found none" {
  play(() => {
    class = robotics(["ann", "bo"])
    class.answer("ann", [1], avoid: ["bo"])
    class.answer("bo", [1], picks: ["ann"])
    expect class.build() fails e and e.message == found_none
  })
}

type Asker = bo | ann | both

// Either split that's allowed leaves one of Ann and Bo without Cy, so the hours decide.
test "the teams don't favor whichever of a pair asked to avoid the other" {
  play(() => {
    class = rival_robotics()
    match each(Asker.all) {
      :bo => {}
      :ann => {
        class.answer("ann", morning, picks: ["cy"], avoid: ["bo"])
        class.answer("bo", midday, picks: ["ann", "cy"])
      }
      :both => {
        class.answer("ann", morning, picks: ["cy"], avoid: ["bo"])
        class.answer("bo", midday, picks: ["cy"], avoid: ["ann"])
      }
    }

    for _ in 0..20 {
      class.build()
      expect class.teams().sorted() == ["ann cy", "bo di"]
      expect class.lineup().teams.map(team => team.hours).sorted() == [morning, midday]
    }
  })
}

// Ann and Bo are a team either way.
test "the order of a team's seats doesn't tell the instructor who picked whom" {
  play(() => {
    class = robotics(["ann", "bo", "cy", "di"])
    for pupil in class.pupils { class.answer(pupil.name, [1, 2, 3]) }

    times_ann_is_first = [("ann", "bo"), ("bo", "ann")].map(((picker, picked)) => {
      class.answer(picker, [1, 2, 3], picks: [picked])
      class.answer(picked, [1, 2, 3])
      var times = 0
      for _ in 0..20 {
        class.build()
        times += class.lineup().teams.count(team => team.seats[0].name == "ann")
      }

      times
    })

    expect times_ann_is_first[0] == times_ann_is_first[1]
  })
}

// Any split of five is a team of three and a team of two, whoever is picked.
test "the teams' numbers don't tell the instructor that someone has made a pick" {
  play(() => {
    class = robotics(["ann", "bo", "cy", "di", "ed"], sizes: Sizes { smallest: 2, largest: 3 })
    for pupil in class.pupils { class.answer(pupil.name, morning) }

    without_picks = sizes_of_first_team(class)
    class.answer("ann", morning, picks: ["bo", "cy"])
    expect sizes_of_first_team(class) == without_picks
  })
}

fn sizes_of_first_team(class: Sample) -> List<Int> {
  var sizes = Set<Int>()
  for _ in 0..20 {
    class.build()
    sizes.add(class.lineup().teams[0].seats.size)
  }

  sizes.keys().sorted()
}

test "with everyone pinned, the instructor is sent the same after picks have changed" {
  play(() => {
    class = rival_robotics()
    class.build()
    class.pin_everyone()
    before = class.sent_after_rerun()
    class.answer("cy", morning, picks: ["ann"])
    class.answer("di", midday, picks: ["bo"])
    expect class.lineup().status is :out_of_date
    expect class.sent_after_rerun() == before
  })
}

test "those who have left are out of the draft, and a newcomer is unplaced" {
  play(() => {
    var class = answered_robotics()
    class.build()
    class.leave("bo")
    class.enroll("ed", joined("ed"))
    expect class.teams().sorted() == ["ann", "cy di"] and class.lineup().unplaced == ["ed"]
    class.answer("ed", [1])
    class.build()
    expect class.lineup().unplaced.is_empty() and class.teams().sorted() == ["ann ed", "cy di"]
  })
}

test "an avoid that's saved during a build is either in the draft, or stops it being published" {
  play(() => {
    class = answered_robotics()
    class.build()
    avoiding = class.answering("bo", [1], avoid: ["ann"])
    simulate(only: [], () => {
      replies = tasks.map_index(2, i => {
        if i == 0 {
          class.ida.post_call(Server.drafts.build(class.id))
        } else {
          class.student("bo").post_call(avoiding)
        }
      })

      expect replies[0].status() == 200
        or replies[0].contains("changed while its teams were being built")
      expect replies[1].status() == 200
      expect (class.lineup().status is :out_of_date) == class.teams().has("ann bo")
    })
  })
}

test "a draft isn't saved over a pin, an answer or a revision that came while it was being built" {
  var class = Class { instructor_id: "ida", title: "Robotics", sizes: Sizes {}, code: "" }
  draft = Draft(class, [["ann"]])
  class.draft = draft
  built = NewDraft { id: "c", draft, previous: draft, before_revision: none }
  expect built.still_fits(class)
  expect not built.still_fits(Class { ..class, change_count: 1 })
  expect not built.still_fits(Class { ..class, before_revision: [] })
  if edit class.draft is some(saved) { saved.pins["ann"] = 0 }
  expect not built.still_fits(class)
}
