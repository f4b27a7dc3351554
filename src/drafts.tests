import server/scenarios { kill, start }
import ./account { joined }
import ./enrollment
import ./main { play }
import ./sample { answered_robotics, robotics }
import ./state { Tally }

with scenarios

test "a draft has its teams, their shared hours and its totals, even after a restart" {
  play(() => {
    class = answered_robotics()
    class.build()
    kill()
    start([])
    expect class.teams().sorted() == ["ann bo", "cy di"]
    expect class.lineup().teams.map(team => team.hours).sorted() == [[1, 2], [1, 16, 17, 30]]
    expect class.lineup().tally
      == Tally { pickers: 3, pickers_helped: 2, picks: 5, picks_granted: 2 }
  })
}

test "each plain obstacle is named, until there are none" {
  play(() => {
    var class = robotics(["ann"])
    expect class.build() fails e and e.message.starts_with("Too few students")
    for name in ["bo", "cy"] { class.enroll(name, joined(name)) }

    expect class.build() fails e
      and e.message.starts_with("3 students can't be split into teams of 2.")
    class.enroll("di", joined("di"))
    expect class.build() fails e and e.message.starts_with("4 students haven't answered")
    for name in ["ann", "bo", "cy"] { class.answer(name, [1]) }

    expect class.build() fails e and e.message.starts_with("di hasn't answered")
    class.answer("di", [2])
    expect class.build() fails e and e.message.starts_with("di isn't free at any hour")
    class.answer("ann", [1, 2])
    class.build()
    expect class.teams().sorted() == ["ann di", "bo cy"]
  })
}

test "when an avoid list is in the way, it only says that it found none" {
  play(() => {
    class = robotics(["ann", "bo"])
    class.answer("ann", [1], avoid: ["bo"])
    class.answer("bo", [1], picks: ["ann"])
    expect class.build() fails e and e.message == found_none
  })
}

test "those who have left are out of the draft and its totals, and a newcomer is unplaced" {
  play(() => {
    var class = answered_robotics()
    class.build()
    class.student("bo").send(Server.enrollment.leave(class.id))
    class.enroll("ed", joined("ed"))
    expect class.teams().sorted() == ["ann", "cy di"] and class.lineup().unplaced == ["ed"]
    class.answer("ed", [1])
    class.build()
    expect class.lineup().unplaced.is_empty() and class.lineup().tally.picks == 3
  })
}
