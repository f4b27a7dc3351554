import server/scenarios
import ./main { play }
import ./sample { answered_robotics }

with scenarios

test "a rerun keeps pinned students on their team, and arranges the rest around them" {
  play(() => {
    (class, team) = (answered_robotics(), each(0, 1))
    class.build()
    class.pin(["ann", "di"], team)
    class.build()
    expect class.teams()[team] == "ann di" and class.teams()[1 - team] == "bo cy"
    expect class.lineup().teams.map(it => it.seats.count(seat => seat.is_pinned))[team] == 2
  })
}

test "a pin moves a student at once, and unpinning puts them back" {
  play(() => {
    class = answered_robotics()
    class.build()
    before = class.teams()
    class.pin(["ann"], before.find("cy di") else never)
    expect class.teams().sorted() == ["ann cy di", "bo"]
    class.unpin(["ann"])
    expect class.teams() == before
  })
}

test "an avoided pair can be pinned together, but then a rerun finds none and changes nothing" {
  play(() => {
    class = answered_robotics()
    class.build()
    class.pin(["ann", "cy"], 0)
    before = class.lineup()
    expect class.build() fails e and e.code == "found_none"
    expect class.lineup() == before
  })
}

test "pins that plainly can't work are explained" {
  play(() => {
    class = answered_robotics()
    expect class.pin(["ann"], 0) fails e and e.message == "Build a draft first."
    class.build()
    expect class.pin(["ann"], each(-1, 2)) fails e and e.message.contains("no longer has that team")
    class.answer("ann", [2])
    class.pin(["ann", "di"], 1)
    expect class.build() fails e
      and e.message == "Those pinned to Team 2 have no free hour in common. Unpin someone."
    class.pin(["bo"], 1)
    expect class.build() fails e
      and e.message == "Team 2 has 3 students pinned, and room for 2. Unpin someone."
  })
}

test "a pinned team is renumbered if there are now too few teams for its number" {
  play(() => {
    class = answered_robotics()
    class.build()
    class.pin(["cy"], 0)
    class.pin(["ann"], 1)
    for name in ["cy", "di"] { class.leave(name) }

    expect class.pin(["di"], 0) fails e and e.message.contains("no longer in this class")
    class.build()
    expect class.teams() == ["ann bo"]
    expect class.lineup().teams[0].seats.filter(it => it.is_pinned).map(it => it.name) == ["ann"]
  })
}
