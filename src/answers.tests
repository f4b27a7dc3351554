import server/scenarios
import ./enrollment
import ./main { play }
import ./sample { robotics }

with scenarios

test "answers are saved in order and without repeats" {
  play(() => {
    class = robotics(["ann", "bo", "cy"])
    class.answer("ann", [9, 2, 9], picks: ["bo", "bo"], avoid: ["cy"])
    expect class.answers_of("ann")
      == Answers { hours: [2, 9], picks: [class.id_of("bo")], avoid: [class.id_of("cy")] }
    expect class.answers_of("bo") == Answers { hours: [], picks: [], avoid: [] }
  })
}

test "answers that make no sense are refused, with the reason" {
  play(() => {
    class = robotics(["ann", "bo", "cy"])
    class.student("cy").send(Server.enrollment.leave(class.id))
    expect class.answer("ann", []) fails e and e.message.starts_with("Tick at least one hour")
    expect class.answer("ann", [1], avoid: ["ann"]) fails e and e.message.contains("yourself")
    expect class.answer("ann", [1], picks: ["cy"]) fails e and e.message.contains("no longer in")
    expect class.answer("ann", [1], picks: ["bo"], avoid: ["bo"]) fails e
      and e.message.contains("both")
  })
}

test "leaving deletes a student's answers, but doesn't take them off an avoid list" {
  play(() => {
    class = robotics(["ann", "bo"])
    class.answer("ann", [1], avoid: ["bo"])
    class.answer("bo", [1], picks: ["ann"])
    class.student("bo").send(Server.enrollment.leave(class.id))
    class.answer("ann", [1, 2], avoid: ["bo"])
    _ = class.student("bo").send(Server.enrollment.join(class.code, "bo"))
    expect class.answers_of("ann").avoid == [class.id_of("bo")]
    expect class.answers_of("bo") == Answers { hours: [], picks: [], avoid: [] }
  })
}

test "a save from a screen that's behind doesn't undo a newer one" {
  play(() => {
    class = robotics(["ann", "bo"])
    from_old_screen = class.answering("ann", [1])
    class.answer("ann", [2], avoid: ["bo"])
    expect class.student("ann").send(from_old_screen) fails e and e.code == "changed_elsewhere"
    expect class.answers_of("ann").avoid == [class.id_of("bo")]
  })
}

test "hours and lists are saved together or not at all, even if the server crashes" {
  play(() => {
    class = robotics(["ann", "bo"])
    saving = class.answering("ann", [1], avoid: ["bo"])
    _ = simulate(() => class.student("ann").post_call(saving))
    saved = class.answers_of("ann")
    expect saved.hours.size == saved.avoid.size
  })
}
