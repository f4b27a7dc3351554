import tasks
import server/scenarios { kill, start }
import ./account { joined, signed_in }
import ./drafts
import ./main { play }
import ./people { invited }
import ./pins
import ./roster
import ./sample { Sample, answered_robotics }

with scenarios

type Change = hours | picks | avoid | changed_back | joining | leaving | removal

test "a draft can't be published after any change to the answers or the roster" {
  play(() => {
    var class = answered_robotics()
    class.build()
    match each(Change.all) {
      :hours => class.answer("bo", [1, 2, 16, 50])
      :picks => class.answer("bo", [1, 2, 16], picks: ["ann"])
      :avoid => class.answer("bo", [1, 2, 16], avoid: ["di"])
      :changed_back => {
        class.answer("bo", [1])
        class.answer("bo", [1, 2, 16])
      }
      :joining => class.enroll("ed", joined("ed"))
      :leaving => class.leave("bo")
      :removal => class.remove("bo")
    }

    // Editing the draft doesn't make it any fresher.
    class.pin(["cy"], class.teams().find("cy di") else never)
    expect class.lineup().status is :out_of_date
    expect class.publish() fails e and e.message.contains("changed since this draft was built")
  })
}

test "saving the same answers again doesn't hold up a draft" {
  play(() => {
    class = answered_robotics()
    class.build()
    class.answer("cy", [30, 17, 16, 1], picks: ["di", "ann"])
    class.publish()
    expect class.lineup().status is :published
  })
}

test "a move needs a rerun, and a screen from before that can't publish it" {
  play(() => {
    class = answered_robotics()
    class.build()
    from_old_screen = class.publishing()
    class.pin(["ann", "di"], 0)
    expect class.publish() fails e and e.message.starts_with("You've moved someone")
    class.build()
    expect class.ida.send(from_old_screen) fails e and e.code == "changed_elsewhere"
    class.publish()
  })
}

test "if a student avoids their teammate just as the draft is published, only one succeeds" {
  play(() => {
    class = answered_robotics()
    class.build()
    (publishing, avoiding) = (class.publishing(), class.answering("bo", [1], avoid: ["ann"]))
    simulate(only: [], () => {
      succeeded = tasks.map_index(2, i => {
        reply = if i == 0 {
          class.ida.post_call(publishing)
        } else {
          class.student("bo").post_call(avoiding)
        }

        reply.status() == 200
      })

      expect succeeded[0] != succeeded[1]
      expect (class.lineup().status is :published) == class.answers_of("bo").avoid.is_empty()
    })
  })
}

test "a published class can't change until it's reopened" {
  play(() => {
    var class = answered_robotics()
    class.build()
    class.publish()
    (ida, ed) = (class.ida, joined("ed"))
    for call in [
      Server.drafts.build(class.id),
      Server.drafts.undo_rerun(class.id),
      Server.pins.add(class.id, []),
      Server.pins.remove(class.id, []),
      Server.roster.remove(class.id, class.id_of("bo")),
      Server.roster.replace_code(class.id),
    ] {
      expect ida.send(call) fails e and e.message.contains("published")
    }

    expect class.answer("bo", [50]) fails e and e.message.contains("published")
    expect class.leave("bo") fails e and e.message.contains("published")
    expect class.enroll("ed", ed) fails e and e.message.contains("published")

    class.reopen()
    expect class.lineup().status is :ready
    class.answer("bo", [50])
  })
}

test "nobody but its instructor can run a class, not even an admin" {
  play(() => {
    class = answered_robotics()
    class.build()
    for intruder in [class.student("ann"), invited("max", :instructor).0, signed_in("admin")] {
      posing = Sample { ..class, ida: intruder }
      expect posing.lineup() fails e and e.kind is :not_found
      expect posing.roster_names() fails e and e.kind is :not_found
      expect posing.pin(["ann"], 0) fails e and e.kind is :not_found
      for call in [
        class.publishing(),
        Server.drafts.build(class.id),
        Server.drafts.undo_rerun(class.id),
        Server.publishing.reopen(class.id),
        Server.publishing.revise(class.id),
        Server.roster.remove(class.id, class.id_of("bo")),
        Server.roster.replace_code(class.id),
      ] {
        expect intruder.send(call) fails e and e.kind is :not_found
      }
    }
  })
}
