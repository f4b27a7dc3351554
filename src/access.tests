import calls { Edit }
import server/access_test { Customer }
import server/scenarios { anonymous }
import server/two_worlds
import ../share/sizes { Sizes }
import ./account { joined, signed_in }
import ./classes
import ./drafts
import ./main { play }
import ./people { invited }
import ./pins
import ./sample { Sample, monday, morning, revised_robotics, rival_robotics, robotics, tuesday }

// This fails if a user can see or change what's another's, or use what's only for staff. It finds
// each export by itself.
test "each route keeps users apart" with scenarios {
  set_time_limit(5m)
  access_test.run(play, set_up_users, [
    :shared("/_calls/account/join"),
    :shared("/_calls/reset/*"),
    :shared_input("/_calls/enrollment/*", "code"),  // A class's code works for whoever has it.
  ])
}

// The test above lets a `:shared` route send anything. This one plays a scene twice, changing only
// a secret, and fails if any route then sends an outsider something different.
test "only staff can tell what a member's email address is" with scenarios {
  set_time_limit(5m)
  two_worlds.run(play, worlds => {
    (admin, (bo, _)) = (signed_in("admin"), invited("bo"))
    _ = worlds.secretly_either(
      owner: admin,
      outsiders: [bo, anonymous()],
      () => admin.post_call(Server.people.invite("Ann", "ann@example.com", :student)),
      () => admin.post_call(Server.people.invite("Ann", "amy@example.com", :student)),
    )
  })
}

test "while answers come in, nobody else can tell whom a student has named" with scenarios {
  set_time_limit(10m)
  two_worlds.run(play, worlds => {
    class = robotics(["ann", "bo", "cy"], sizes: Sizes { smallest: 2, largest: 3 })
    (ann, admin) = (class.student("ann"), signed_in("admin"))
    naming_both = class.answering("ann", [1], picks: ["cy"], avoid: ["bo"])
    naming_nobody = class.answering("ann", [1])
    _ = worlds.secretly_either(
      owner: ann,
      outsiders: [class.ida, class.student("bo"), admin],
      () => ann.post_call(naming_both),
      () => ann.post_call(naming_nobody),
    )

    class.answer("bo", [1], picks: ["ann"])

    // Cy hasn't answered, so there's no draft. The next test has one.
    expect class.build() fails e and e.message.starts_with("cy hasn't answered")
    expect class.pin(["ann", "bo"], 0) fails e and e.message == "Build a draft first."
  })
}

// The teams have to depend on whether a pair is kept apart, but not on which of the two asked.
test "drafts, pins and publishing don't tell anyone which of a pair avoids the other"
    with scenarios {
  set_time_limit(10m)
  two_worlds.run(play, worlds => {
    class = robotics(["ann", "bo", "cy", "di"])
    for pupil in class.pupils { class.answer(pupil.name, [1]) }

    (ann, bo) = (class.student("ann"), class.student("bo"))
    avoiding_bo = class.answering("ann", [1], avoid: ["bo"])
    avoiding_ann = class.answering("bo", [1], avoid: ["ann"])
    _ = worlds.secretly_either(
      owner: ann,
      outsiders: [class.ida, class.student("cy")],
      () => ann.post_call(avoiding_bo),
      () => bo.post_call(avoiding_ann),
    )

    class.build()
    class.pin(["ann", "bo"], 0)
    expect class.build() fails e and e.code == "found_none"
    class.pin(["bo"], 1)
    class.build()
    class.publish()
  })
}

// Everyone is pinned for each rerun, so the search has no choice that could show the list.
test "pinning a pair together, and unpinning them, doesn't show that one avoids the other"
    with scenarios {
  set_time_limit(10m)
  two_worlds.run(play, worlds => {
    class = pinned_robotics()
    ann = class.student("ann")
    avoiding_cy = class.answering("ann", [1, 2], avoid: ["cy"])
    avoiding_nobody = class.answering("ann", [1, 2])
    _ = worlds.secretly_either(
      owner: ann,
      outsiders: [class.ida, class.student("cy")],
      () => ann.post_call(avoiding_cy),
      () => ann.post_call(avoiding_nobody),
    )

    class.build()
    class.pin(["ann", "cy"], 0)
    expect class.teams() == ["ann bo cy", "di"]
    class.pin(["bo"], 1)
    expect class.teams() == ["ann cy", "bo di"]
    expect class.publish() fails e and e.message.starts_with("You've moved someone")
    class.unpin(["bo", "cy"])
    expect class.teams() == ["ann bo", "cy di"]
    class.publish()
  })
}

// The proofs list their exports by hand. This finds every route, and so one that's added later.
test "once everyone is pinned, no rerun and no published team tells anyone about a pick"
    with scenarios {
  set_time_limit(10m)
  two_worlds.run(play, worlds => {
    class = rival_robotics()
    class.build()
    class.pin(["ann", "cy"], 0)
    class.pin(["bo", "di"], 1)
    cy = class.student("cy")
    picking_teammate = class.answering("cy", morning, picks: ["ann"])
    picking_others = class.answering("cy", morning, picks: ["bo", "di"])
    _ = worlds.secretly_either(
      owner: cy,
      outsiders: [class.ida, class.student("ann")],
      () => cy.post_call(picking_teammate),
      () => cy.post_call(picking_others),
    )

    class.build()
    class.publish()
  })
}

// Everyone is free at the same hour. Ann and Bo are pinned to one team, and Cy and Di to the other.
fn pinned_robotics() -> Sample {
  class = robotics(["ann", "bo", "cy", "di"])
  pin_in_pairs(class)
  class
}

fn pin_in_pairs(class: Sample) {
  for pupil in class.pupils { class.answer(pupil.name, [1]) }

  class.build()
  class.pin(["ann", "bo"], 0)
  class.pin(["cy", "di"], 1)
}

test "only its instructor can tell what's in a draft" with scenarios {
  set_time_limit(10m)
  two_worlds.run(play, worlds => {
    class = pinned_robotics()
    _ = worlds.secretly_either(
      owner: class.ida,
      outsiders: [class.student("ann"), signed_in("admin")],
      () => class.ida.post_call(Server.drafts.build(class.id)),
      () => {
        class.pin(["cy"], 0)
        class.pin(["bo"], 1)
        class.ida.post_call(Server.drafts.build(class.id))
      },
    )
  })
}

test "a revision doesn't tell anyone which of two teammates avoids the other" with scenarios {
  set_time_limit(10m)
  two_worlds.run(play, worlds => {
    class = revised_robotics()
    (ann, bo) = (class.student("ann"), class.student("bo"))
    avoiding_bo = class.answering("ann", [monday, tuesday], avoid: ["bo"])
    avoiding_ann = class.answering("bo", [monday, tuesday], avoid: ["ann"])
    _ = worlds.secretly_either(
      owner: ann,
      outsiders: [class.ida, class.student("cy")],
      () => ann.post_call(avoiding_bo),
      () => bo.post_call(avoiding_ann),
    )

    class.build()
    class.publish()
  })
}

test "only its instructor can tell what's in a revision's draft" with scenarios {
  set_time_limit(10m)
  two_worlds.run(play, worlds => {
    class = revised_robotics()
    _ = worlds.secretly_either(
      owner: class.ida,
      outsiders: [class.student("ann")],
      () => class.ida.post_call(Server.drafts.build(class.id)),
      () => {
        class.pin(["ann"], 1)
        class.ida.post_call(Server.drafts.build(class.id))
      },
    )
  })
}

test "nobody else can tell that a revision's rerun was undone" with scenarios {
  set_time_limit(10m)
  two_worlds.run(play, worlds => {
    class = revised_robotics()
    class.pin(["ann"], 1)
    class.build()
    _ = worlds.secretly_either(
      owner: class.ida,
      outsiders: [class.student("ann")],
      () => class.ida.post_call(Server.drafts.undo_rerun(class.id)),
      () => class.ida.post_call(Server.pins.add(class.id, [])),
    )
  })
}

// Signing in is left out, since the test would hand Ann both Di's address and her password.
test "a student can't tell the email address of someone on another team" with scenarios {
  set_time_limit(10m)
  two_worlds.run(
    play,
    worlds => {
      var class = robotics(["ann", "bo", "cy"])
      admin = signed_in("admin")
      var account = "di"
      _ = worlds.secretly_either(
        owner: class.student("cy"),
        outsiders: [class.student("ann")],
        () => admin.post_call(Server.people.invite("di", "di@example.com", :student)),
        () => {
          account = "do"
          admin.post_call(Server.people.invite("di", "do@example.com", :student))
        },
      )

      class.enroll("di", invited(account).0)
      pin_in_pairs(class)
      class.build()

      // The test can't make up this call by itself, since a published class refuses it.
      settings = class.ida.send(Server.classes.get(class.id)).settings
      _ = class.ida.send(Server.classes.update(class.id, Edit.of(settings, settings)))
      class.publish()
    },
    except: ["POST /_calls/account/sign_in"],
  )
}

// List what a lower role may use after `except`, so that a route that's added later is refused too.
const only_for_admins = """
  /_calls/people/* except /_calls/people/list /_calls/people/invite /_calls/people/withdraw
  /_calls/people/set_disabled
  """

// This is called for each of two users, on one server. If the test can't make an export work, it
// prints a line to add here, and a release waits for that.
fn set_up_users(name: Str) -> Customer {
  (user, signed_out, admin) = (joined(name), joined("old-{name}"), signed_in("admin"))
  expect signed_out.post("/_calls/sign_out", "").status() == 204
  ((clerk, _), (leaver, leaver_id)) =
    (invited("clerk-{name}", :staff), invited("left-{name}", :staff))
  (teacher, _) = invited("teacher-{name}", :instructor)
  var class = Sample.taught_by(teacher, "Class of {name}", Sizes { smallest: 2, largest: 3 })
  class.enroll(name, user)
  class.enroll("friend-{name}", joined("friend-{name}"))
  class.answer(name, [1], picks: ["friend-{name}"])
  class.answer("friend-{name}", [1])
  class.build()
  class.publish()
  class.reopen()
  class.publish()
  class.revise()
  Customer {
    people: [teacher, user, class.student("friend-{name}")],
    staff: [copy admin, copy clerk],
    staff_only: ["/_calls/people/*"],
    refused: [(signed_out, "/_calls/account/my_name"), (clerk, only_for_admins)],
    leavers: [(leaver, admin.new_call(Server.people.set_disabled(leaver_id, true)))],
  }
}
