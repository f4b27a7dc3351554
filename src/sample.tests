// The class that most scenes start from.
import calls { Edit, ExportCall, Seen }
import server/scenarios { TestClient }
import ../share/sizes { Sizes }
import ../share/week { Hour }
import ./account { joined }
import ./answers { Answers }
import ./board { Lineup }
import ./classes { start_class }
import ./drafts
import ./enrollment
import ./people { invited }
import ./pins { Pin }
import ./publishing
import ./roster
import ./teams

pub data Pupil { name: Text, id: Text, client: TestClient }

pub data Sample { id: Text, code: Text, ida: TestClient, pupils: List<Pupil> = [] }

// Ida teaches Robotics, in pairs unless the scene says otherwise, and these students have joined.
pub fn robotics(names: [Str], sizes: Sizes = Sizes { smallest: 2, largest: 2 }) -> Sample {
  var class = Sample.taught_by(invited("ida", :instructor).0, "Robotics", sizes)
  for name in names { class.enroll(name, joined(name)) }

  class
}

// Everyone is free on Monday at 9 am. Ann avoids Cy, and the best pairs are Ann with Bo, and Cy
// with Di.
pub fn answered_robotics() -> Sample {
  class = robotics(["ann", "bo", "cy", "di"])
  class.answer("ann", [1, 2, 3], picks: ["bo"], avoid: ["cy"])
  class.answer("bo", [1, 2, 16])
  class.answer("cy", [1, 16, 17, 30], picks: ["ann", "di"])
  class.answer("di", [1, 16, 17, 18, 30], picks: ["ann", "bo"])
  class
}

// Monday from 9 am to noon, and from 11 am to 2 pm.
pub const morning: List<Hour> = [1, 2, 3]
pub const midday: List<Hour> = [3, 4, 5]

// Ann and Bo both pick Cy. Ann picks Bo too, but he avoids her. The hours suit Ann with Cy, and Bo
// with Di.
pub fn rival_robotics() -> Sample {
  class = robotics(["ann", "bo", "cy", "di"])
  class.answer("ann", morning, picks: ["bo", "cy"])
  class.answer("bo", midday, picks: ["cy"], avoid: ["ann"])
  class.answer("cy", morning)
  class.answer("di", midday)
  class
}

// Each day's hour from 9 am.
pub const monday: Hour = 1
pub const tuesday: Hour = 15
pub const wednesday: Hour = 29
pub const thursday: Hour = 43
pub const friday: Hour = 57

// Teams are of 2 to 3. Team 1 is Ann and Bo, Team 2 is Cy and Di, and Team 3 is Ed and Flo. Each
// can meet on Monday and on one day of its own. There are no lists, and no pins but those given.
pub fn published_robotics(pinned: [Str] = []) -> Sample {
  names = ["ann", "bo", "cy", "di", "ed", "flo"]
  class = robotics(names)
  for i, name in names {
    class.answer(name, [monday, [tuesday, wednesday, thursday][i / 2]])
  }

  class.build()
  for team in 0..3 { class.pin(names[2 * team..2 * team + 2], team) }

  class.set_sizes(Sizes { smallest: 2, largest: 3 })
  class.build()
  class.unpin(names.filter(name => not pinned.has(name)))
  class.publish()
  class
}

// What `Sample.published_teams` gives for that class.
pub const as_published: List<Text> = [
  "1: ann bo, Mon Tue", "2: cy di, Mon Wed", "3: ed flo, Mon Thu",
]

pub fn revised_robotics() -> Sample {
  class = published_robotics()
  class.revise()
  class
}

// Ann and Bo pick each other, and so do Cy and Di. Ann avoids Di. The draft has Ann and Cy on Team
// 1, Bo and Di on Team 2, and no pins.
pub fn mismatched_robotics() -> Sample {
  class = robotics(["ann", "bo", "cy", "di"])
  class.answer("ann", [monday], picks: ["bo"], avoid: ["di"])
  class.answer("bo", [monday], picks: ["ann"])
  class.answer("cy", [monday], picks: ["di"])
  class.answer("di", [monday], picks: ["cy"])
  class.build()
  class.pin(["ann", "cy"], 0)
  class.build()
  class.unpin(["ann", "cy"])
  class
}

pub fn Sample.taught_by(ida: TestClient, title: Str, sizes: Sizes) -> Sample {
  id = start_class(ida, title, sizes)
  Sample { id, code: ida.send(Server.roster.get(id)).code, ida }
}

pub fn Sample.enroll(edit self, name: Str, client: TestClient) {
  _ = client.send(Server.enrollment.join(@code, name))
  row = @ida.send(Server.roster.get(@id)).students.first_where(it => it.name == name)
    else panic("not listed")
  @pupils.push(Pupil { name, id: row.id, client })
}

pub fn Sample.leave(self, name: Str) { @student(name).send(Server.enrollment.leave(@id)) }

// A student who has left, or was removed, comes back with the class's first code.
pub fn Sample.rejoin(self, name: Str) {
  _ = @student(name).send(Server.enrollment.join(@code, name))
}

fn Sample.pupil(self, name: Str) -> Pupil {
  @pupils.first_where(it => it.name == name) else panic("no such student")
}

pub fn Sample.student(self, name: Str) -> TestClient { @pupil(name).client }

pub fn Sample.id_of(self, name: Str) -> Text { @pupil(name).id }

pub fn Sample.roster_names(self) -> List<Text> {
  @ida.send(Server.roster.get(@id)).students.map(it => it.name).sorted()
}

pub fn Sample.answers_of(self, name: Str) -> Answers {
  @student(name).send(Server.answers.mine(@id)).answers
}

// The call that would replace this student's answers.
pub fn Sample.answering(
  self,
  name: Str,
  hours: List<Hour>,
  picks: [Str] = [],
  avoid: [Str] = [],
) -> ExportCall<Answers> {
  given = Answers { hours, picks: picks.map(it => @id_of(it)), avoid: avoid.map(it => @id_of(it)) }
  Server.answers.save(@id, Edit.of(@answers_of(name), given))
}

pub fn Sample.answer(self, name: Str, hours: List<Hour>, picks: [Str] = [], avoid: [Str] = []) {
  _ = @student(name).send(@answering(name, hours, picks: picks, avoid: avoid))
}

pub fn Sample.build(self) { @ida.send(Server.drafts.build(@id)) }

pub fn Sample.undo(self) { @ida.send(Server.drafts.undo_rerun(@id)) }

pub fn Sample.can_undo(self) -> Bool { @ida.send(Server.board.get(@id)).can_undo }

pub fn Sample.unpin(self, names: [Str]) {
  @ida.send(Server.pins.remove(@id, names.map(name => @id_of(name))))
}

pub fn Sample.pin(self, names: [Str], team: Int) {
  @ida.send(Server.pins.add(@id, names.map(name => Pin { student_id: @id_of(name), team })))
}

pub fn Sample.pin_everyone(self) {
  for team in @lineup().teams { @pin(team.seats.map(seat => seat.name[..]), team.place) }
}

pub fn Sample.lineup(self) -> Lineup {
  @ida.send(Server.board.get(@id)).lineup else panic("there's no draft")
}

// Each team's names, as in "ann bo".
pub fn Sample.teams(self) -> List<Text> {
  @lineup().teams.map(team => team.seats.map(seat => seat.name).sorted().join(" "))
}

// The call that would publish the draft as it is now.
pub fn Sample.publishing(self) -> ExportCall<()> {
  Server.publishing.publish(@id, Seen.of(@lineup()))
}

pub fn Sample.publish(self) { @ida.send(@publishing()) }

pub fn Sample.revise(self) { @ida.send(Server.publishing.revise(@id)) }

pub fn Sample.reopen(self) { @ida.send(Server.publishing.reopen(@id)) }

pub fn Sample.remove(self, name: Str) { @ida.send(Server.roster.remove(@id, @id_of(name))) }

pub fn Sample.set_sizes(self, sizes: Sizes) {
  was = @ida.send(Server.classes.get(@id)).settings
  _ = @ida.send(Server.classes.update(@id, Edit.of(was, classes.Settings { ..was, sizes })))
}

// The teams that this student is sent, as in "1: ann bo, Mon Tue".
pub fn Sample.published_teams(self, name: Str) -> List<Text> {
  @student(name).send(Server.teams.published(@id)).map(team => {
    days = team.hours.map(hour => week.day_names[week.day_of(hour)])
    "{team.place + 1}: {team.members.map(it => it.name).join(" ")}, {days.join(" ")}"
  })
}

// Reruns the draft. Returns the reply's bytes, and those of all that the instructor can then ask
// for.
pub fn Sample.sent_after_rerun(self) -> List<Text> {
  replies = [
    @ida.post_call(Server.drafts.build(@id)),
    @ida.post_call(Server.board.get(@id)),
    @ida.post_call(Server.roster.get(@id)),
    @ida.post_call(Server.classes.get(@id)),
    @ida.post_call(Server.classes.mine()),
  ]

  expect replies.all(reply => reply.status() == 200)
  replies.map(reply => reply.body)
}
