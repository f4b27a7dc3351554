// The class that most scenes start from.
import calls { Edit, ExportCall, Seen }
import server/scenarios { TestClient }
import ../share/sizes { Sizes }
import ../share/week { Hour }
import ./account { joined }
import ./answers { Answers }
import ./board { Lineup }
import ./classes { start_class }
import ./drafts
import ./enrollment
import ./people { invited }
import ./pins { Pin }
import ./publishing
import ./roster

pub data Pupil { name: Text, id: Text, client: TestClient }

pub data Sample { id: Text, code: Text, ida: TestClient, pupils: List<Pupil> = [] }

// Ida teaches Robotics, in pairs unless the scene says otherwise, and these students have joined.
pub fn robotics(names: [Str], sizes: Sizes = Sizes { smallest: 2, largest: 2 }) -> Sample {
  var class = Sample.taught_by(invited("ida", :instructor).0, "Robotics", sizes)
  for name in names { class.enroll(name, joined(name)) }

  class
}

// Everyone is free on Monday at 9 am. Ann avoids Cy, and the best pairs are Ann with Bo, and Cy
// with Di.
pub fn answered_robotics() -> Sample {
  class = robotics(["ann", "bo", "cy", "di"])
  class.answer("ann", [1, 2, 3], picks: ["bo"], avoid: ["cy"])
  class.answer("bo", [1, 2, 16])
  class.answer("cy", [1, 16, 17, 30], picks: ["ann", "di"])
  class.answer("di", [1, 16, 17, 18, 30], picks: ["ann", "bo"])
  class
}

// Monday from 9 am to noon, and from 11 am to 2 pm.
pub const morning: List<Hour> = [1, 2, 3]
pub const midday: List<Hour> = [3, 4, 5]

// Ann and Bo both pick Cy. Ann picks Bo too, but he avoids her. The hours suit Ann with Cy, and Bo
// with Di.
pub fn rival_robotics() -> Sample {
  class = robotics(["ann", "bo", "cy", "di"])
  class.answer("ann", morning, picks: ["bo", "cy"])
  class.answer("bo", midday, picks: ["cy"], avoid: ["ann"])
  class.answer("cy", morning)
  class.answer("di", midday)
  class
}

pub fn Sample.taught_by(ida: TestClient, title: Str, sizes: Sizes) -> Sample {
  id = start_class(ida, title, sizes)
  Sample { id, code: ida.send(Server.roster.get(id)).code, ida }
}

pub fn Sample.enroll(edit self, name: Str, client: TestClient) {
  _ = client.send(Server.enrollment.join(@code, name))
  row = @ida.send(Server.roster.get(@id)).students.first_where(it => it.name == name)
    else panic("not listed")
  @pupils.push(Pupil { name, id: row.id, client })
}

fn Sample.pupil(self, name: Str) -> Pupil {
  @pupils.first_where(it => it.name == name) else panic("no such student")
}

pub fn Sample.student(self, name: Str) -> TestClient { @pupil(name).client }

pub fn Sample.id_of(self, name: Str) -> Text { @pupil(name).id }

pub fn Sample.roster_names(self) -> List<Text> {
  @ida.send(Server.roster.get(@id)).students.map(it => it.name).sorted()
}

pub fn Sample.answers_of(self, name: Str) -> Answers {
  @student(name).send(Server.answers.mine(@id)).answers
}

// The call that would replace this student's answers.
pub fn Sample.answering(
  self,
  name: Str,
  hours: List<Hour>,
  picks: [Str] = [],
  avoid: [Str] = [],
) -> ExportCall<Answers> {
  given = Answers { hours, picks: picks.map(it => @id_of(it)), avoid: avoid.map(it => @id_of(it)) }
  Server.answers.save(@id, Edit.of(@answers_of(name), given))
}

pub fn Sample.answer(self, name: Str, hours: List<Hour>, picks: [Str] = [], avoid: [Str] = []) {
  _ = @student(name).send(@answering(name, hours, picks: picks, avoid: avoid))
}

pub fn Sample.build(self) { @ida.send(Server.drafts.build(@id)) }

pub fn Sample.pin(self, names: [Str], team: Int) {
  @ida.send(Server.pins.add(@id, names.map(name => Pin { student_id: @id_of(name), team })))
}

pub fn Sample.pin_everyone(self) {
  for team in @lineup().teams { @pin(team.seats.map(seat => seat.name[..]), team.place) }
}

pub fn Sample.lineup(self) -> Lineup {
  @ida.send(Server.board.get(@id)).lineup else panic("there's no draft")
}

// Each team's names, as in "ann bo".
pub fn Sample.teams(self) -> List<Text> {
  @lineup().teams.map(team => team.seats.map(seat => seat.name).sorted().join(" "))
}

// The call that would publish the draft as it is now.
pub fn Sample.publishing(self) -> ExportCall<()> {
  Server.publishing.publish(@id, Seen.of(@lineup()))
}

pub fn Sample.publish(self) { @ida.send(@publishing()) }
