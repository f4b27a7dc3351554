// Who is in a class, and how to let more students in.
import avatar { Avatar }
import browser
import icons { Icon }
import extra/data_table { DataTable }
import widgets/dialog
import ../../share/week
import ../../src/roster { Roster, RosterRow }
import ./copy_button { CopyButton }
import ./week_grid { WeekGrid }

// A class `is_open` until its teams are published, and while they're being revised.
pub view RosterPanel(id: Str, enrolled: Roster, is_open: Bool) {
  <div class="with-side">
    <div class="stack">
      if not enrolled.students.is_empty() { <Progress students={enrolled.students}/> }
      <StudentTable id={id} students={enrolled.students} is_open={is_open}/>
    </div>
    <div class="stack">
      if is_open {
        <InviteCard id={id} code={enrolled.code}/>
      } else {
        <p class="alert">
          "The teams are published. To add or remove a student, revise them or reopen the class, on the Teams tab."
        </p>
      }
      <FreeHours free={enrolled.free}/>
    </div>
  </div>
}

view Progress(students: [RosterRow]) {
  waiting = students.filter(student => student.free_hours == 0)
  answered = students.size - waiting.size

  <div class="card stack">
    <div class="row spread">
      <h2>"{answered} of {students.size} answered"</h2>
      if waiting.is_empty() {
        <a class="button primary" href="?tab=teams">
          "Go to teams" <Icon name={icons.arrow_right}/>
        </a>
      } else {
        <CopyButton
          label="Copy addresses to remind"
          text={waiting.map(student => student.email).join(", ")}
        />
      }
    </div>
    <progress
      aria-label="Students who have answered"
      value={answered}
      max={students.size}
    ></progress>
  </div>
}

view StudentTable(id: Str, students: List<RosterRow>, is_open: Bool) {
  live columns = [
    data_table.column("name", "Student", also_shows: ["email"]),
    data_table.column("free_hours", "Free hours", cell_class: "card-top"),
    data_table.actions_column("Remove"),
  ]
  live table = data_table.table(students, row => row.id, @columns, default_sort: "name")

  action remove(student: RosterRow) {
    skip if running

    detail = "Their answers will be deleted. They can join again while they have the class's code."
    if await dialog.confirm(
      "Remove {student.name}?",
      detail: detail,
      accept: "Remove",
      is_destructive: true,
    ) {
      await Server.roster.remove(id, student.id)
    }
  }

  <div class="card">
    <DataTable
      table={@table}
      label="Students"
      empty="Nobody has joined yet. Share the code or the link."
    >
      view cell(student, field) {
        match field {
          "name" => <div class="person">
            <Avatar name={student.name}/>
            <div><strong>{student.name}</strong><small>{student.email}</small></div>
          </div>
          "free_hours" => if student.free_hours == 0 {
            <span class="badge warning">"No answer yet"</span>
          } else {
            {student.free_hours.with_noun("hour", "hours")}
          }
          else => if is_open {
            <button
              class="ghost icon small"
              aria-label="Remove {student.name}"
              data-tip="Remove"
              on.click={remove(student)}
            >
              <Icon name={icons.user_minus}/>
            </button>
          }
        }
      }
    </DataTable>
  </div>
}

view InviteCard(id: Str, code: Str) {
  var origin = ""

  task read_origin { @origin = window.origin }

  action replace_code() {
    skip if running

    detail = "The old code and link will stop working. Students who have joined will stay."
    if await dialog.confirm("Replace the code?", detail: detail, accept: "Replace") {
      await Server.roster.replace_code(id)
    }
  }

  <div class="card stack">
    <h2>"Invite your students"</h2>
    <p class="class-code">{code}</p>
    <div class="row">
      <CopyButton label="Copy link" text="{@origin}/join/{code}"/>
      <button class="ghost" on.click={replace_code()}>"Replace code"</button>
    </div>
  </div>
}

view FreeHours(free: [Int]) {
  most = free.max() else 0

  if most == 0 { return }
  <div class="card stack">
    <h2>"How many are free"</h2>
    <WeekGrid>
      view cell(hour) {
        <span
          class="hour heat"
          role="img"
          aria-label="{week.describe(hour)}: {free[hour]} free"
          style.--heat="{free[hour] * 55 / most}%"
        >
          if free[hour] > 0 { "{free[hour]}" }
        </span>
      }
    </WeekGrid>
  </div>
}
