// Who is in a class, and how to let more students in.
import avatar { Avatar }
import browser
import icons { Icon }
import extra/data_table { DataTable }
import widgets/dialog
import ../../src/roster { Roster, RosterRow }
import ./copy_button { CopyButton }

pub view RosterPanel(id: Str, enrolled: Roster) {
  <div class="with-side">
    <StudentTable id={id} students={enrolled.students}/>
    <div class="stack">
      <InviteCard id={id} code={enrolled.code}/>
    </div>
  </div>
}

view StudentTable(id: Str, students: List<RosterRow>) {
  live columns = [
    data_table.column("name", "Student", also_shows: ["email"]),
    data_table.actions_column("Remove"),
  ]
  live table = data_table.table(students, row => row.id, @columns, default_sort: "name")

  action remove(student: RosterRow) {
    skip if running

    detail = "Their answers will be deleted. They can join again while they have the class's code."
    if await dialog.confirm(
      "Remove {student.name}?",
      detail: detail,
      accept: "Remove",
      is_destructive: true,
    ) {
      await Server.roster.remove(id, student.id)
    }
  }

  <div>
    <DataTable
      table={@table}
      label="Students"
      empty="Nobody has joined yet. Share the code or the link."
    >
      view cell(student, field) {
        match field {
          "name" => <div class="person">
            <Avatar name={student.name}/>
            <div><strong>{student.name}</strong><small>{student.email}</small></div>
          </div>
          else => <button
            class="ghost icon small"
            aria-label="Remove {student.name}"
            data-tip="Remove"
            on.click={remove(student)}
          >
            <Icon name={icons.user_minus}/>
          </button>
        }
      }
    </DataTable>
  </div>
}

view InviteCard(id: Str, code: Str) {
  var origin = window.origin

  action replace_code() {
    skip if running

    detail = "The old code and link will stop working. Students who have joined will stay."
    if await dialog.confirm("Replace the code?", detail: detail, accept: "Replace") {
      await Server.roster.replace_code(id)
    }
  }

  <div class="card stack">
    <h2>"Invite your students"</h2>
    <p class="class-code">{code}</p>
    <div class="row">
      <CopyButton label="Copy link" text="{@origin}/join/{code}"/>
      <button class="ghost" on.click={replace_code()}>"Replace code"</button>
    </div>
  </div>
}
