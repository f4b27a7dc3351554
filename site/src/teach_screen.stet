// A class, as its instructor sees it.
import ../../src/classes
import ./layout { Shell }
import ./roster_panel { RosterPanel }
import ../../src/roster

view TeachScreen(id: Text) at "/teach/{id}" in Shell {
  live class = await Server.classes.get(id)
  live enrolled = await Server.roster.get(id)

  <title>{@class.settings.title}</title>
  <header>
    <hgroup>
      <h1>{@class.settings.title}</h1>
      <p>
        "{@class.students.with_noun("student", "students")} · Teams of {@class.settings.sizes.describe()}"
      </p>
    </hgroup>
  </header>
  <RosterPanel id={id} enrolled={@enrolled}/>
}
