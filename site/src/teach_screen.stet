// A class, as its instructor sees it.
import widgets/tabs
import ../../src/board
import ../../src/classes
import ../../src/roster
import ./layout { Shell }
import ./roster_panel { RosterPanel }
import ./settings_panel { SettingsPanel }
import ./teams_panel { TeamsPanel }

table Tab  | label: Str {
  students | "Students"
  teams    | "Teams"
  settings | "Settings"
}

view TeachScreen(id: Text, edit tab: Tab = :students) at "/teach/{id}" in Shell {
  live class = await Server.classes.get(id)
  live enrolled = await Server.roster.get(id)
  live shown = await Server.board.get(id)

  <title>{@class.settings.title}</title>
  <header>
    <hgroup>
      <h1>{@class.settings.title}</h1>
      <p>
        "{@class.students.with_noun("student", "students")} · Teams of {@class.settings.sizes.describe()}"
      </p>
    </hgroup>
  </header>
  <tabs.Tabs
    id="class"
    aria-label="This class"
    items={Tab.all}
    selected={@tab}
    on.select={@tab = value}
  >
    view label(choice) { {choice.label} }
  </tabs.Tabs>
  <tabs.Panel id="class" class="stack">
    match @tab {
      :students => <RosterPanel
        id={id}
        enrolled={@enrolled}
        is_open={@class.stage is not :published}
      />
      :teams => <TeamsPanel
        id={id}
        shown={@shown}
        sizes={@class.settings.sizes}
        is_being_revised={@class.stage is :being_revised}
      />
      :settings => <SettingsPanel taught={@class}/>
    }
  </tabs.Panel>
}
