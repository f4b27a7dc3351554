// Tells the instructor that a revision is under way, and shows them the published teams.
import icons { Icon }
import ../../src/teams { Team }
import ./published_teams { TeamCards }
import ./publishing_buttons { ReopenButton }

pub view RevisionBanner(id: Str, published: [Team]) {
  var is_shown = false

  <div class="card row banner revision">
    <span class="emblem"><Icon name={icons.pencil}/></span>
    <hgroup>
      <h2>"Being revised"</h2>
      <p>
        "Students still see the published teams, and can join, leave or change their answers until you publish again."
      </p>
    </hgroup>
    <div class="row">
      <ReopenButton id={id} is_being_revised={true}/>
      <button aria-expanded={@is_shown} on.click={@is_shown = not @is_shown}>
        if @is_shown { "Hide published teams" } else { "Show published teams" }
      </button>
    </div>
  </div>
  if @is_shown { <TeamCards teams={published}/> }
}
