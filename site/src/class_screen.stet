// A class, as one of its students sees it.
import router
import widgets/dialog
import ../../src/answers
import ../../src/enrollment
import ../../src/teams
import ./answers_form { AnswersForm }
import ./layout { Shell }
import ./published_teams { MyTeam, TeamCards }

view ClassScreen(id: Text) at "/classes/{id}" in Shell {
  live class = await Server.enrollment.get(id)
  live sheet = await Server.answers.mine(id)
  live published = await Server.teams.published(id)

  action leave() {
    skip if running

    detail = "Your answers will be deleted, and you won't be put on a team."
    if await dialog.confirm(
      "Leave {@class.title}?",
      detail: detail,
      accept: "Leave",
      is_destructive: true,
    ) {
      await Server.enrollment.leave(id)
      router.push("/")
    }
  }

  <title>{@class.title}</title>
  <header>
    <hgroup>
      <h1>{@class.title}</h1>
      <p>"{@class.instructor} · Teams of {@class.sizes.describe()}"</p>
    </hgroup>
  </header>
  if @published.is_empty() {
    <AnswersForm id={id} sheet={@sheet}/>
    <p class="muted">
      "Not taking this class? " <button class="link" on.click={leave()}>"Leave class"</button>
    </p>
  } else {
    for place, team in @published key place {
      if team.is_mine { <MyTeam place={place} team={team}/> }
    }
    <h2>"All teams"</h2>
    <TeamCards teams={@published}/>
  }
}
