// A class, as one of its students sees it.
import router
import widgets/dialog
import ../../src/answers { Answers }
import ../../src/enrollment
import ../../src/teams
import ./answers_form { AnswersForm }
import ./layout { Shell }
import ./published_teams { MyTeam, TeamCards }

view ClassScreen(id: Text) at "/classes/{id}" in Shell {
  live class = await Server.enrollment.get(id)
  live sheet = await Server.answers.mine(id)
  live published = await Server.teams.published(id)

  // This outlasts the form, which goes when the teams are published.
  var unsaved: Answers? = none

  action leave() {
    skip if running

    detail = "Your answers will be deleted, and you won't be put on a team."
    if await dialog.confirm(
      "Leave {@class.title}?",
      detail: detail,
      accept: "Leave",
      is_destructive: true,
    ) {
      await Server.enrollment.leave(id)
      router.push("/")
    }
  }

  <title>{@class.title}</title>
  <header>
    <hgroup>
      <h1>{@class.title}</h1>
      <p>"{@class.instructor} · Teams of {@class.sizes.describe()}"</p>
    </hgroup>
  </header>
  if @published.is_empty() {
    <AnswersForm id={id} sheet={@sheet} on.unsaved={@unsaved = value}/>
    <p class="muted">
      "Not taking this class? " <button class="link" on.click={leave()}>"Leave class"</button>
    </p>
  } else {
    // A save may have got through just before, with the form yet to hear of it.
    if @unsaved is some(typed) and not say_the_same(typed, @sheet.answers) {
      <p class="alert warning" role="alert">
        "The teams were published before you saved, so your unsaved changes weren't used."
      </p>
    }
    for team in @published {
      if team.is_mine { <MyTeam team={team}/> }
    }
    <h2>"All teams"</h2>
    <TeamCards teams={@published}/>
  }
}

fn say_the_same(one: Answers, other: Answers) -> Bool {
  one.hours.sorted() == other.hours.sorted()
    and one.picks.sorted() == other.picks.sorted()
    and one.avoid.sorted() == other.avoid.sorted()
}
