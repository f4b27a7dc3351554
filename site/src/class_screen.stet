// A class, as one of its students sees it.
import locale
import router
import widgets/dialog
import ../../src/answers { Classmate }
import ../../src/enrollment
import ../../src/teams
import ./answers_form { AnswersForm }
import ./layout { Shell }
import ./published_teams { MyTeam, RevisedBadge, TeamCards }
import ./unsaved_answers { Held }

view ClassScreen(id: Text) at "/classes/{id}" in Shell {
  live class = await Server.enrollment.get(id)
  live sheet = await Server.answers.mine(id)
  live published = await Server.teams.published(id)

  // This outlasts the form, which goes when the teams are published.
  var unsaved: Held? = none

  action leave() {
    skip if running

    detail = "Your answers will be deleted, and you won't be put on a team."
    if await dialog.confirm(
      "Leave {@class.title}?",
      detail: detail,
      accept: "Leave",
      is_destructive: true,
    ) {
      await Server.enrollment.leave(id)
      router.push("/")
    }
  }

  <title>{@class.title}</title>
  <header>
    <hgroup>
      <h1>{@class.title}</h1>
      <p>"{@class.instructor} · Teams of {@class.sizes.describe()}"</p>
    </hgroup>
  </header>
  if @class.is_being_revised {
    <RevisionNotice has_team={@published.any(team => team.is_mine)} classmates={@sheet.classmates}/>
  }
  if @class.is_published and @unsaved is some(held) and held.was_lost(@sheet.answers) {
    <p class="alert warning" role="alert">
      "The teams were published before you saved, so your unsaved changes weren't used."
    </p>
  }
  for team in @published {
    if team.has_changed {
      <p class="alert primary" role="status">"Your team changed when the teams were revised."</p>
    }
    if team.is_mine {
      <MyTeam team={team} is_being_revised={@class.is_being_revised}/>
    }
  }
  if not @class.is_published {
    <AnswersForm
      id={id}
      sheet={@sheet}
      is_being_revised={@class.is_being_revised}
      on.unsaved={@unsaved = value}
    />
    <p class="muted">
      "Not taking this class? " <button class="link" on.click={leave()}>"Leave class"</button>
    </p>
  }
  if not @published.is_empty() {
    <div class="row">
      <h2>"All teams"</h2>
      if @class.is_being_revised { <RevisedBadge/> }
    </div>
    <TeamCards teams={@published}/>
  }
}

view RevisionNotice(has_team: Bool, classmates: [Classmate]) {
  newcomers = classmates.filter(it => it.is_newcomer).map(it => it.name).sorted()

  <div class="card stack revision">
    <hgroup>
      <h2>"The teams are being revised"</h2>
      <p>
        "They stay as they are until your instructor publishes again. Until then you can change your answers below."
      </p>
    </hgroup>
    if not has_team { <p class="alert warning">"You have no team yet."</p> }
    if not newcomers.is_empty() {
      <p class="alert">
        "Joined since the teams were published: {locale.list(newcomers)}. You can pick or avoid them."
      </p>
    }
  </div>
}
