// A class, as one of its students sees it.
import router
import widgets/dialog
import ../../src/answers
import ../../src/enrollment
import ./answers_form { AnswersForm }
import ./layout { Shell }

view ClassScreen(id: Text) at "/classes/{id}" in Shell {
  live class = await Server.enrollment.get(id)
  live sheet = await Server.answers.mine(id)

  action leave() {
    skip if running

    detail = "Your answers will be deleted, and you won't be put on a team."
    if await dialog.confirm(
      "Leave {@class.title}?",
      detail: detail,
      accept: "Leave",
      is_destructive: true,
    ) {
      await Server.enrollment.leave(id)
      router.push("/")
    }
  }

  <title>{@class.title}</title>
  <header>
    <hgroup>
      <h1>{@class.title}</h1>
      <p>"{@class.instructor} · Teams of {@class.sizes.describe()}"</p>
    </hgroup>
    <button class="ghost" on.click={leave()}>"Leave class"</button>
  </header>
  <AnswersForm id={id} sheet={@sheet}/>
}
