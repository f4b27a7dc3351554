// Where an instructor edits or deletes a class.
import calls
import router
import widgets/dialog
import ../../src/classes { TaughtClass }
import ./settings_forms { SettingsForm }

pub view SettingsPanel(taught: TaughtClass) {
  live decision = calls.deciding_on(taught)

  action delete() {
    skip if running

    detail = "This can't be undone."
    if await dialog.confirm(
      "Delete {taught.settings.title}?",
      detail: detail,
      accept: "Delete",
      is_destructive: true,
    ) {
      await Server.classes.delete(@decision.seen)
      router.push("/")
    }
  }

  if taught.stage is :published {
    <p class="alert short-form">
      "The teams are published. To change the title or the size limits, revise them or reopen the class, on the Teams tab."
    </p>
  } else {
    <SettingsForm id={taught.id} settings={taught.settings}/>
  }
  <div class="card stack short-form">
    <hgroup>
      <h2>"Finished with this class?"</h2>
      <p>"Deleting it removes its teams, and every student's answers."</p>
    </hgroup>
    <div class="row"><button class="danger" on.click={delete()}>"Delete class"</button></div>
  </div>
}
