// The forms for a class's title and size limits.
import editing { Draft }
import router
import widgets/toasts
import ../../src/classes { Settings }
import ./layout { Field }

pub view NewClassForm(on.close) {
  var draft = Draft<Settings>.blank()

  <form
    edits={edit @draft}
    key={1}
    on.submit={
      id = await Server.classes.start(form)
      router.push("/teach/{id}")
    }
  >
    <h2>"New class"</h2>
    <SettingsFields settings={edit @draft}/>
    <footer>
      <button class="primary">"Start the class"</button>
      <button type="button" on.click={on.close()}>"Cancel"</button>
    </footer>
  </form>
}

pub view SettingsForm(id: Str, settings: Settings) {
  var draft = Draft.of(settings)

  <form
    class="card short-form"
    edits={edit @draft}
    key={id}
    on.submit={
      await Server.classes.update(id, form)
      toasts.show("The settings are saved.", kind: :success)
    }
  >
    <SettingsFields settings={edit @draft}/>
    <footer><button class="primary">"Save settings"</button></footer>
  </form>
}

view SettingsFields(edit settings: Draft<Settings>) {
  <Field label="Title" value={edit @settings.title} required/>
  <div class="pair">
    <Field label="Smallest team" type="number" value={edit @settings.sizes.smallest} required/>
    <Field label="Largest team" type="number" value={edit @settings.sizes.largest} required/>
  </div>
}
