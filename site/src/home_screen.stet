// The first screen lists the classes that someone teaches or takes.
import icons { Icon }
import widgets/dialog
import ../../src/classes { ListedClass }
import ./layout { Shell }
import ./settings_forms { NewClassForm }

view HomeScreen() at "/" in Shell {
  live mine = await Server.classes.mine()
  var is_starting = false

  <header>
    <h1>"Your classes"</h1>
    if @mine.may_teach {
      <button class="primary" on.click={@is_starting = true}>
        <Icon name={icons.plus}/>"New class"
      </button>
    }
  </header>
  if @mine.teaching.is_empty() {
    <p class="empty">"You have no classes yet."</p>
  }
  <ul class="cards">
    for class in @mine.teaching { <ClassCard listed={class}/> }
  </ul>
  if @is_starting {
    <dialog.Dialog aria-label="New class" on.close={@is_starting = false}>
      <NewClassForm on.close={@is_starting = false}/>
    </dialog.Dialog>
  }
}

view ClassCard(listed: ListedClass) {
  <li class="card class-card">
    <h2>{listed.title}</h2>
    <p class="muted">"Teams of {listed.sizes.describe()}"</p>
  </li>
}
