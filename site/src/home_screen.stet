// The first screen lists the classes that someone teaches or takes.
import icons { Icon }
import router
import widgets/dialog
import ../../src/classes { TaughtClass }
import ../../src/enrollment { TakenClass }
import ./layout { Shell }
import ./settings_forms { NewClassForm }

view HomeScreen() at "/" in Shell {
  live mine = await Server.classes.mine()
  var is_starting = false

  <header>
    <h1>"Your classes"</h1>
    if @mine.may_teach {
      <button class="primary" on.click={@is_starting = true}>
        <Icon name={icons.plus}/>"New class"
      </button>
    }
  </header>
  if @mine.teaching.is_empty() and @mine.taking.is_empty() {
    <p class="empty">
      if @mine.may_teach {
        "Start a class, and you'll get a code to give your students."
      } else {
        "You aren't in a class yet. Enter the code from your instructor below."
      }
    </p>
  }
  <ul class="cards">
    for class in @mine.teaching { <TaughtCard taught={class}/> }
    for class in @mine.taking { <TakenCard taken={class}/> }
  </ul>
  <div class="card stack short-form">
    <h2>"Join a class"</h2>
    <CodeForm/>
    if not @mine.may_teach {
      <p class="muted">"If you teach, ask this site's admin to make you an instructor."</p>
    }
  </div>
  if @is_starting {
    <dialog.Dialog aria-label="New class" on.close={@is_starting = false}>
      <NewClassForm on.close={@is_starting = false}/>
    </dialog.Dialog>
  }
}

view TaughtCard(taught: TaughtClass) {
  tab = if taught.stage is :collecting { "students" } else { "teams" }

  <li class="card class-card">
    <h2><a href="/teach/{taught.id}?tab={tab}">{taught.settings.title}</a></h2>
    <p class="muted">"You teach this · Teams of {taught.settings.sizes.describe()}"</p>
    match taught.stage {
      :collecting => <span class="badge">"{taught.answered} of {taught.students} answered"</span>
      :drafted => <span class="badge primary">"Draft in progress"</span>
      :published => <span class="badge success">"Published"</span>
      :being_revised => <span class="badge primary">"Being revised"</span>
    }
  </li>
}

view TakenCard(taken: TakenClass) {
  <li class="card class-card">
    <h2><a href="/classes/{taken.id}">{taken.title}</a></h2>
    <p class="muted">"{taken.instructor} · Teams of {taken.sizes.describe()}"</p>
    if taken.is_published {
      <span class="badge success">"Your team is ready"</span>
    } else if taken.has_answered and taken.is_being_revised {
      <span class="badge primary">"Teams are being revised"</span>
    } else if taken.has_answered {
      <span class="badge">"Waiting for teams"</span>
    } else {
      <span class="badge warning">"Your answers are needed"</span>
    }
  </li>
}

view CodeForm() {
  // Looking the class up first keeps a mistyped code in its field.
  action find(code: Text) {
    skip if running

    _ = await Server.enrollment.invitation(code)
    router.push("/join/{code.trim()}")
  }

  <form class="row" on.submit={find(form)}>
    <div>
      <input
        name="code"
        aria-label="Class code"
        placeholder="Class code"
        autocomplete="off"
        required
      />
    </div>
    <button>"Find class"</button>
  </form>
}
