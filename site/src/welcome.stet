// What a visitor sees, whichever address they came to.
import icons { Icon }
import router
import ./sign_in { SignInForm }

pub view Welcome() {
  <main class="welcome">
    <div class="stack">
      <p class="row">
        <span class="emblem"><Icon name={icons.shapes}/></span><strong>"Team Picks"</strong>
      </p>
      <h1>"Project teams, without picking sides"</h1>
      <ul class="stack wide-only">
        <Point title="Tick your free hours" detail="Every team has a time when all of it can meet.">
          <Icon name={icons.calendar_clock}/>
        </Point>
        <Point
          title="Name classmates in private"
          detail="Only you see whom you asked to join or avoid."
        >
          <Icon name={icons.eye_off}/>
        </Point>
        <Point
          title="Get a fair team"
          detail="Whoever has the fewest of their picks is helped first."
        >
          <Icon name={icons.heart_handshake}/>
        </Point>
      </ul>
    </div>
    <div class="stack">
      if router.segments().first() == "join" {
        <p class="alert primary sign-in">"Sign in or create an account to join your class."</p>
      }
      <SignInForm/>
    </div>
  </main>
}

// The child is its icon.
view Point(title: Str, detail: Str, children: view()) {
  <li class="person">
    <span class="emblem">children()</span>
    <div><strong>{title}</strong><span class="muted">{detail}</span></div>
  </li>
}
