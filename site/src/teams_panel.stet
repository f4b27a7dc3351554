// Where the instructor builds a draft, reruns it or undoes that, publishes it and revises it.
import browser
import calls
import icons { Icon }
import locale
import widgets/dialog
import widgets/toasts
import ../../share/sizes { Sizes }
import ../../src/board { Board, BoardTeam, Lineup, Status }
import ../../src/changes { Changes }
import ../../src/drafts
import ../../src/publishing
import ../../src/teams { Member, Team }
import ./changes_card { ChangesCard }
import ./draft_board { DraftBoard, PinAllButtons }
import ./published_teams { TeamCards }
import ./teams_sheet

pub view TeamsPanel(id: Str, shown: Board, sizes: Sizes) {
  if shown.lineup is some(lineup) and lineup.status is :published {
    <Published id={id} lineup={lineup} changes={shown.changes}/>
  } else if shown.lineup is some(lineup) {
    if shown.still_up is some(teams) { <StillUp id={id} teams={teams}/> }
    <DraftHeader id={id} lineup={lineup} obstacle={shown.obstacle} can_undo={shown.can_undo}/>
    if shown.changes is some(listed) { <ChangesCard changes={listed} lineup={lineup}/> }
    if lineup.status is :ready { <Totals lineup={lineup}/> }
    <div class="row">
      <p class="muted">
        if shown.still_up is none {
          "A rerun rearranges everyone who isn't pinned. Drag a student to pin them to another team."
        } else {
          "A rerun moves as few students as it can. Drag a student to pin them to another team."
        }
      </p>
      <div class="row end"><PinAllButtons id={id} teams={lineup.teams}/></div>
    </div>
    <DraftBoard id={id} teams={lineup.teams} sizes={sizes}/>
  } else {
    <FirstDraft id={id} obstacle={shown.obstacle}/>
  }
}

// A search that finds nothing is an answer and not a passing error, so it stays on the screen
// until the pins change.
helper builder(id: Str, teams: [BoardTeam]) {
  pub var found_none: Text? = none
  pub var drafts_built = 0
  pub live is_busy = run.running
  live pinned = teams.map(team => team.seats.filter(seat => seat.is_pinned).map(seat => seat.id))

  task forget {
    restart on @pinned

    @found_none = none
  }

  pub action run() {
    skip if running

    @found_none = none
    await Server.drafts.build(id) catch refusal {
      if refusal.code != "found_none" { fail refusal }
      @found_none = refusal.message
      return
    }

    @drafts_built += 1
    toasts.show("The draft is ready.", kind: :success)
  }
}

view FirstDraft(id: Str, obstacle: Text?) {
  live building = builder(id, [])

  <div class="card first-draft">
    <span class="emblem"><Icon name={icons.shapes}/></span>
    <h2>"No draft yet"</h2>
    <p class="muted">
      "Every team will have a free hour in common, and no avoided pair. After that, the student with the fewest of their picks is helped first. Students see nothing until you publish."
    </p>
    if (obstacle else @building.found_none) is some(problem) {
      <p class="alert warning" role="alert">{problem}</p>
    }
    <button
      class="primary"
      disabled={obstacle is not none}
      aria-busy={if @building.is_busy { true }}
      on.click={@building.run()}
    >
      "Build a draft"
    </button>
  </div>
}

table advice(status: Status) -> (Str, Str) {
  :ready       => ("Ready to publish", "This draft keeps every rule. Only you can see it.")
  :has_moves   => ("Needs a rerun", "You've moved someone. Rerun to fit everyone else around your pins.")
  :out_of_date => ("Out of date", "Answers, the roster or the size limits have changed. Rerun before you publish.")
  :published   => ("Published", "Students can see their teams, and their answers are locked.")
}

view DraftHeader(id: Str, lineup: Lineup, obstacle: Text?, can_undo: Bool) {
  var reruns_undone = 0
  live building = builder(id, lineup.teams)
  live is_ready = lineup.status is :ready

  action undo() {
    skip if running

    await Server.drafts.undo_rerun(id)
    @reruns_undone += 1
    toasts.show("The earlier draft is back.", kind: :success)
  }

  <Banner status={lineup.status}>
    if can_undo {
      <button disabled={@building.is_busy} aria-busy={if undo.running { true }} on.click={undo()}>
        <Icon name={icons.undo_2}/>"Undo rerun"
      </button>
    }
    <button
      class="rerun"
      class.primary={not @is_ready}
      disabled={obstacle is not none or undo.running}
      aria-busy={if @building.is_busy { true }}
      on.click={@building.run()}
    >
      <Icon name={icons.shuffle}/>"Rerun"
    </button>
    // Each rerun or undo here starts a new decision, so that only a later change stops it.
    <PublishButton
      key={@building.drafts_built + @reruns_undone}
      id={id}
      lineup={lineup}
      is_waiting={@building.is_busy or undo.running}
    />
  </Banner>
  if (obstacle else @building.found_none) is some(problem) {
    <p class="alert warning" role="alert">{problem}</p>
  }
  if not lineup.unplaced.is_empty() {
    <p class="alert">"Not on a team yet: {locale.list(lineup.unplaced)}."</p>
  }
}

view PublishButton(id: Str, lineup: Lineup, is_waiting: Bool) {
  live decision = calls.deciding_on(lineup)
  live is_ready = lineup.status is :ready

  action publish() {
    skip if running

    detail = "Students will see their teams, and can't change their answers unless you revise the teams or reopen the class."
    if await dialog.confirm("Publish these teams?", detail: detail, accept: "Publish") {
      await Server.publishing.publish(id, @decision.seen)
    }
  }

  <button class.primary={@is_ready} disabled={is_waiting or not @is_ready} on.click={publish()}>
    <Icon name={icons.send}/>"Publish teams"
  </button>
}

view Published(id: Str, lineup: Lineup, changes: Changes?) {
  live cards = lineup.teams.map(team => Team {
    place: team.place,
    members: team.seats.map(seat => Member { name: seat.name, email: seat.email }),
    hours: team.hours,
    is_mine: false,
  })

  <Banner status={:published}>
    <ReopenButton id={id} is_being_revised={false}/>
    <button on.click={await Server.publishing.revise(id)}>
      <Icon name={icons.pencil}/>"Revise teams"
    </button>
    <button on.click={Files.download(File([teams_sheet.as_csv(lineup.teams)], "teams.csv"))}>
      <Icon name={icons.download}/>"Download CSV"
    </button>
  </Banner>
  if changes is some(listed) { <ChangesCard changes={listed} lineup={lineup}/> }
  <Totals lineup={lineup}/>
  <TeamCards teams={@cards}/>
}

view StillUp(id: Str, teams: [Team]) {
  var is_shown = false

  <div class="card row banner revision">
    <span class="emblem"><Icon name={icons.pencil}/></span>
    <hgroup>
      <h2>"Being revised"</h2>
      <p>
        "Students still see the published teams, and can join, leave or change their answers until you publish again."
      </p>
    </hgroup>
    <div class="row">
      <ReopenButton id={id} is_being_revised={true}/>
      <button aria-expanded={@is_shown} on.click={@is_shown = not @is_shown}>
        if @is_shown { "Hide published teams" } else { "Show published teams" }
      </button>
    </div>
  </div>
  if @is_shown { <TeamCards teams={teams}/> }
}

view ReopenButton(id: Str, is_being_revised: Bool) {
  action reopen() {
    skip if running

    detail = if is_being_revised {
      "Students will stop seeing their teams. You'll keep the draft, but a rerun will rearrange everyone who isn't pinned."
    } else {
      "Students will stop seeing their teams, and can join or change their answers again. You'll keep these teams as a draft."
    }

    if await dialog.confirm("Reopen this class?", detail: detail, accept: "Reopen") {
      await Server.publishing.reopen(id)
    }
  }

  <button class="ghost" on.click={reopen()}>"Reopen class"</button>
}

// The children are its buttons.
view Banner(status: Status, children: view()) {
  (heading, detail) = advice(status)
  is_good = status is :ready | :published

  <div class="card row banner" class.attention={not is_good}>
    <span class="emblem">
      if is_good { <Icon name={icons.circle_check}/> } else { <Icon name={icons.triangle_alert}/> }
    </span>
    <hgroup aria-live="polite"><h2>{heading}</h2><p>{detail}</p></hgroup>
    // This takes the focus from a button that goes once it's pressed.
    <div class="row" tabindex="-1">children()</div>
  </div>
}

view Totals(lineup: Lineup) {
  <dl class="stats">
    <div><dt>"Teams"</dt><dd>"{lineup.teams.size}"</dd></div>
    if lineup.teams.map(team => team.hours.size).min() is some(fewest) {
      <div><dt>"Fewest shared hours"</dt><dd>"{fewest}"</dd><dd>"on any team"</dd></div>
    }
  </dl>
}
