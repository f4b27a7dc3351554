// A draft, with the buttons that rerun it, undo that and publish it.
import icons { Icon }
import locale
import widgets/toasts
import ../../share/sizes { Sizes }
import ../../src/board { Board, Lineup }
import ../../src/drafts
import ./changes_card { ChangesCard }
import ./draft_board { DraftBoard, PinAllButtons }
import ./draft_builder { builder }
import ./lineup_summary { StatusBanner, Totals }
import ./publishing_buttons { PublishButton }

// `lineup` is the board's.
pub view DraftPanel(id: Str, shown: Board, lineup: Lineup, sizes: Sizes, is_being_revised: Bool) {
  <DraftHeader id={id} lineup={lineup} obstacle={shown.obstacle} can_undo={shown.can_undo}/>
  if shown.changes is some(listed) { <ChangesCard changes={listed} lineup={lineup}/> }
  if lineup.status is :ready { <Totals lineup={lineup}/> }
  <div class="row">
    <p class="muted">
      if is_being_revised {
        "A rerun moves as few students as it can. Drag a student to pin them to another team."
      } else {
        "A rerun rearranges everyone who isn't pinned. Drag a student to pin them to another team."
      }
    </p>
    <div class="row end"><PinAllButtons id={id} teams={lineup.teams}/></div>
  </div>
  <DraftBoard id={id} teams={lineup.teams} sizes={sizes}/>
}

view DraftHeader(id: Str, lineup: Lineup, obstacle: Text?, can_undo: Bool) {
  var reruns_undone = 0
  live building = builder(id, lineup.teams)
  live is_ready = lineup.status is :ready

  action undo() {
    skip if running

    await Server.drafts.undo_rerun(id)
    @reruns_undone += 1
    toasts.show("The earlier draft is back.", kind: :success)
  }

  <StatusBanner status={lineup.status}>
    if can_undo {
      <button disabled={@building.is_busy} aria-busy={if undo.running { true }} on.click={undo()}>
        <Icon name={icons.undo_2}/>"Undo rerun"
      </button>
    }
    <button
      class="rerun"
      class.primary={not @is_ready}
      disabled={obstacle is not none or undo.running}
      aria-busy={if @building.is_busy { true }}
      on.click={@building.run()}
    >
      <Icon name={icons.shuffle}/>"Rerun"
    </button>
    // Each rerun or undo here starts a new decision, so that only a later change stops it.
    <PublishButton
      key={@building.drafts_built + @reruns_undone}
      id={id}
      lineup={lineup}
      is_waiting={@building.is_busy or undo.running}
    />
  </StatusBanner>
  if (obstacle else @building.found_none) is some(problem) {
    <p class="alert warning" role="alert">{problem}</p>
  }
  if not lineup.unplaced.is_empty() {
    <p class="alert">"Not on a team yet: {locale.list(lineup.unplaced)}."</p>
  }
}
