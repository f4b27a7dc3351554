// Asks the server for a draft, for both the first build and a rerun.
import widgets/toasts
import ../../src/board { BoardTeam }
import ../../src/drafts

// A search that finds nothing is an answer and not a passing error, so it stays on the screen
// until the pins change.
pub helper builder(id: Str, teams: [BoardTeam]) {
  pub var found_none: Text? = none
  pub var drafts_built = 0
  pub live is_busy = run.running
  live pinned = teams.map(team => team.seats.filter(seat => seat.is_pinned).map(seat => seat.id))

  task forget {
    restart on @pinned

    @found_none = none
  }

  pub action run() {
    skip if running

    @found_none = none
    await Server.drafts.build(id) catch refusal {
      if refusal.code != "found_none" { fail refusal }
      @found_none = refusal.message
      return
    }

    @drafts_built += 1
    toasts.show("The draft is ready.", kind: :success)
  }
}
