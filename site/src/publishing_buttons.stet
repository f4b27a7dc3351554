// The buttons that publish a class's teams and take them down. Each asks first.
import calls
import icons { Icon }
import widgets/dialog
import ../../src/board { Lineup }
import ../../src/publishing

pub view PublishButton(id: Str, lineup: Lineup, is_waiting: Bool) {
  live decision = calls.deciding_on(lineup)
  live is_ready = lineup.status is :ready

  action publish() {
    skip if running

    detail = "Students will see their teams, and can't change their answers unless you revise the teams or reopen the class."
    if await dialog.confirm("Publish these teams?", detail: detail, accept: "Publish") {
      await Server.publishing.publish(id, @decision.seen)
    }
  }

  <button class.primary={@is_ready} disabled={is_waiting or not @is_ready} on.click={publish()}>
    <Icon name={icons.send}/>"Publish teams"
  </button>
}

pub view ReopenButton(id: Str, is_being_revised: Bool) {
  action reopen() {
    skip if running

    detail = if is_being_revised {
      "Students will stop seeing their teams. You'll keep the draft, but a rerun will rearrange everyone who isn't pinned."
    } else {
      "Students will stop seeing their teams, and can join or change their answers again. You'll keep these teams as a draft."
    }

    if await dialog.confirm("Reopen this class?", detail: detail, accept: "Reopen") {
      await Server.publishing.reopen(id)
    }
  }

  <button class="ghost" on.click={reopen()}>"Reopen class"</button>
}
