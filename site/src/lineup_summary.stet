// What's said above the teams, whether they're a draft or published.
import icons { Icon }
import ../../src/board { Lineup, Status }

table advice(status: Status) -> (Str, Str) {
  :ready       => ("Ready to publish", "This draft keeps every rule. Only you can see it.")
  :has_moves   => ("Needs a rerun", "You've moved someone. Rerun to fit everyone else around your pins.")
  :out_of_date => ("Out of date", "Answers, the roster or the size limits have changed. Rerun before you publish.")
  :published   => ("Published", "Students can see their teams, and their answers are locked.")
}

// The children are its buttons.
pub view StatusBanner(status: Status, children: view()) {
  (heading, detail) = advice(status)
  is_good = status is :ready | :published

  <div class="card row banner" class.attention={not is_good}>
    <span class="emblem">
      if is_good { <Icon name={icons.circle_check}/> } else { <Icon name={icons.triangle_alert}/> }
    </span>
    <hgroup aria-live="polite"><h2>{heading}</h2><p>{detail}</p></hgroup>
    // This takes the focus from a button that goes once it's pressed.
    <div class="row" tabindex="-1">children()</div>
  </div>
}

pub view Totals(lineup: Lineup) {
  <dl class="stats">
    <div><dt>"Teams"</dt><dd>"{lineup.teams.size}"</dd></div>
    if lineup.teams.map(team => team.hours.size).min() is some(fewest) {
      <div><dt>"Fewest shared hours"</dt><dd>"{fewest}"</dd><dd>"on any team"</dd></div>
    }
  </dl>
}
