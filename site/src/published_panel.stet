// The Teams tab of a class that's published and locked.
import browser
import icons { Icon }
import ../../src/board { Lineup }
import ../../src/changes { Changes }
import ../../src/publishing
import ../../src/teams { Member, Team }
import ./changes_card { ChangesCard }
import ./lineup_summary { StatusBanner, Totals }
import ./published_teams { TeamCards }
import ./publishing_buttons { ReopenButton }
import ./teams_sheet

pub view PublishedPanel(id: Str, lineup: Lineup, changes: Changes?) {
  live cards = lineup.teams.map(team => Team {
    place: team.place,
    members: team.seats.map(seat => Member { name: seat.name, email: seat.email }),
    hours: team.hours,
    is_mine: false,
  })

  <StatusBanner status={:published}>
    <ReopenButton id={id} is_being_revised={false}/>
    <button on.click={await Server.publishing.revise(id)}>
      <Icon name={icons.pencil}/>"Revise teams"
    </button>
    <button on.click={Files.download(File([teams_sheet.as_csv(lineup.teams)], "teams.csv"))}>
      <Icon name={icons.download}/>"Download CSV"
    </button>
  </StatusBanner>
  if changes is some(listed) { <ChangesCard changes={listed} lineup={lineup}/> }
  <Totals lineup={lineup}/>
  <TeamCards teams={@cards}/>
}
