// The teams once they're published.
import avatar { Avatar }
import locale
import ../../share/week
import ../../src/teams { Member, Team }
import ./copy_button { CopyButton }
import ./team_card { TeamCard }
import ./week_grid { WeekGrid }

pub view TeamCards(teams: [Team]) {
  <ul class="cards">
    for team in teams {
      <TeamCard place={team.place} hours={team.hours}>
        view tools() {
          if team.is_mine { <span class="status primary end">"Yours"</span> }
        }
        <Members members={team.members}/>
      </TeamCard>
    }
  </ul>
}

pub view RevisedBadge() { <span class="badge warning">"Being revised"</span> }

pub view MyTeam(team: Team, is_being_revised: Bool) {
  <div class="card with-side my-team">
    <div class="stack">
      <div class="row">
        <h2>"You're on Team {team.place + 1}"</h2>
        if is_being_revised { <RevisedBadge/> }
      </div>
      <Members members={team.members} shows_emails={true}/>
      <div class="row">
        <CopyButton
          label="Copy email addresses"
          text={team.members.filter_map(it => it.email).join(", ")}
        />
      </div>
      <h3>
        if is_being_revised { "Your shared hours, as published" } else { "When you're all free" }
      </h3>
      <div class="spans">
        for span in week.describe_spans(team.hours) { <span class="span">{span}</span> }
      </div>
    </div>
    <WeekGrid role="img" aria-label="The same hours, on a calendar of the week">
      view cell(hour) {
        <span
          class="hour"
          class.shared={team.hours.has(hour)}
          data-tip={week.describe(hour)}
        ></span>
      }
    </WeekGrid>
  </div>
}

view Members(members: [Member], shows_emails: Bool = false) {
  <ul class="members">
    for member in by_name(members) {
      <li class="person">
        <Avatar name={member.name}/>
        <div>
          <strong>{member.name}</strong>
          if shows_emails and member.email is some(email) { <small>{email}</small> }
        </div>
      </li>
    }
  </ul>
}

fn by_name(take members: List<Member>) -> List<Member> {
  locale.sort_by(edit members, member => member.name)
  members
}
