// One team, with its members and the hours when they can all meet.
import icons { Icon }
import ../../share/week { Hour }

// `place` counts from 0. The children are its members.
pub view TeamCard(place: Int, hours: [Hour], tools: view(), children: view()) {
  <li class="card team" data-team={place + 1}>
    <div class="row">
      <h3 class="badge hue-{place % 6 + 1}">"Team {place + 1}"</h3>
      tools()
    </div>
    children()
    <MeetingTimes hours={hours}/>
  </li>
}

const spans_shown = 3

view MeetingTimes(hours: [Hour]) {
  var shows_all = false
  live spans = week.describe_spans(hours)
  live hidden = if @shows_all { 0 } else { max(0, @spans.size - spans_shown) }

  <div class="meeting-times">
    if hours.is_empty() {
      <p class="danger"><Icon name={icons.calendar_x}/>"No shared hour"</p>
    } else {
      <p>
        <Icon name={icons.calendar_clock}/>{hours.size.with_noun("shared hour", "shared hours")}
      </p>
      <div class="spans">
        for span in @spans[..@spans.size - @hidden] { <span class="span">{span}</span> }
        if @hidden > 0 {
          <button class="link" on.click={@shows_all = true}>"{@hidden} more"</button>
        }
      </div>
    }
  </div>
}
