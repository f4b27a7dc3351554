// The draft's teams, on which the instructor pins students and drags them about.
import avatar { Avatar }
import icons { Icon }
import locale
import extra/sortable
import ../../share/sizes { Sizes }
import ../../src/board { BoardTeam, Seat }
import ../../src/pins { Pin }
import ./team_card { TeamCard }

pub view DraftBoard(id: Str, teams: List<BoardTeam>, sizes: Sizes) {
  live unsaved = Server.pins.add.pending.flat_map(call => copy call.args.pins)
  live seats = seats_after(teams, @unsaved)
  live dragging = sortable.board(@seats, seat => seat.id, seat => seat.name, on.move: move(value))

  action move(drop: sortable.Move<Text>) {
    overlap if running

    if drop.to.list == drop.from.list { return }
    await Server.pins.add(id, [Pin { student_id: drop.id, team: teams[drop.to.list].place }])
  }

  <ul class="cards draft">
    for column, members in @seats key column {
      team = teams.get(column) else continue
      place = team.place
      <TeamCard place={place} hours={team.hours}>
        view tools() {
          if members.size < sizes.smallest { <span class="status danger">"Too small"</span> }
          if members.size > sizes.largest { <span class="status danger">"Too large"</span> }
          <PinButton id={id} name="Team {place + 1}" seats={members} team={place}/>
        }
        <sortable.Column board={@dragging} index={column} label="Team {place + 1}" class="seats">
          view row(seat) {
            <div class="person">
              <Avatar name={seat.name}/>
              <div><strong>{seat.name}</strong></div>
              <PinButton id={id} name={seat.name} seats={[seat]} team={place}/>
            </div>
          }
        </sortable.Column>
      </TeamCard>
    }
  </ul>
}

view PinButton(id: Str, name: Str, seats: List<Seat>, team: Int) {
  live is_pinned = not seats.is_empty() and seats.all(seat => seat.is_pinned)

  <button
    class="ghost icon small end pin"
    aria-label="Pin {name}"
    aria-pressed={@is_pinned}
    data-tip="{if @is_pinned { "Unpin" } else { "Pin" }} {name}"
    on.click={
      if @is_pinned {
        await Server.pins.remove(id, seats.map(seat => seat.id))
      } else {
        await Server.pins.add(id, pins_for(seats, team))
      }
    }
  >
    <Icon name={icons.pin}/>
  </button>
}

// Pinning everyone keeps the teams as they are through a rerun, as when a latecomer needs a place.
pub view PinAllButtons(id: Str, teams: List<BoardTeam>) {
  live everyone = teams.flat_map(team => pins_for(team.seats, team.place))
  live pinned = teams.flat_map(team => team.seats.filter(seat => seat.is_pinned))

  if @pinned.size < @everyone.size {
    <button class="ghost small" on.click={await Server.pins.add(id, @everyone)}>
      <Icon name={icons.pin}/>"Pin everyone"
    </button>
  }
  if not @pinned.is_empty() {
    <button
      class="ghost small"
      on.click={await Server.pins.remove(id, @pinned.map(seat => seat.id))}
    >
      <Icon name={icons.pin_off}/>"Unpin everyone"
    </button>
  }
}

fn pins_for(seats: [Seat], team: Int) -> List<Pin> {
  seats.map(seat => Pin { student_id: seat.id, team })
}

// Pins that are still being saved show at once, so that a dropped student doesn't jump back.
fn seats_after(teams: [BoardTeam], unsaved: [Pin]) -> List<List<Seat>> {
  var seats = List.filled(teams.size, List<Seat>())
  for column, team in teams {
    for seat in team.seats {
      pin = unsaved.last_where(it => it.student_id == seat.id)
      pinned_to = teams.find_where(it => it.place == pin?.team)
      seats[pinned_to else column].push(Seat {
        ..seat,
        is_pinned: seat.is_pinned or pinned_to is not none,
      })
    }
  }

  for edit members in seats { locale.sort_by(edit members, seat => seat.name) }

  seats
}
