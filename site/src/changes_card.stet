// What a revision changes, before it's published and after.
import locale
import extra/data_table
import ../../src/board { Lineup }
import ../../src/changes { Changes, Move }
import ./copy_button { CopyButton }

pub view ChangesCard(changes: Changes, lineup: Lineup) {
  is_published = lineup.status is :published
  changed = lineup.teams.filter(team => changes.teams.has(team.place))
  names = changes.teams.map(place => {
    if changed.any(team => team.place == place) {
      "Team {place + 1}"
    } else {
      "Team {place + 1} (emptied)"
    }
  })

  <div class="card stack changes">
    <div class="row spread">
      <h2>
        if is_published { "What changed" } else { "What will change" }
      </h2>
      if is_published and not changed.is_empty() {
        <CopyButton
          label="Copy addresses on changed teams"
          text={changed.flat_map(team => team.seats.map(seat => seat.email)).join(", ")}
        />
      }
    </div>
    <p>{list_changed(names, is_published)}</p>
    <p>{count_moved(changes.moves, is_published)}</p>
    if not changes.moves.is_empty() { <MoveTable moves={changes.moves}/> }
  </div>
}

fn list_changed(names: [Text], is_published: Bool) -> Text {
  verb = if is_published { "changed" } else if names.size > 1 { "change" } else { "changes" }
  if names.is_empty() { return "No team {verb}." }
  "{names.size.with_noun("team", "teams")} {verb}: {locale.list(names)}."
}

fn count_moved(moves: [Move], is_published: Bool) -> Text {
  moved = moves.count(move => move.from is not none)
  verb = if is_published { "moved" } else if moved > 1 { "move" } else { "moves" }
  if moved == 0 { "Nobody {verb}." } else { "{moved.with_noun("student", "students")} {verb}." }
}

view MoveTable(moves: List<Move>) {
  live columns = [
    data_table.column("name", "Student"),
    data_table.column("from", "From", searchable: false),
    data_table.column("to", "To", searchable: false),
  ]
  live table =
    data_table.table(moves, move => move.id, @columns, default_sort: "name", is_paged: false)

  <data_table.Table class="moves" table={@table} label="Moves and newcomers">
    view cell(move, field) {
      match field {
        "name" => "{move.name}"
        "from" => if move.from is some(place) { "Team {place + 1}" } else { "Newcomer" }
        else => "Team {move.to + 1}"
      }
    }
  </data_table.Table>
}
