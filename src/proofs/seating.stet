// Lemmas for the claim of `Class.seating`.
part of state

proof fn pins_move_nobody(class: Class, draft: Draft, place: Int) {
  require 0 <= place < draft.teams.size

  spec team = draft.teams[place]
  claim if class.is_seated_by(draft) {
    is_permutation(class.pinned_to(draft, place) + class.not_pinned(draft, team), team)
  }

  if class.is_seated_by(draft) {
    (pinned, others) = (class.pinned_to(draft, place), class.not_pinned(draft, team))
    prove every id: Text { (pinned + others).count_of(id) == team.count_of(id) } by {
      count_of_concat(pinned, others, id)
      count_of_positive(team, id)
      seats_add_up(draft.teams, id, place, draft.pins.get(id) else place)
      prove if team.has(id) { class.students.has(id) }
      prove if class.students.has(id) { draft.teams.sum(each => each.count(it => it == id)) == 1 }
      if draft.pins.get(id) is some(own_place) {
        prove draft.teams[own_place].has(id)
        count_of_positive(draft.teams[own_place], id)
      }

      prove pinned.count_of(id) == Int(class.students.has(id) and draft.pins.get(id) == place)
      prove others.count_of(id) == if draft.pins.has(id) { 0 } else { team.count_of(id) }
    }
  }
}

proof fn seats_add_up(teams: [List<Text>], id: Text, one: Int, other: Int) {
  require 0 <= one < teams.size, 0 <= other < teams.size

  claim teams[one].count_of(id) + (if other == one { 0 } else { teams[other].count_of(id) })
    <= teams.sum(team => team.count(it => it == id))
}
