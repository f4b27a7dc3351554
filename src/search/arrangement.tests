import ../../share/sizes { Sizes }
import ./problem { Person }
import ./sample_classes { everyone_free, keep_apart }

fn improved(class: Problem, teams: List<List<Int>>) -> List<List<Int>> {
  var draft = Arrangement(class, teams), effort = 10_000
  draft.improve(class, edit effort)
  draft.teams.map(members => members.sorted()).sorted()
}

const pairs = Sizes { smallest: 2, largest: 2 }

test "an avoided pair is split, though one of them picked the other" {
  var class = everyone_free(4, pairs)
  class.people[0].picks = [1]
  keep_apart(edit class, 1, 0)
  keep_apart(edit class, 1, 3)
  expect improved(class, [[0, 1], [2, 3]]) == [[0, 3], [1, 2]]
}

test "one student's first pick is worth two students' second picks" {
  var class = everyone_free(6, Sizes { smallest: 3, largest: 3 })
  class.people[0].picks = [1, 2]
  class.people[1].picks = [0, 2]
  class.people[3].picks = [0]
  expect improved(class, [[0, 1, 2], [3, 4, 5]]) == [[0, 1, 3], [2, 4, 5]]
}

test "a student moves alone where the size limits allow, unless they're pinned" {
  var class = everyone_free(5, Sizes { smallest: 2, largest: 3 })
  class.people[2].picks = [3, 4]
  expect improved(class, [[0, 1, 2], [3, 4]]) == [[0, 1], [2, 3, 4]]
  class.pinned = [[2], [3, 4]]
  expect improved(class, [[0, 1, 2], [3, 4]]) == [[0, 1, 2], [3, 4]]
}

// Whether one swap or move could take `student` to the team of `other`, who stays there.
fn can_join(class: Problem, teams: [List<Int>], student: Int, other: Int) -> Bool {
  from = teams.first_where(team => team.has(student)) else panic("everyone has a team")
  to = teams.first_where(team => team.has(other)) else panic("everyone has a team")
  pinned = class.pinned.flat_map(group => copy group)
  has_room = from.size > class.sizes.smallest and to.size < class.sizes.largest
  not pinned.has(student) and (has_room or to.any(it => it != other and not pinned.has(it)))
}

// There's no shaking here, so luck can't hide a kind of swap that's never tried.
test "a class's only pick is granted if one swap can do it, whoever is pinned" (seed: u32) {
  var rng = random.new(seed), class = everyone_free(9, Sizes { smallest: 2, largest: 4 })
  teams: List<List<Int>> = [[0, 1], [2, 3, 4], [5, 6, 7, 8]]
  class.pinned =
    teams.map(team => team.filter(_ => rng.chance(0.5))).filter(group => not group.is_empty())
  picker = rng.below(9)
  pick = (picker + 1 + rng.below(8)) % 9
  class.people[picker].picks = [pick]

  is_possible = teams.any(team => team.has(picker) and team.has(pick))
    or can_join(class, teams, picker, pick)
    or can_join(class, teams, pick, picker)
  expect improved(class, teams).any(team => team.has(picker) and team.has(pick)) == is_possible
}
