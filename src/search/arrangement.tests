import ../../share/sizes { Sizes }
import ./problem { Person }

fn everyone_free(count: Int, sizes: Sizes) -> Problem {
  Problem { people: List.filled(count, Person([1, 2, 3])), sizes }
}

fn improved(class: Problem, teams: List<List<Int>>) -> List<List<Int>> {
  var draft = Arrangement(class, teams), effort = 10_000
  draft.improve(class, edit effort)
  draft.teams.map(members => members.sorted()).sorted()
}

const pairs = Sizes { smallest: 2, largest: 2 }

test "an avoided pair is split, though one of them picked the other" {
  var class = everyone_free(4, pairs)
  class.people[0].picks = [1]
  class.keep_apart(1, 0)
  class.keep_apart(1, 3)
  expect improved(class, [[0, 1], [2, 3]]) == [[0, 3], [1, 2]]
}

test "one student's first pick is worth two students' second picks" {
  var class = everyone_free(6, Sizes { smallest: 3, largest: 3 })
  class.people[0].picks = [1, 2]
  class.people[1].picks = [0, 2]
  class.people[3].picks = [0]
  expect improved(class, [[0, 1, 2], [3, 4, 5]]) == [[0, 1, 3], [2, 4, 5]]
}

test "a student moves alone where the size limits allow, unless they're pinned" {
  var class = everyone_free(5, Sizes { smallest: 2, largest: 3 })
  class.people[2].picks = [3, 4]
  expect improved(class, [[0, 1, 2], [3, 4]]) == [[0, 1], [2, 3, 4]]
  class.pinned = [[2], [3, 4]]
  expect improved(class, [[0, 1, 2], [3, 4]]) == [[0, 1, 2], [3, 4]]
}
