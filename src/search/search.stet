// Looks for good teams. It deals the class out at random and improves that by swaps. Then it keeps
// shaking the result and improving it again, to get past teams that no single swap can better.
// If that finds none that keep the rules, it starts once more, from teams that are made by hours.
import random { Rng }
import ./arrangement { Arrangement }
import ./by_hours
import ./cost { Cost }
import ./problem { Problem }
import ./split { Split }

// Returns none if it found no teams that keep the rules.
pub fn find_teams(class: Problem, seed: Int) -> Split<Int>? {
  find_with_effort(class, seed, effort_for(class))
}

// `effort` is for each attempt.
pub fn find_with_effort(class: Problem, seed: Int, effort: Int) -> Split<Int>? {
  var rng = random.new(seed), attempts = List<Arrangement>()
  for count in counts_to_try(class, edit rng) {
    var students = class.unpinned()
    rng.shuffle(edit students)
    start = Arrangement(class, deal(class, students, count))
    attempts.push(refine(class, start, effort, Cost {}, edit rng))
  }

  if attempts.all(attempt => attempt.total().faults > 0) {
    start = Arrangement(class, try by_hours.find_teams(class, edit rng))
    attempts.push(refine(class, start, effort, Cost {}, edit rng))
  }

  best = try attempts.min_by(attempt => attempt.total())
  if best.total().faults == 0 { in_drawn_order(class.split(best.teams), seed) } else { none }
}

// The order that the search leaves its teams in depends on the lists. So those without pins get one
// that depends only on who is in them, and on numbers that the search hasn't used. Just sorting
// them would show students which teams had pins.
pub fn in_drawn_order(teams: Split<Int>, seed: Int) -> Split<Int> {
  var others = teams.others.map(team => team.sorted()).sorted()
  var rng = random.stream(seed, 1)
  rng.shuffle(edit others)
  Split { pinned: teams.pinned, others }
}

const attempt_count = 4

// Large teams grant more picks, and small ones find a common hour more easily. So the attempts are
// spread from the fewest teams that the size limits allow to the most.
fn counts_to_try(class: Problem, edit rng: Rng) -> List<Int> {
  students = class.unpinned()
  var possible = List<Int>()
  for count in max(1, class.pinned.size)..=class.people.size / class.sizes.smallest {
    if deal(class, students, count).all(team => class.sizes.allows(team.size)) {
      possible.push(count)
    }
  }

  if possible.is_empty() { return [] }
  last = possible.size - 1
  if possible.size <= attempt_count {
    return List.filled_by(attempt_count, i => possible[i * last / (attempt_count - 1)])
  }

  // The two in between are drawn, one from each half, so that no count is missed by every rerun.
  half = possible.size / 2
  [0, 1 + rng.below(half - 1), half + rng.below(last - half), last].map(i => possible[i])
}

// Each student goes to the smallest team so far.
fn deal(class: Problem, students: [Int], count: Int) -> List<List<Int>> {
  var teams = class.pinned
  teams.grow_by(count - teams.size, [])
  for student in students {
    if edit teams.min_by(team => team.size) is some(smallest) { smallest.push(student) }
  }

  teams
}

// This much keeps the largest class to a few seconds. One with few students to move needs far less.
const max_effort = 20_000_000

// Seeking a swap for one student looks at the whole class. This many passes over the class, for
// each student who can move, let a small one be shaken and improved many times.
const passes_per_student = 2_000

pub fn effort_for(class: Problem) -> Int {
  min(passes_per_student * class.unpinned().size * class.people.size, max_effort)
}

// This stops early if it reaches `goal`, which nothing can better.
pub fn refine(
  class: Problem,
  take current: Arrangement,
  take effort: Int,
  goal: Cost,
  edit rng: Rng,
) -> Arrangement {
  current.improve(class, edit effort)
  var best = current
  while effort > 0 and best.total() > goal {
    effort -= class.people.size
    var next = copy current
    next.shake(class, edit rng)
    next.improve(class, edit effort)
    if next.total() < best.total() { best = next }

    // Going on from teams that are worse in lesser ways gives more chances to mend the worst.
    if next.total().worst_part() <= current.total().worst_part() { current = next }
  }

  best
}
