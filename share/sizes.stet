// How large a class's teams may be.

pub type TeamSize = Int where 2 <= it <= 12, "Choose a size from 2 to 12."

pub data Sizes { smallest: TeamSize = 3, largest: TeamSize = 4 }

pub fn Sizes.allows(self, size: Int) -> Bool { @smallest <= size <= @largest }

// The most teams that these students could fill have to have room for them all.
pub fn Sizes.can_split(self, students: Int) -> Bool { students / @smallest * @largest >= students }

// A class is never told that its numbers can't work if they can.
pub proof fn accepts_any_split(sizes: Sizes, teams: [TeamSize], students: Size) {
  require students == teams.sum(), every size in teams { sizes.smallest <= size <= sizes.largest }

  claim sizes.can_split(students)

  sum_bounds(teams, size => size, sizes.smallest, sizes.largest)
}

expect [3, 4, 6, 7].all(count => Sizes { smallest: 3, largest: 4 }.can_split(count))
expect not [2, 5].any(count => Sizes { smallest: 3, largest: 4 }.can_split(count))

pub fn Sizes.describe(self) -> Text {
  if @smallest == @largest { "{@smallest}" } else { "{@smallest} to {@largest}" }
}
