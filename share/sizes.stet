// How large a class's teams may be.

pub type TeamSize = Int where 2 <= it <= 12, "Choose a size from 2 to 12."

pub data Sizes { smallest: TeamSize = 3, largest: TeamSize = 4 }

pub fn Sizes.allows(self, size: Int) -> Bool { @smallest <= size <= @largest }

pub fn Sizes.describe(self) -> Text {
  if @smallest == @largest { "{@smallest}" } else { "{@smallest} to {@largest}" }
}
