// A class's teams, as the search takes and gives them. They have no numbers.

// `pinned` has a team for each of a problem's pinned groups, in the same order. A member is a
// student's number in the problem, or their id outside it.
pub data Split<Member> { pinned: List<List<Member>> = [], others: List<List<Member>> }

pub fn Split.all<Member: Copy>(self) -> List<List<Member>> { @pinned + @others }

pub fn Split.map<Member, Other>(self, rename: fn(Member) -> Other) -> Split<Other> {
  Split {
    pinned: @pinned.map(team => team.map(rename)),
    others: @others.map(team => team.map(rename)),
  }
}
