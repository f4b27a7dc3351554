// How many classmates a student may name on each list. With no limit, one student could choose
// their own team by avoiding everyone else.
pub const max_named = 5

// User ids.
pub type Named = List<Text> where it.size <= max_named, "Name up to five classmates."
