// What the search is told about two students who are kept apart.
part of matching

// It's given just the same whichever of them asked, and whether or not one picked the other.
pub proof fn ignores_who_asked(
  db: State,
  other_db: State,
  id: Text,
  class: Class,
  ids: Set<Text>,
  pair: (Text, Text),
) {
  require are_kept_apart(db, id, pair.0, pair.1), are_kept_apart(other_db, id, pair.0, pair.1)

  // Apart from what those two say of each other, everyone names the same people in both.
  require every author: Text, named: Text {
    pair == (author, named)
      or pair == (named, author)
      or (avoids(db.wishes, id, author, named) == avoids(other_db.wishes, id, author, named)
        and has_picked(db, id, author, named) == has_picked(other_db, id, author, named))
  }

  claim identical(problem_for(db, id, class, ids), problem_for(other_db, id, class, ids))
}

spec fn are_kept_apart(db: State, id: Str, one: Str, other: Str) -> Bool {
  avoids(db.wishes, id, one, other) or avoids(db.wishes, id, other, one)
}

spec fn has_picked(db: State, id: Str, author: Str, other: Str) -> Bool {
  db.wishes.row((id, author)) is some(stored)
    and stored.read(private_rows.read_as(stored.owner)) is some(lists)
    and lists.picks.has(other)
}
