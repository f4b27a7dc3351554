// What the search is told about two students who are kept apart.
part of matching

// It's given just the same whichever of them asked, and whether or not one picked the other.
pub proof fn ignores_who_asked(
  db: State,
  other_db: State,
  id: Text,
  class: Class,
  ids: Set<Text>,
  pair: (Text, Text),
) {
  require are_kept_apart(db, id, pair.0, pair.1), are_kept_apart(other_db, id, pair.0, pair.1)

  // Apart from what those two say of each other, everyone names the same people in both.
  require every author: Text, named: Text {
    pair == (author, named)
      or pair == (named, author)
      or (avoids(db.wishes, id, author, named) == avoids(other_db.wishes, id, author, named)
        and has_picked(db, id, author, named) == has_picked(other_db, id, author, named))
  }

  claim identical(problem_for(db, id, class, ids), problem_for(other_db, id, class, ids))

  these = ids.keys().map(it => Author(db, id, it))
  those = ids.keys().map(it => Author(other_db, id, it))
  prove every i in 0..these.size {
    identical(these[i].as_person(class, these), those[i].as_person(class, those))
  } by {
    prove every j in 0..these.size {
      these[i].is_kept_from(these[j]) == those[i].is_kept_from(those[j])
    }

    prove every j in 0..these.size { these[i].may_get(these[j]) == those[i].may_get(those[j]) }
    same_person(class, these, those, i)
  }
}

// Nor does who asked make any difference to whether a revision leaves the teams as they are.
pub proof fn keeps_teams_whoever_asked(db: State, other_db: State, id: Text, class: Class) {
  require every one: Text, other: Text {
    are_kept_apart(db, id, one, other) == are_kept_apart(other_db, id, one, other)
  }

  claim still_work(db, id, class) == still_work(other_db, id, class)
}

proof fn same_person(class: Class, these: [Author], those: [Author], i: Int) {
  require these.size == those.size, 0 <= i < these.size, these[i].id == those[i].id
  require every j in 0..these.size {
    these[i].is_kept_from(these[j]) == those[i].is_kept_from(those[j])
  }

  require every j in 0..these.size { these[i].may_get(these[j]) == those[i].may_get(those[j]) }

  claim identical(these[i].as_person(class, these), those[i].as_person(class, those))

  numbers = List.filled_by(these.size, number => number)
  filter_same(numbers, j => these[i].is_kept_from(these[j]), j => those[i].is_kept_from(those[j]))
  filter_same(numbers, j => these[i].may_get(these[j]), j => those[i].may_get(those[j]))
}

spec fn are_kept_apart(db: State, id: Str, one: Str, other: Str) -> Bool {
  avoids(db.wishes, id, one, other) or avoids(db.wishes, id, other, one)
}

spec fn has_picked(db: State, id: Str, author: Str, other: Str) -> Bool {
  db.wishes.row((id, author)) is some(stored)
    and stored.read(private_rows.read_as(stored.owner)) is some(lists)
    and lists.picks.has(other)
}
