// A helper for the search's tests.
pub fn keep_apart(edit class: Problem, one: Int, other: Int) {
  if class.people[one].apart.has(other) { return }
  class.people[one].apart.push(other)
  class.people[other].apart.push(one)
}
