// A whole build, from saved answers to a draft, is compared with a slow model that tries every
// split. The model follows NOTES.md, and uses none of the server's helpers.
import random { Rng }
import server/private_rows { Private }
import ../share/sizes { Sizes }
import ../share/week { Hour }
import ./drafts
import ./search/slow_model { every_split }
import ./state { Student }

// Students are numbered from 0. A list may also have the next number, for someone who has left.
data Pupil { hours: List<Hour>, picks: List<Int>, avoid: List<Int>, pin: Int? }

// In a revision, `published` has the teams by place.
data Model { pupils: List<Pupil>, sizes: Sizes, published: List<List<Int>>? = none }

// These lie at each end of the week, and of the two words that the search keeps it in.
const hours_in_use: List<Hour> = [0, 1, 40, 63, 64, 97]

// How many teams the last draft had.
const old_team_count = 4

fn Model.drawn(seed: Int) -> Model {
  var rng = random.new(seed)
  (size, smallest) = (2 + rng.below(7), 2 + rng.below(2))
  (free_odds, pin_odds) = ([0.4, 0.65, 0.85][rng.below(3)], [0.0, 0.0, 0.3, 0.8][rng.below(4)])
  var model = Model { pupils: [], sizes: Sizes { smallest, largest: smallest + rng.below(3) } }
  for number in 0..size {
    others = List.filled_by(size + 1, other => other).filter(other => other != number)
    picks = rng.sample(others, min(rng.below(4), size))
    model.pupils.push(Pupil {
      hours: hours_in_use.filter(_ => rng.chance(free_odds)),
      avoid: rng.sample(others, 2).filter(other => not picks.has(other) and rng.chance(0.25)),
      picks,
      pin: if rng.chance(pin_odds) { rng.below(old_team_count) } else { none },
    })
  }

  model
}

// ## What the rules allow, and what's best

fn Model.allows(self, teams: [List<Int>]) -> Bool {
  teams.all(team => @sizes.smallest <= team.size <= @sizes.largest)
    and teams.all(team => @shared_hours(team) > 0 and team.all(member => @suits(team, member)))
}

fn Model.shared_hours(self, team: [Int]) -> Int {
  hours_in_use.count(hour => team.all(member => @pupils[member].hours.has(hour)))
}

fn Model.suits(self, team: [Int], member: Int) -> Bool {
  pupil = @pupils[member]
  for number, other in @pupils {
    are_pinned = pupil.pin is not none and other.pin is not none
    if are_pinned and team.has(number) != (other.pin == pupil.pin) { return false }
  }

  not pupil.avoid.any(avoided => team.has(avoided))
}

// The greater score is the better. First come each student's picks, from the least satisfied up,
// where having them all counts as 9. Ties go to more shared hours, up to three for a team.
fn Model.score(self, teams: [List<Int>]) -> (List<Int>, Int) {
  levels = @outcomes(teams).map(((named, granted)) => if granted == named { 9 } else { granted })
  (levels.sorted(), teams.sum(team => min(@shared_hours(team), 3) - 3))
}

// How many of each student's picks count, and how many of those they got.
fn Model.outcomes(self, teams: [List<Int>]) -> List<(Int, Int)> {
  var outcomes = List<(Int, Int)>()
  for team in teams {
    for member in team {
      picks =
        @pupils[member].picks.filter(pick => pick < @pupils.size and not @are_apart(member, pick))
      outcomes.push((picks.size, picks.count(pick => team.has(pick))))
    }
  }

  outcomes
}

fn Model.are_apart(self, one: Int, other: Int) -> Bool {
  @pupils[one].avoid.has(other) or @pupils[other].avoid.has(one)
}

// ## The same class, as the server saves it

// Students join in a shuffled order, so that their places in the search aren't their numbers.
fn Model.build(self, seed: Int) -> Draft {
  var db = State {}, pins = Map<Text, Int>(), rng = random.new(seed)
  var class = Class { instructor_id: "ida", title: "Robotics", sizes: @sizes, code: "A" }
  var numbers = List.filled_by(@pupils.size, number => number)
  rng.shuffle(edit numbers)
  for number in numbers {
    (id, pupil) = ("{number}", @pupils[number])
    class.students[id] = Student { name: id, email: "", hours: pupil.hours }
    wishes = Wishes { picks: pupil.picks.map(it => "{it}"), avoid: pupil.avoid.map(it => "{it}") }
    db.wishes.put(("c", id), Private(id, wishes))
    if pupil.pin is some(team) { pins[id] = team }
  }

  pins["{@pupils.size}"] = 0
  var last_draft = Draft(class, List.filled(old_team_count, List<Text>()))
  last_draft.pins = pins
  class.draft = last_draft
  class.before_revision = @published.map(teams => teams.map(team => PublishedTeam {
    members: team.map(it => "{it}"),
    hours: [0],
  }))

  db.classes.put("c", class)
  drafts.draft_for(db, "c", db.classes.get("c") else panic("it was just put"), seed)
}

// ## The comparison

// Returns the draft's teams, by number.
fn Model.expect_to_allow(self, draft: Draft) -> List<List<Int>> {
  teams = draft.teams.map(team => team.map(id => id.to_int() else panic("not a student's id")))
  expect teams.flat_map(team => copy team).sorted() == List.filled_by(@pupils.size, it => it)
  expect @allows(teams)
  expect draft.pins.size == @pupils.count(pupil => pupil.pin is not none)
  for number, pupil in @pupils {
    pin = pupil.pin else continue
    place = teams.find_where(team => team.has(number))
    expect draft.pins.get("{number}") == place and (place == pin or pin >= teams.size)
  }

  teams
}

// The search promises no more than to look hard, so these classes are the same in every run.
test "in 600 small classes, a build gives the best teams, and is refused only if there are none" {
  set_time_limit(5m)
  var solvable = 0, settled_by_hours = 0
  splits = List.filled_by(9, size => every_split(size))
  for seed in 0..600 {
    model = Model.drawn(seed)
    scores = splits[model.pupils.size].filter(it => model.allows(it)).map(it => model.score(it))
    built: Draft? = model.build(seed) catch _ { none }
    expect (seed, built.map(it => model.score(model.expect_to_allow(it)))) == (seed, scores.max())

    best = scores.max() else continue
    solvable += 1
    if scores.any(score => score.0 == best.0 and score.1 < best.1) { settled_by_hours += 1 }
  }

  expect 150 < solvable < 450 and settled_by_hours >= 20
}

test "an obstacle is named only if no split is allowed, and any draft is allowed" (seed: u32) {
  set_time_limit(2m)
  model = Model.drawn(seed)
  draft = model.build(seed) catch refusal {
    expect refusal.code == "found_none"
      or not every_split(model.pupils.size).any(teams => model.allows(teams))
    return
  }

  _ = model.expect_to_allow(draft)
}

// ## What a build gives away

// The same class, after everyone has forgotten about half of their names.
fn Model.with_other_lists(self, seed: Int) -> Model {
  var model = self, rng = random.new(seed)
  for edit pupil in model.pupils {
    pupil.picks = pupil.picks.filter(_ => rng.chance(0.5))
    pupil.avoid = pupil.avoid.filter(_ => rng.chance(0.5))
  }

  model
}

// src/secrecy.stet proves this for teams that come in the same order.
test "if other lists lead to the same teams, they lead to the same draft, in the same order" {
  set_time_limit(5m)
  is_revision = each(false, true)
  var compared = 0
  for seed in 0..400 {
    model = if is_revision { Model.drawn_revision(seed) } else { Model.drawn(seed) }
    draft = model.build(seed) catch _ { continue }
    other = model.with_other_lists(seed).build(seed)
    if draft.teams.size < 2 or draft.teams.sorted() != other.teams.sorted() { continue }
    expect (seed, draft) == (seed, other)
    compared += 1
  }

  expect compared >= 40
}

// The same pairs are kept apart, but who asked is drawn again, and so is whether the other picked
// them.
fn Model.with_other_askers(self, seed: Int) -> Model {
  var model = self, rng = random.new(seed)
  for one in 0..@pupils.size {
    for other in 0..one {
      if not @are_apart(one, other) { continue }
      (asker, avoided) = if rng.chance(0.5) { (one, other) } else { (other, one) }
      model.name(asker, avoided, :avoid)
      model.name(avoided, asker, Naming.all[rng.below(3)])
    }
  }

  model
}

type Naming = neither | pick | avoid

fn Model.name(edit self, author: Int, named: Int, naming: Naming) {
  edit pupil = @pupils[author]
  pupil.picks.retain(it => it != named)
  pupil.avoid.retain(it => it != named)
  if naming is :pick { pupil.picks.insert(0, named) }
  if naming is :avoid { pupil.avoid.insert(0, named) }
}

test "a build is the same whichever of a pair asked, and whether or not one picked the other" {
  set_time_limit(5m)
  is_revision = each(false, true)
  var compared = 0
  for seed in 0..400 {
    model = if is_revision { Model.drawn_revision(seed) } else { Model.drawn(seed) }
    other = model.with_other_askers(seed)
    if other == model { continue }
    built: Draft? = model.build(seed) catch _ { none }
    other_built: Draft? = other.build(seed) catch _ { none }
    expect (seed, built) == (seed, other_built)
    if built is not none { compared += 1 }
  }

  expect compared >= 40
}

// ## Revising

// Up to three teams were published, perhaps with a gap. Some students have joined since, and one
// has left. Any pin is to one of those teams, or to a new one.
fn Model.drawn_revision(seed: Int) -> Model {
  var model = Model.drawn(seed), rng = random.stream(seed, 2)
  places: List<Int> = rng.sample([0, 1, 2], 1 + rng.below(3))
  var teams = List.filled(3, List<Int>())
  newcomer_odds = [0.0, 0.0, 0.15, 0.4][rng.below(4)]
  teams[places[0]].push(model.pupils.size)
  for number in 0..model.pupils.size {
    if not rng.chance(newcomer_odds) { teams[places[number % places.size]].push(number) }
  }

  model.published = teams
  for number in 0..model.pupils.size {
    if (model.pupils[number].pin is some(place) and not model.may_number(place))
        or rng.chance(0.5) {
      model.pupils[number].pin = none
    }
  }

  model
}

fn Model.published_team(self, place: Int) -> List<Int> { @published?.get(place) else [] }

fn Model.first_new_place(self) -> Int {
  List.filled_by(3, it => it).last_where(it => not @published_team(it).is_empty()).map(it => it + 1)
    else never
}

fn Model.may_number(self, place: Int) -> Bool {
  place >= @first_new_place() or not @published_team(place).is_empty()
}

fn Model.moves_to(self, team: [Int], place: Int) -> Int {
  team.count(member => [0, 1, 2].any(home => home != place and @published_team(home).has(member)))
}

// The fewest moves of any way to number these teams that keeps the pins. 9 stands for a new number.
fn Model.fewest_moves(self, teams: [List<Int>], free_places: [Int]) -> Int {
  team = teams.first() else return 0
  pin = team.filter_map(member => @pupils[member].pin).first()
  choices: List<Int> = if pin is some(place) { [place] } else { free_places + [9] }
  choices
      .map(
        place => @moves_to(team, place)
          + @fewest_moves(teams[1..], free_places.filter(it => it != place))
      )
      .min()
    else never
}

// The greater score is the better.
fn Model.revision_score(self, teams: [List<Int>]) -> (Int, (List<Int>, Int)) {
  free_places = [0, 1, 2].filter(place => not @pupils.any(pupil => pupil.pin == place))
  (-@fewest_moves(teams, free_places), @score(teams))
}

// Checks the draft's rules, pins and numbers, and returns its score by the numbers that it has.
fn Model.expect_to_revise(self, draft: Draft) -> (Int, (List<Int>, Int)) {
  placed = draft.teams.map(team => team.map(id => id.to_int() else panic("not a student's id")))
  teams = placed.filter(team => not team.is_empty())
  expect teams.flat_map(team => copy team).sorted() == List.filled_by(@pupils.size, it => it)
  expect @allows(teams) and draft.pins.size == @pupils.count(pupil => pupil.pin is not none)
  var moves = 0
  for place, team in placed {
    moves += @moves_to(team, place)
    for member in team {
      pin = @pupils[member].pin
      expect draft.pins.get("{member}") == pin and (pin is none or pin == place)
    }

    is_kept = team.any(it => @pupils[it].pin is not none or @published_team(place).has(it))
    if team.is_empty() or is_kept { continue }
    expect place >= @first_new_place()
      and placed[@first_new_place()..place].all(earlier => not earlier.is_empty())
  }

  (-moves, @score(teams))
}

test "in 1,000 small revisions, a rerun has the fewest moves, and then the best teams" {
  set_time_limit(5m)
  var by_moves = List.filled(9, 0), settled_by_picks = 0
  splits = List.filled_by(9, size => every_split(size))
  for seed in 0..1000 {
    model = Model.drawn_revision(seed)
    scores =
      splits[model.pupils.size].filter(it => model.allows(it)).map(it => model.revision_score(it))
    built: Draft? = model.build(seed) catch _ { none }
    expect (seed, built.map(it => model.expect_to_revise(it))) == (seed, scores.max())

    best = scores.max() else continue
    by_moves[-best.0] += 1
    if scores.any(score => score.0 == best.0 and score.1 < best.1) { settled_by_picks += 1 }
  }

  expect by_moves[..5].all(count => count >= 5) and settled_by_picks >= 50
}

test "any revision keeps the rules, the pins and the numbers" (seed: u32) {
  set_time_limit(2m)
  model = Model.drawn_revision(seed)
  draft = model.build(seed) catch _ { return }
  _ = model.expect_to_revise(draft)
}

test "a rerun moves nobody while the published teams still work, whatever is picked" (seed: u32) {
  set_time_limit(2m)
  var model = Model.drawn(seed)
  first = model.build(seed) catch _ { return }
  model.published = model.expect_to_allow(first)
  for number, edit pupil in model.pupils {
    pupil.pin = first.pins.get("{number}")
    pupil.picks = [(number + 1) % 3].filter(it => it != number and not pupil.avoid.has(it))
  }

  expect model.build(seed + 1) == first
}
