import random
import ./helpers/evenings { under_way }
import ./helpers/names { close, walkway }
import ./helpers/student { play_at_random }
import ./lessons { Lesson }
import ./link

fn play(edit puzzle: Puzzle, from: Holder, to: Holder) -> Text {
  before = copy puzzle
  puzzle.move(from, to)
  describe(before, puzzle, from, to)
}

test "each kind of move in the village is explained" {
  var puzzle = Puzzle(:village)
  upper: Holder = :walkway(walkway(puzzle, "Upper", "Market"))
  church: Holder = :walkway(walkway(puzzle, "Market", "Church"))
  pond: Holder = :walkway(walkway(puzzle, "Market", "Pond"))
  expect play(edit puzzle, :spare, upper).starts_with("Still 9 a beat. Upper to Market wasn't")
  expect play(edit puzzle, upper, :spare).starts_with("Still 9 a beat. The crowd can do without")
  expect play(edit puzzle, church, :spare).starts_with("Down to 8 a beat.")
  expect play(edit puzzle, :spare, church).starts_with("Up to 9 a beat. The line stays")
  expect play(edit puzzle, church, pond).starts_with("Still 9 a beat. Moving width along the line")
  expect play(edit puzzle, :spare, pond).starts_with("Still 9 a beat. Another set")
}

test "a walkway that another narrowest line marked isn't said to have been no hindrance" {
  var puzzle = Puzzle(:riverside)
  puzzle.move(:spare, :walkway(walkway(puzzle, "Market", "Quay")))
  expect play(edit puzzle, :spare, :walkway(walkway(puzzle, "Statue", "Arcade")))
    == "Still 18 a beat. Statue to Arcade was on a narrowest line, but another is just as narrow."
  expect play(edit puzzle, :spare, :walkway(walkway(puzzle, "North", "Clock")))
    == "Still 18 a beat. North to Clock wasn't what held the crowd back, so width there doesn't help yet."

  // This one crosses a narrowest line too, but wasn't there to be marked.
  expect play(edit puzzle, :spare, :walkway(walkway(puzzle, "Arcade", "Orchard")))
    .starts_with("Still 18 a beat. Arcade to Orchard wasn't")
}

test "the goal is announced once, as it's reached" {
  var puzzle = Puzzle(:village)
  church: Holder = :walkway(walkway(puzzle, "Market", "Church"))
  pond: Holder = :walkway(walkway(puzzle, "Lower", "Pond"))
  orchard: Holder = :walkway(walkway(puzzle, "Pond", "Orchard"))
  upper: Holder = :walkway(walkway(puzzle, "Upper", "Market"))
  gate: Holder = :walkway(walkway(puzzle, "Orchard", "Stadium"))
  for to in [church, church, pond] { expect play(edit puzzle, :spare, to).starts_with("Up to") }
  expect play(edit puzzle, gate, orchard).starts_with("Still 12 a beat.")
  expect play(edit puzzle, upper, pond) == "That's the goal: 13 a beat, on the same budget!"
  expect not describe(puzzle, puzzle, upper, pond).contains("goal")
}

test "the line isn't said to leap when only a plaza that's cut off changes sides" {
  var puzzle = Puzzle(:village)
  church: Holder = :walkway(walkway(puzzle, "Market", "Church"))
  pond: Holder = :walkway(walkway(puzzle, "Market", "Pond"))
  for _ in 0..5 {
    puzzle.move(:walkway(walkway(puzzle, "Church", "Stadium")), :spare)
  }

  for _ in 0..2 { puzzle.move(church, :spare) }
  expect play(edit puzzle, church, pond).starts_with("Up to 7 a beat, and the same narrow place")
}

test "the line is said to leap when other walkways are marked" {
  var puzzle = Puzzle(:village)
  pond: Holder = :walkway(walkway(puzzle, "Market", "Pond"))
  for _ in 0..2 {
    puzzle.move(:walkway(walkway(puzzle, "Upper", "Market")), :spare)
  }

  expect play(edit puzzle, :spare, pond).starts_with("Up to 10 a beat, and the line has leapt")
}

test "a walkway that's drawn to a plaza with no way on isn't said to make the line leap" {
  (ending, from, to, flow) = each(
    ("one-bridge/Chapel-Bandstand=0", "Mill", "Chapel", 12),
    ("one-bridge/Boathouse-Orchard=0", "Wharf", "Boathouse", 12),
    ("village/Church-Stadium=0/Market-Church=0", "Market", "Church", 6),
  )

  var puzzle = link.open(ending) else panic("the link can't be opened")
  expect play(edit puzzle, :spare, :walkway(walkway(puzzle, from, to)))
    == "Still {flow} a beat. {from} to {to} wasn't what held the crowd back, so width there doesn't help yet."
}

test "the line is said to leap when a walkway is widened past a tie" {
  var puzzle = Puzzle(:village)
  (church, gate) = (walkway(puzzle, "Market", "Church"), walkway(puzzle, "Church", "Stadium"))
  for _ in 0..2 { puzzle.move(:spare, :walkway(church)) }
  expect play(edit puzzle, :spare, :walkway(church))
    == "Still 11 a beat. Another set of walkways is just as narrow, and the line has leapt to it."
  expect puzzle.flow.marked.has(gate) and not puzzle.flow.marked.has(church)
}

test "a remark has the new flow, and says that the line has leapt only if it has" (seed: u16) {
  var rng = random.new(seed), puzzle = Puzzle(each(Lesson.all))
  play_at_random(edit puzzle, edit rng, each(0, 200))
  for _ in 0..20 {
    before = copy puzzle.flow
    from = rng.choice(puzzle.open_walkways()) else panic("the budget has gone")
    to = rng.choice(if rng.chance(0.5) { before.marked } else { puzzle.open_walkways() })
      else return
    remark = play(edit puzzle, :walkway(from), :walkway(to)) catch :too_wide { continue }
    after = puzzle.flow
    if after.total == 0 or remark.contains("goal") { continue }
    trend = if after.total > before.total {
      "Up to"
    } else if after.total < before.total {
      "Down to"
    } else {
      "Still"
    }

    expect remark.starts_with("{trend} {after.total} a beat")
    if remark.contains("has leapt") { expect after.marked != before.marked }
    if remark.contains("The line stays") { expect after.is_near == before.is_near }
    if remark.contains("wasn't what held") { expect not before.marked.has(to) }
  }
}

test "wherever width goes, even to a new walkway, a leap or a tie is told of only if there's one" {
  set_time_limit(2m)
  var position = Puzzle(each(Lesson.all)), rng = random.new(each(0..3))
  for _ in 0..8 {
    play_at_random(edit position, edit rng, 40)
    before = position.flow
    for to in 0..position.town.paths.size {
      var puzzle = copy position
      from = rng.choice(position.open_walkways().map(id => Holder.walkway(id)) + [Holder.spare])
        else panic("there's always the spare pile")
      remark = play(edit puzzle, from, :walkway(to)) catch _ { continue }
      after = puzzle.flow
      if remark.contains("leapt") { expect after.marked != before.marked }
      if remark.contains("just as narrow") {
        expect after.total == before.total
        expect after.marked != before.marked or Ties(before).lines.size > 1
      }

      if remark.contains("wasn't what held") { expect not Ties(before).marks(to) }
    }
  }
}

test "an ending says how many got in, and how many were cut off" {
  var puzzle = Puzzle(:village), day = under_way(Puzzle(:village))
  var undisturbed = copy day
  undisturbed.pass(20_000)
  expect describe_ending(undisturbed)
    == "Full house! Everyone got in within 9,283 beats. The next crowd is on its way."

  close(edit puzzle, "Lower", "Pond")
  day.reroute(puzzle)
  day.pass(20_000)
  expect describe_ending(day)
    == "Kick-off! 79,148 got in within {day.beats.with_commas()} beats, and 852 were cut off. The next crowd is on its way."
}

test "closing the gate on the last fan ends the evening, and one was cut off" {
  var puzzle = Puzzle(:riverside), day = MatchDay(Puzzle(:riverside))
  day.pass(5352)
  for gate in ["Bandstand", "Terrace", "Arcade", "Orchard"] { close(edit puzzle, gate, "Stadium") }
  day.reroute(puzzle)
  expect day.is_over()
  expect describe_ending(day)
    == "Kick-off! 79,999 got in within 5,352 beats, and 1 was cut off. The next crowd is on its way."
}
