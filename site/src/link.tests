import random
import ./helpers/names { close, walkway }
import ./helpers/student { play_at_random }

// The flow and the spare width.
fn figures(ending: Str) -> (Int, Int)? {
  open(ending).map(it => (it.flow.total, Int(it.flow.network.spare)))
}

test "a town's name alone opens it as it begins" {
  endings = ["riverside", "village", "wrong-way", "one-bridge", "ring"]
  for k, ending in endings { expect open(ending) == Puzzle(Lesson.all[k]) }
}

test "a link sets just the widths that it names, and the spare pile gives or takes the rest" {
  var puzzle = Puzzle(:village)
  for to in ["Church", "Church", "Pond"] {
    puzzle.move(:spare, :walkway(walkway(puzzle, "Market", to)))
  }

  expect open("village/Market-Church=5/Market-Pond=3") == puzzle
  expect figures("village/Market-Church=5/Market-Pond=3") == some((12, 0))
  expect figures("village/Lower-Pond=0") == some((5, 7))
  expect figures("one-bridge/Mill-Chapel=3/Wharf-Quay=0") == some((15, 6))
}

test "capitals don't matter" {
  expect figures("RING/circus-statue=2/Statue-Stadium=5") == some((21, 0))
  expect figures("Wrong-Way/HILL-TOWER=7") == some((16, 3))
}

test "a width that the walkway already has changes nothing" {
  expect open("village/Market-Church=3/Church-Orchard=0") == Puzzle(:village)
}

test "a walkway can be named before the one that pays for it, or that makes way for it" {
  (town, first, second) = each(
    ("village", "Market-Church=12", "Upper-Market=2"),
    ("village", "Pond-Market=1", "Market-Pond=0"),
    ("one-bridge", "Bandstand-Orchard=1", "Statue-Stadium=0"),
    ("ring", "Circus-Statue=2", "Statue-Stadium=5"),
  )
  expect open("{town}/{first}") is none and open("{town}/{first}/{second}") is not none
  expect open("{town}/{first}/{second}") == open("{town}/{second}/{first}")
}

test "a link that's misspelled can't be opened" {
  ending = each(
    "",
    "paris",
    "wrong_way",
    "village/",
    "/village",
    "village//Market-Pond=1",
    "Market-Pond=1",
    "village/Market-Castle=2",
    "village/Market-Quay=2",
    "village/Market=2",
    "village/Market-Pond",
    "village/Market-Pond=",
    "village/Market-Pond=two",
    "village/Market-Pond=-1",
    "village/Market-Pond=+1",
    "village/Market-Pond=1.5",
    "village/Market-Pond=1=1",
    "village/Market-Pond-Orchard=1",
    "village/Market-Pond=18446744073709551617",
    "village/ring",
  )
  expect open(ending) is none
}

test "a walkway can't be named twice, even with the same width" {
  (first, second) = each((1, 3), (1, 1), (2, 2), (2, 1), (0, 0))
  expect open("village/Market-Pond={first}/Lower-Pond=3/market-pond={second}") is none
}

test "a link can't build what a student couldn't" {
  expect open("village/Orchard-Stadium=12") is not none
  expect open("village/Orchard-Stadium=13/Market-Pond=0") is none
  expect open("village/Market-Church=6") is not none
  expect open("village/Market-Church=7") is none
  expect open("village/Pond-Market=1") is none
  for name in ["Mill-Statue", "Quay-Chapel"] { expect open("riverside/{name}=1") is not none }
  expect open("riverside/Mill-Statue=1/Quay-Chapel=1") is none
  for name in ["Stadium-Statue", "Market-North", "North-Stadium", "Chapel-Stadium", "Mill-Mill"] {
    for width in 0..=1 { expect open("one-bridge/{name}={width}") is none }
  }
}

test "shuffling a link's walkways never changes what it opens, or whether it does" {
  lesson = each(Lesson.all)
  names = names_in(lesson.town())
  var rng = random.new(0), outcomes = Set<Bool>()
  for _ in 0..100 {
    var parts =
      List.filled_by(2 + rng.below(4), _ => { "{names[rng.below(names.size)]}={rng.below(3)}" })
    opened = open("{lesson.slug}/{parts.join("/")}")
    rng.shuffle(edit parts)
    expect open("{lesson.slug}/{parts.join("/")}") == opened
    outcomes.add(opened is none)
  }

  expect outcomes.size == 2
}

test "a copied link names just the walkways that differ from how the town begins" {
  expect ending_for(Puzzle(:wrong_way)) == "wrong-way"
  var puzzle = Puzzle(:one_bridge)
  close(edit puzzle, "Wharf", "Quay")
  puzzle.move(:spare, :walkway(walkway(puzzle, "Mill", "Chapel")))
  there_and_back = walkway(puzzle, "North", "Market")
  puzzle.move(:spare, :walkway(there_and_back))
  puzzle.move(:walkway(there_and_back), :spare)
  expect ending_for(puzzle) == "one-bridge/Mill-Chapel=1/Wharf-Quay=0"
}

test "after any run of moves, a copied link opens the same town" (seed: u16) {
  var rng = random.new(seed), puzzle = Puzzle(each(Lesson.all))
  for _ in 0..4 {
    play_at_random(edit puzzle, edit rng, 60)
    expect open(ending_for(puzzle)) == puzzle
  }
}

// A browser would escape some other characters, and the link itself uses "/", "-" and "=".
test "every place has a name of its own, in plain letters" {
  names = each(Lesson.all).town().sites.map(site => site.name.lower_ascii())
  expect Set.of(names).size == names.size
  expect names.all(name => name.bytes.all(letter => letter is 'a'..='z'))
}

// The proof that a copied link opens the same town rests on this.
expect Lesson.all.all(lesson => are_clear(names_in(lesson.town())))
