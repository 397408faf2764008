// Lets tests pick out places and walkways by name.
import ../puzzle { Puzzle }

pub fn place(puzzle: Puzzle, name: Str) -> Size {
  puzzle.town.sites.find_where(site => site.name == name) else panic("no such place")
}

pub fn walkway(puzzle: Puzzle, from: Str, to: Str) -> Size {
  puzzle.town.walkway_between(place(puzzle, from), place(puzzle, to)) else panic("no such walkway")
}

// Moves all of a walkway's width to the spare pile.
pub fn close(edit puzzle: Puzzle, from: Str, to: Str) {
  id = walkway(puzzle, from, to)
  for _ in 0..puzzle.width_of(id) { puzzle.move(:walkway(id), :spare) }
}
