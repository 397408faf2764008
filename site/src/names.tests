// Lets tests pick out places and walkways by name.
import ./puzzle { Puzzle }

pub fn place(puzzle: Puzzle, name: Str) -> Size {
  puzzle.town.sites.find_where(site => site.name == name) else panic("no such place")
}

pub fn walkway(puzzle: Puzzle, from: Str, to: Str) -> Size {
  puzzle.town.walkway_between(place(puzzle, from), place(puzzle, to)) else panic("no such walkway")
}
