// The ending of a link, such as "village/Market-Church=5/Market-Pond=3". It names a town, and then
// any walkways with their widths.
import ./lessons { Lesson }
import ./puzzle { Puzzle }
import ./rules/network { Width }
import ./town { Town }

data Entry { id: Size, width: Width }

// It names just the walkways that differ from how the town begins.
pub fn ending_for(puzzle: Puzzle) -> Text {
  var ending = Text(puzzle.lesson.slug)
  for id, name in names_in(puzzle.town) {
    width = puzzle.width_of(id)
    if width != puzzle.town.network.walkways[id].width { ending.add("/{name}={width}") }
  }

  ending
}

// The town that a link opens, unless it can't be used. Its widths are only judged all together, so
// a walkway may be named before the one that pays for it, or that makes way for it.
pub fn open(ending: Str) -> Puzzle? {
  parts = ending.split('/').list()
  start = Puzzle(try Lesson.all.first_where(lesson => lesson.slug.equals_no_case_ascii(parts[0])))
  start.with_widths(try read_widths(start.town, parts[1..]))
}

// A walkway that isn't named is as the town begins.
fn read_widths(town: Town, parts: [Str]) -> List<Width>? {
  names = names_in(town)
  var widths = town.network.widths(), is_named = List.filled(widths.size, false)
  for part in parts {
    entry = try read_entry(names, part)
    if is_named[entry.id] { return none }
    (widths[entry.id], is_named[entry.id]) = (entry.width, true)
  }

  widths
}

fn read_entry(names: [Text], part: Str) -> Entry? {
  (name, some(digits)) = part.cut('=') else return none
  id = try names.find_where(it => it.equals_no_case_ascii(name))
  Entry { id, width: try Width.of(try digits.parse_digits(10)) }
}

// What a link calls each of the walkways that are there or could be drawn.
fn names_in(town: Town) -> List<Text> {
  town.network.walkways.map(it => "{town.sites[it.from].name}-{town.sites[it.to].name}")
}
