// The ending of a link, such as "village/Market-Church=5/Market-Pond=3". It names a town, and then
// any walkways with their widths.
import ./lessons { Lesson }
import ./puzzle { Puzzle }
import ./rules/network { Width }
import ./town { Town }

data Entry { id: Size, width: Width }

// It names just the walkways that differ from how the town begins.
pub fn ending_for(puzzle: Puzzle) -> Text {
  write(
    puzzle.lesson,
    names_in(puzzle.town),
    puzzle.town.network.widths(),
    puzzle.flow.network.widths(),
  )
}

fn write(lesson: Lesson, names: [Text], before: [Width], after: [Width]) -> Text {
  require names.size == before.size, names.size == after.size
  claim if are_clear(names) {
    result.parts('/')[0] == lesson.slug
      and list_changes(names, result.parts('/')[1..], before, after, names.size)
  }

  var ending = Text(lesson.slug)
  for id, name in names {
    // What has been written so far reads back as the changes so far.
    invariant if are_clear(names) {
      ending.parts('/')[0] == lesson.slug
        and list_changes(names, ending.parts('/')[1..], before, after, id)
    }

    if after[id] == before[id] { continue }
    part = "{name}={after[id]}"
    proof a_part_reads_back(names, id, after[id], part)
    proof one_more_change(names, ending.parts('/')[1..], before, after, id, part)
    ending.add("/{part}")
  }

  ending
}

// The town that a link opens, unless it can't be used. Its widths are only judged all together, so
// a walkway may be named before the one that pays for it, or that makes way for it.
pub fn open(ending: Str) -> Puzzle? {
  claim if result is some(opened) {
    (names, walkways) = (names_in(opened.town), ending.parts('/')[1..])
    opened.lesson.slug.equals_no_case_ascii(ending.parts('/')[0])
      and are_readable(names, walkways)
      and follow(names, walkways, opened.town.network.widths(), opened.flow.network.widths())
  }

  parts = ending.bytes.split('/').list()
  start = Puzzle(try lesson_named(parts[0]))
  start.with_widths(try read_widths(names_in(start.town), start.town.network.widths(), parts[1..]))
}

fn lesson_named(slug: [u8]) -> Lesson? {
  claim every lesson: Lesson { (result == lesson) == lesson.slug.equals_no_case_ascii(slug) }

  Lesson.all.first_where(lesson => lesson.slug.equals_no_case_ascii(slug))
}

// A walkway that isn't named keeps its width.
fn read_widths(names: [Text], before: [Width], parts: [[u8]]) -> List<Width>? {
  require names.size == before.size
  claim (result is not none) == are_readable(names, parts)
  claim if result is some(widths) { follow(names, parts, before, widths) }

  var widths: List<Width> = before, is_named = List.filled(before.size, false)
  for at, part in parts {
    invariant is_named.size == names.size and every id, it in is_named {
      it == any earlier in parts[..at] { id_in(names, earlier) == id }
    }

    entry = try read_entry(names, part)
    if is_named[entry.id] { return none }
    (widths[entry.id], is_named[entry.id]) = (entry.width, true)
  }

  widths
}

fn read_entry(names: [Text], part: [u8]) -> Entry? {
  (name, some(digits)) = part.cut('=') else return none
  Entry { id: try find_name(names, name), width: try Width.of(try digits.parse_digits(10)) }
}

fn find_name(names: [Text], name: [u8]) -> Size? {
  names.find_where(it => it.equals_no_case_ascii(name))
}

// What a link calls each of the walkways that are there or could be drawn.
fn names_in(town: Town) -> List<Text> {
  town.network.walkways.map(it => "{town.sites[it.from].name}-{town.sites[it.to].name}")
}

// No two names are alike, and none has a character that a link is split at. The prover can't lay
// out a town, so a test checks this of all five.
fn are_clear(names: [Text]) -> Bool {
  every id, name in names {
    not name.has('/') and not name.has('=') and find_name(names, name) == id
  }
}

spec fn id_in(names: [Text], part: [u8]) -> Int {
  if read_entry(names, part) is some(entry) { entry.id } else { -1 }
}

// Each part gives a walkway a width, and no two name the same one.
spec fn are_readable(names: [Text], parts: [[u8]]) -> Bool {
  (every part in parts { read_entry(names, part) is not none })
    and parts.all_distinct(part => id_in(names, part))
}

// Each walkway that's named has the width that it's given, and the rest are as they were.
spec fn follow(names: [Text], parts: [[u8]], before: [Width], after: [Width]) -> Bool {
  after.size == before.size
    and (every part in parts {
      read_entry(names, part) is some(entry)
        and entry.id < after.size
        and after[entry.id] == entry.width
    })
    and every id, width in before {
      after[id] == width or any part in parts { id_in(names, part) == id }
    }
}

// Of the first `count` walkways, the parts name just those that have changed, once each.
spec fn list_changes(
  names: [Text],
  parts: [[u8]],
  before: [Width],
  after: [Width],
  count: Int,
) -> Bool {
  require count <= before.size, count <= after.size

  are_readable(names, parts)
    and (every part in parts {
      read_entry(names, part) is some(entry)
        and entry.id < count
        and entry.width == after[entry.id]
        and entry.width != before[entry.id]
    })
    and every id in 0..count {
      before[id] == after[id] or any part in parts { id_in(names, part) == id }
    }
}

proof fn a_part_reads_back(names: [Text], id: Size, width: Width, part: Str) {
  require id < names.size, part == "{names[id]}={width}"
  claim if are_clear(names) {
    read_entry(names, part) == Entry { id, width } and not part.has('/')
  }
}

proof fn one_more_change(
  names: [Text],
  parts: [[u8]],
  before: [Width],
  after: [Width],
  id: Size,
  part: [u8],
) {
  require id < before.size, id < after.size, before[id] != after[id]
  claim if list_changes(names, parts, before, after, id)
      and read_entry(names, part) == (Entry { id, width: after[id] }) {
    list_changes(names, parts + [part], before, after, id + 1)
  }
}

proof fn changes_read_back(names: [Text], before: [Width], after: [Width], parts: [[u8]]) {
  require names.size == before.size, names.size == after.size
  require list_changes(names, parts, before, after, names.size)
  claim read_widths(names, before, parts) == some(after)
}

// A copied link opens with exactly the widths that it was copied from.
pub proof fn a_copied_link_opens_the_same(puzzle: Puzzle, ending: Str) {
  require are_clear(names_in(puzzle.town)), ending == ending_for(puzzle)
  claim if open(ending) returns answer {
    answer is some(opened)
      and opened.lesson == puzzle.lesson
      and opened.flow.network == puzzle.flow.network
  }

  changes_read_back(
    names_in(puzzle.town),
    puzzle.town.network.widths(),
    puzzle.flow.network.widths(),
    ending.parts('/')[1..],
  )
}

proof fn order_never_changes_the_widths(
  names: [Text],
  before: [Width],
  one: [[u8]],
  other: [[u8]],
) {
  require names.size == before.size, is_permutation(one, other)
  claim read_widths(names, before, one) == read_widths(names, before, other)

  permutation_distinct(one, other, part => id_in(names, part))
  permutation_has_same_items(one, other)
}

// The order of a link's walkways never changes what it opens, or whether it does.
pub proof fn order_never_matters(one: Str, other: Str) {
  require one.parts('/')[0] == other.parts('/')[0]
  require is_permutation(one.parts('/')[1..], other.parts('/')[1..])
  claim if open(one) returns first and open(other) returns second { identical(first, second) }

  if lesson_named(one.parts('/')[0]) is some(lesson)
      and Puzzle(lesson) returns start
      and names_in(start.town) returns names {
    order_never_changes_the_widths(
      names,
      start.town.network.widths(),
      one.parts('/')[1..],
      other.parts('/')[1..],
    )
  }
}
