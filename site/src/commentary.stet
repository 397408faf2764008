// Says what a move did to the flow and why, how a hunt stands, and how an evening ended.
import ./hunt { Hunt }
import ./match_day { MatchDay }
import ./puzzle { Puzzle }
import ./rules/network { Holder }
import ./rules/ties { Ties }

pub fn describe(before: Puzzle, after: Puzzle, from: Holder, to: Holder) -> Text {
  rate = "{after.flow.total} a beat"
  if describe_goal(before, after) is some(news) { return news }
  if after.flow.total == 0 {
    return "There's no way through to the stadium, so everyone waits."
  }

  if after.flow.total < before.flow.total {
    return "Down to {rate}. That width was needed where it was."
  }

  if after.flow.total == before.flow.total {
    return "Still {rate}. {why_no_gain(before, from, to)}"
  }

  if after.flow.is_near == before.flow.is_near {
    "Up to {rate}. The line stays where it is, since nowhere else is narrower."
  } else if after.flow.marked.all(id => leads_out(before, :walkway(id))) {
    // A dead end can change sides without changing which walkways are marked.
    "Up to {rate}, and the same narrow place still holds the crowd back."
  } else {
    "Up to {rate}, and the line has leapt to another narrow place."
  }
}

pub fn describe_goal(before: Puzzle, after: Puzzle) -> Text? {
  if before.is_solved() or not after.is_solved() { return none }
  "That's the goal: {after.flow.total} a beat, on the same budget!"
}

fn why_no_gain(before: Puzzle, from: Holder, to: Holder) -> Text {
  :walkway(id) = to else return "The crowd can do without that width, and now it's spare."
  if not leads_out(before, to) {
    name = before.town.walkway_name(id)
    if Ties(before.flow).marks(id) {
      return "{name} was on a narrowest line, but another is just as narrow."
    }

    "{name} wasn't what held the crowd back, so width there doesn't help yet."
  } else if leads_out(before, from) {
    "Moving width along the line doesn't change its sum."
  } else {
    "Another set of walkways is just as narrow, and the line has leapt to it."
  }
}

fn leads_out(puzzle: Puzzle, holder: Holder) -> Bool {
  :walkway(id) = holder else return false
  walkway = puzzle.flow.network.walkways[id]
  puzzle.flow.is_near[walkway.from] and not puzzle.flow.is_near[walkway.to]
}

pub fn introduce_hunt(hunt: Hunt) -> Text {
  if hunt.line.is_narrowest() { return describe_hunt(hunt) }
  "Click or tap a plaza to move it across your green line. Can you get its sum down to the flow of {hunt.line.flow.total}?"
}

pub fn describe_hunt(hunt: Hunt) -> Text {
  line = hunt.line
  if line.is_narrowest() {
    count = hunt.ties.lines.size
    return "That's a narrowest line! You've found {hunt.found().with_commas()} of {count.with_commas()}."
  }

  "Your line crosses {line.width}: the flow of {line.flow.total}, plus {line.unused} unused, plus {line.coming_back} coming back."
}

pub fn describe_ending(day: MatchDay) -> Text {
  got_in = "got in within {day.beats.with_commas()} beats"
  if day.is_full() {
    return "Full house! Everyone {got_in}. The next crowd is on its way."
  }

  left_out = if day.stranded() == 1 { "1 was" } else { "{day.stranded().with_commas()} were" }
  "Kick-off! {day.inside().with_commas()} {got_in}, and {left_out} cut off. The next crowd is on its way."
}
