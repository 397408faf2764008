// Says what a move did to the flow and why, how a hunt stands, and how an evening ended.
import ./hunt { Hunt }
import ./match_day { MatchDay }
import ./puzzle { Puzzle }
import ./rules/cuts { is_marked }
import ./rules/flow { Flow }
import ./rules/network { Holder }
import ./rules/ties { Ties, is_narrowest }

pub fn describe(before: Puzzle, after: Puzzle, from: Holder, to: Holder) -> Text {
  rate = "{after.flow.total} a beat"
  if describe_goal(before, after) is some(news) { return news }
  match effect_of(before.flow, after.flow, from, to) {
    :blocked => "There's no way through to the stadium, so everyone waits."
    :lowered => "Down to {rate}. That width was needed where it was."
    :spared => "Still {rate}. The crowd can do without that width, and now it's spare."
    :along_line => "Still {rate}. Moving width along the line doesn't change its sum."
    :tied(id) => "Still {rate}. {before.town.walkway_name(id)} was on a narrowest line, but another is just as narrow."
    :no_help(id) => "Still {rate}. {before.town.walkway_name(id)} wasn't what held the crowd back, so width there doesn't help yet."
    :leapt_to_tie =>
      "Still {rate}. Another set of walkways is just as narrow, and the line has leapt to it."
    :line_stayed => "Up to {rate}. The line stays where it is, since nowhere else is narrower."
    :same_place => "Up to {rate}, and the same narrow place still holds the crowd back."
    :leapt => "Up to {rate}, and the line has leapt to another narrow place."
  }
}

pub fn describe_goal(before: Puzzle, after: Puzzle) -> Text? {
  if before.is_solved() or not after.is_solved() { return none }
  "That's the goal: {after.flow.total} a beat, on the same budget!"
}

// What a move did to the flow and its line.
type Effect =
  | blocked
  | lowered
  | spared
  | along_line
  | tied(Size)
  | no_help(Size)
  | leapt_to_tie
  | line_stayed
  | same_place
  | leapt

fn effect_of(before: Flow, after: Flow, from: Holder, to: Holder) -> Effect {
  // The line has leapt only if the marked walkways have changed.
  claim if result is :leapt | :leapt_to_tie {
    any id: Size { before.marked.has(id) != after.marked.has(id) }
  }

  // Another is just as narrow only if the line that was leapt to has the same sum, or if the
  // walkway was on a narrowest line other than the bright one.
  claim if result is :leapt_to_tie { after.total == before.total }
  claim if result is :tied(id) {
    not before.marked.has(id) and any line: List<Bool> {
      is_narrowest(before, line) and is_marked(before.network, line, id)
    }
  }

  if after.total == 0 { return :blocked }
  if after.total < before.total { return :lowered }
  if after.total > before.total {
    if after.is_near == before.is_near { return :line_stayed }

    // A plaza that's cut off can change sides without changing which walkways are marked.
    return if after.marked.all(id => crosses_bright_line(before, id)) {
      :same_place
    } else {
      :leapt
    }
  }

  :walkway(id) = to else return :spared
  if not crosses_bright_line(before, id) {
    return if Ties(before).marks(id) { :tied(id) } else { :no_help(id) }
  }

  if from is :walkway(donor) and crosses_bright_line(before, donor) { return :along_line }

  // A new walkway to a plaza that's cut off only brings that behind the line.
  if Set.of(after.marked) == Set.of(before.marked) { :no_help(id) } else { :leapt_to_tie }
}

// It crosses toward the stadium. It may be closed, and so not be marked.
fn crosses_bright_line(flow: Flow, id: Size) -> Bool {
  flow.network.walkways[id].leads_out(flow.is_near)
}

pub fn introduce_hunt(hunt: Hunt) -> Text {
  if hunt.line.is_narrowest() { return describe_hunt(hunt) }
  "Click or tap a plaza to move it across your green line. Can you get its sum down to the flow of {hunt.line.flow.total}?"
}

pub fn describe_hunt(hunt: Hunt) -> Text {
  line = hunt.line
  if line.is_narrowest() {
    count = hunt.ties.lines.size
    return "That's a narrowest line! You've found {hunt.found().with_commas()} of {count.with_commas()}."
  }

  "Your line crosses {line.width}: the flow of {line.flow.total}, plus {line.unused} unused, plus {line.coming_back} coming back."
}

pub fn describe_ending(day: MatchDay) -> Text {
  got_in = "got in within {day.beats.with_commas()} beats"
  if day.is_full() {
    return "Full house! Everyone {got_in}. The next crowd is on its way."
  }

  left_out = if day.fans_cut_off() == 1 {
    "1 was"
  } else {
    "{day.fans_cut_off().with_commas()} were"
  }

  "Kick-off! {day.inside().with_commas()} {got_in}, and {left_out} cut off. The next crowd is on its way."
}
