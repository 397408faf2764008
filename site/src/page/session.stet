// What the page knows: the puzzle as it stands, any hunt in it, and how it's being looked at.
import shading { Vec2, vec2 }
import extra/undo
import ../commentary
import ../hunt { Hunt }
import ../lens { Lens }
import ../lessons { Lesson, introduction }
import ../puzzle { Puzzle, Refusal }
import ../rules/network { Holder }
import ../shown_line { ShownLine }

pub var current = Puzzle(:riverside)
pub var history = undo.History<Puzzle>.new()

// A hunt is kept apart from the puzzle, so Undo knows nothing of it.
var hunt: Hunt? = none
pub live is_hunting = @hunt is not none
pub live line = ShownLine(@current, @hunt?.line)

// The student's line is always added up on the widths that are shown.
tested claim if @hunt is some(hunt) { hunt.line.flow == @current.flow }

// The sentence that's shown under the town.
pub data Remark { text: Text, is_refusal: Bool = false }
pub var remark = Remark { text: introduction(:riverside) }

// A town as it was left, with what Undo can bring back there.
data Work { puzzle: Puzzle, history: undo.History<Puzzle> = undo.History<Puzzle>.new() }
var set_aside = Map<Lesson, Work>()

// Each link starts an evening afresh, even in the town that's already open.
pub var links_opened = 0

var window_size = vec2(1280, 800)
pub live framing = Lens(@current.town, @window_size)

pub fn resize(size: Vec2) {
  if size != @window_size { @window_size = size }
}

pub fn tell(text: Str) { @remark = Remark { text } }

pub fn complain(text: Str) { @remark = Remark { text, is_refusal: true } }

pub fn refuse(refusal: Refusal) { complain(refusal.reason) }

// The ways in which the town or its widths can change.
type Change = opened | linked | moved(from: Holder, to: Holder) | undone | started_over

// Nothing else sets `current`, so no change can leave a hunt or the remark behind.
fn change_to(take puzzle: Puzzle, change: Change) {
  before = replace(edit @current, puzzle)
  if @is_hunting { keep_hunt_up(before, change) } else { tell(remark_on(before, change)) }
}

fn remark_on(before: Puzzle, change: Change) -> Text {
  rate = "{@current.flow.total} a beat"
  match change {
    :opened if @current.flow.network != @current.town.network =>
      "This town is as you left it, at {rate}."
    :opened | :started_over => introduction(@current.lesson)
    :linked => "Opened from a link, at {rate}."
    :moved(from, to) => commentary.describe(before, @current, from, to)
    :undone => "Undone, and the flow is {rate}."
  }
}

fn keep_hunt_up(before: Puzzle, change: Change) {
  if change is :opened | :linked { return start_hunt() }

  // Start over may have changed no width, and then the finds and the remark still stand.
  if @current.flow.network == before.flow.network { return }
  if edit @hunt is some(hunt) {
    hunt.reroute(@current.flow)
    standing = commentary.describe_hunt(hunt)
    if change is :moved(_, _) and commentary.describe_goal(before, @current) is some(news) {
      tell("{news} {standing}")
    } else {
      tell(standing)
    }
  }
}

pub fn open(lesson: Lesson) { switch_to(lesson, none) }

pub fn open_linked(take puzzle: Puzzle) {
  @links_opened += 1
  switch_to(puzzle.lesson, puzzle)
}

// A link's puzzle takes the place of the work in its town, and of all that Undo could bring back.
fn switch_to(lesson: Lesson, take linked: Puzzle?) {
  @set_aside[@current.lesson] = Work { puzzle: @current, history: @history }
  if linked is some(puzzle) { @set_aside[lesson] = Work { puzzle } }
  work = @set_aside.swap_remove(lesson) else Work { puzzle: Puzzle(lesson) }
  @history = take work.history
  change_to(take work.puzzle, if linked is none { :opened } else { :linked })
}

pub fn move(from: Holder, to: Holder) {
  if from == to { return }
  var puzzle = @current
  puzzle.move(from, to) catch refusal { return refuse(refusal) }
  @history.record(@current)
  change_to(puzzle, :moved(from, to))
}

pub fn step_back() {
  var puzzle = @current
  if @history.undo(edit puzzle) { change_to(puzzle, :undone) }
}

pub fn start_over() {
  puzzle = Puzzle(@current.lesson)
  if puzzle != @current { @history.record(@current) }
  change_to(puzzle, :started_over)
}

pub fn start_hunt() {
  begun = Hunt(@current.flow)
  tell(commentary.introduce_hunt(begun))
  @hunt = begun
}

pub fn end_hunt() {
  @hunt = none
  tell("The hunt is over, and the bright line is back.")
}

pub fn change_side(place: Size) {
  if edit @hunt is some(hunt) {
    if hunt.change_side(place) { return tell(commentary.describe_hunt(hunt)) }
    complain("The stations stay behind your line, and the stadium beyond it.")
  }
}

pub fn show_next_line() {
  if edit @hunt is some(hunt) {
    number = hunt.show_next() + 1
    tell("Narrowest line {number.with_commas()} of {hunt.ties.lines.size.with_commas()}.")
  }
}
