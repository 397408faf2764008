// What the page knows: the puzzle as it stands, any hunt in it, and how it's being looked at.
import shading { Vec2, vec2 }
import extra/undo
import ../commentary
import ../hunt { Hunt }
import ../lens { Lens }
import ../lessons { Lesson, introduction }
import ../puzzle { Puzzle, Refusal }
import ../rules/line { Line }
import ../rules/network { Holder }

pub var current = Puzzle(:riverside)
pub var history = undo.History<Puzzle>.new()

// A hunt is kept apart from the puzzle, so Undo knows nothing of it.
var hunt: Hunt? = none
pub live is_hunting = @hunt is not none
pub live hunted: Line? = @hunt?.line

// The student's line is always added up on the widths that are shown.
tested claim if @hunt is some(hunt) { hunt.line.flow == @current.flow }

// The sentence that's shown under the town.
pub data Remark { text: Text, is_refusal: Bool = false }
pub var remark = Remark { text: introduction(:riverside) }

// The towns that have been left, as they were then, and with what Undo can bring back.
var set_aside = Map<Lesson, (Puzzle, undo.History<Puzzle>)>()

// Each link starts an evening afresh, even in the town that's already open.
pub var links_opened = 0

var window_size = vec2(1280, 800)
pub live framing = Lens(@current.town, @window_size)

pub fn resize(size: Vec2) {
  if size != @window_size { @window_size = size }
}

pub fn open(lesson: Lesson) {
  @set_aside[@current.lesson] = (@current, @history)
  (@current, @history) =
    @set_aside.swap_remove(lesson) else (Puzzle(lesson), undo.History<Puzzle>.new())
  if @is_hunting { return start_hunt() }
  if @current.flow.network == @current.town.network { return tell(introduction(lesson)) }
  tell("This town is as you left it, at {@current.flow.total} a beat.")
}

// It takes the place of that town as it was left, and of all that Undo could bring back there.
pub fn open_linked(puzzle: Puzzle) {
  @set_aside[@current.lesson] = (@current, @history)
  @set_aside.swap_remove(puzzle.lesson)
  (@current, @history) = (puzzle, undo.History<Puzzle>.new())
  @links_opened += 1
  if @is_hunting { return start_hunt() }
  tell("Opened from a link, at {puzzle.flow.total} a beat.")
}

pub fn tell(text: Str) { @remark = Remark { text } }

pub fn complain(text: Str) { @remark = Remark { text, is_refusal: true } }

pub fn refuse(refusal: Refusal) { complain(refusal.reason) }

pub fn move(from: Holder, to: Holder) {
  if from == to { return }
  before = copy @current
  @current.move(from, to) catch refusal { return refuse(refusal) }
  if @is_hunting {
    reroute_hunt()
    if commentary.describe_goal(before, @current) is some(news) { tell("{news} {@remark.text}") }
  } else {
    tell(commentary.describe(before, @current, from, to))
  }

  @history.record(before)
}

pub fn step_back() {
  if not @history.undo(edit @current) { return }
  if @is_hunting { return reroute_hunt() }
  tell("Undone, and the flow is {@current.flow.total} a beat.")
}

pub fn start_over() {
  @history.change(edit @current, (edit it) => { it = Puzzle(it.lesson) })
  if @is_hunting { return reroute_hunt() }
  tell(introduction(@current.lesson))
}

pub fn start_hunt() {
  begun = Hunt(@current.flow)
  tell(commentary.introduce_hunt(begun))
  @hunt = begun
}

pub fn end_hunt() {
  @hunt = none
  tell("The hunt is over, and the bright line is back.")
}

pub fn change_side(place: Size) {
  if edit @hunt is some(hunt) {
    if hunt.change_side(place) { return tell(commentary.describe_hunt(hunt)) }
    complain("The stations stay behind your line, and the stadium beyond it.")
  }
}

pub fn show_next_line() {
  if edit @hunt is some(hunt) {
    number = hunt.show_next() + 1
    tell("Narrowest line {number.with_commas()} of {hunt.ties.lines.size.with_commas()}.")
  }
}

// Start over may have changed no width, and then the finds still stand.
fn reroute_hunt() {
  if edit @hunt is some(hunt) and hunt.line.flow.network != @current.flow.network {
    hunt.reroute(@current.flow)
    tell(commentary.describe_hunt(hunt))
  }
}
