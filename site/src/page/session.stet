// What the page knows: the puzzle as it stands, and how it's being looked at.
import shading { Vec2, vec2 }
import extra/undo
import ../commentary
import ../lens { Lens }
import ../lessons { Lesson, introduction }
import ../puzzle { Puzzle, Refusal }
import ../rules/network { Holder }

pub var current = Puzzle(:riverside)
pub var history = undo.History<Puzzle>.new()

// The sentence that's shown under the town.
pub data Remark { text: Text, is_refusal: Bool = false }
pub var remark = Remark { text: introduction(:riverside) }

// The towns that have been left, as they were then, and with what Undo can bring back.
var set_aside = Map<Lesson, (Puzzle, undo.History<Puzzle>)>()

var window_size = vec2(1280, 800)
pub live framing = Lens(@current.town, @window_size)

pub fn resize(size: Vec2) {
  if size != @window_size { @window_size = size }
}

pub fn open(lesson: Lesson) {
  @set_aside[@current.lesson] = (@current, @history)
  (@current, @history) =
    @set_aside.swap_remove(lesson) else (Puzzle(lesson), undo.History<Puzzle>.new())
  if @current.flow.network == @current.town.network { return tell(introduction(lesson)) }
  tell("This town is as you left it, at {@current.flow.total} a beat.")
}

pub fn tell(text: Str) { @remark = Remark { text } }

pub fn refuse(refusal: Refusal) { @remark = Remark { text: refusal.reason, is_refusal: true } }

pub fn move(from: Holder, to: Holder) {
  if from == to { return }
  before = copy @current
  @current.move(from, to) catch refusal { return refuse(refusal) }
  tell(commentary.describe(before, @current, from, to))
  @history.record(before)
}

pub fn step_back() {
  if @history.undo(edit @current) {
    tell("Undone, and the flow is {@current.flow.total} a beat.")
  }
}

pub fn start_over() {
  @history.change(edit @current, (edit it) => { it = Puzzle(it.lesson) })
  tell(introduction(@current.lesson))
}
