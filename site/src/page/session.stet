// What the page knows: the puzzle as it stands, and how it's being looked at.
import shading { Vec2, vec2 }
import ../lens { Lens }
import ../lessons { Lesson, introduction }
import ../puzzle { Puzzle }

pub var current = Puzzle(:riverside)

// The sentence that's shown under the town.
pub var remark: Text = introduction(:riverside)

// The towns that have been left, as they were then.
var set_aside = Map<Lesson, Puzzle>()

var window_size = vec2(1280, 800)
pub live framing = Lens(@current.town, @window_size)

pub fn resize(size: Vec2) {
  if size != @window_size { @window_size = size }
}

pub fn open(lesson: Lesson) {
  @set_aside[@current.lesson] = @current
  @current = @set_aside.get(lesson) else Puzzle(lesson)
  @remark = introduction(lesson)
}
