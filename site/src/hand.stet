// Turns presses and drags into moves. Dragging from a walkway carries a unit of its width, and
// dragging from a place draws.
import shading { Vec2 }
import ./puzzle { Puzzle, Refusal }
import ./rules/network { Holder }
import ./target { Target }

// `over` is what's under the pointer, and `held` is what it took hold of. `held_before` is what it
// still had from a tap when it was last pressed.
pub data Hand {
  at: Vec2 = Vec2.zero(),
  over: Target = :ground,
  held: Target = :ground,
  held_before: Target = :ground,
}

pub data Move { from: Holder, to: Holder }

pub fn Hand.press(edit self) { @held_before = replace(edit @held, @over) }

pub fn Hand.release(edit self, puzzle: Puzzle, is_tap: Bool) -> Move? fails Refusal {
  pressed = replace(edit @held, :ground)
  if not is_tap { return move_between(puzzle, pressed, @over) }
  match (@held_before, pressed) {
    (_, :holder(tapped)) => Move { from: :spare, to: tapped }
    (:place(_), _) => move_between(puzzle, @held_before, pressed)
    else => {
      // A place that's tapped stays in hand, so a walkway can also be drawn by tapping its ends.
      @held = pressed
      none
    }
  }
}

fn move_between(puzzle: Puzzle, first: Target, last: Target) -> Move? fails Refusal {
  match (first, last) {
    (:holder(from), :holder(to)) => Move { from, to }
    (:holder(from), :ground) => Move { from, to: :spare }
    (:place(start), :place(end)) if start != end => Move {
      from: :spare,
      to: :walkway(puzzle.walkway_to_draw(start, end)),
    }
    else => none
  }
}

// Whether letting go on this place would draw a walkway to it.
pub fn Hand.can_draw_to(self, puzzle: Puzzle, end: Size) -> Bool {
  :place(start) = @held else return false
  id = puzzle.walkway_to_draw(start, end) catch _ { return false }
  puzzle.flow.network.spare > 0 and not puzzle.flow.network.is_full(:walkway(id))
}
