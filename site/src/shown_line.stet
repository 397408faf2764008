// Which line is on show: the student's in a hunt, and otherwise the bright one. The picture, the
// labels and the scoreboard all go by this.
import ./puzzle { Puzzle }
import ./rules/line { Line }

// `is_near` says of each place whether it's behind the line. `marked` runs from the top of the town
// to the bottom, and `width` is its sum. Only a student's line points out its `backward` walkways.
pub type ShownLine {
  pub readonly is_students: Bool,
  pub readonly is_near: List<Bool>,
  pub readonly marked: List<Size>,
  pub readonly backward: List<Size>,
  pub readonly width: Int,
}

pub fn ShownLine.new(puzzle: Puzzle, hunted: Line?) -> ShownLine {
  claim result.is_students == (hunted is not none)
  claim if hunted is some(line) {
    result.is_near == line.is_near
      and is_permutation(result.marked, line.marked)
      and result.backward == line.backward
      and result.width == line.width
  }

  claim if hunted is none {
    result.is_near == puzzle.flow.is_near
      and is_permutation(result.marked, puzzle.flow.marked)
      and result.backward.is_empty()
      and result.width == puzzle.flow.total
      and result.marked.sum(id => puzzle.width_of(id)) == result.width
  }

  match hunted {
    some(line) => ShownLine {
      is_students: true,
      is_near: line.is_near,
      marked: puzzle.in_order(line.marked),
      backward: line.backward,
      width: line.width,
    }
    none => ShownLine {
      is_students: false,
      is_near: puzzle.flow.is_near,
      marked: puzzle.marked_in_order(),
      backward: [],
      width: puzzle.flow.total,
    }
  }
}
