// Where the seats are, and who sits where. Distances here are from the center spot, and the
// stadium's wall is at 1.
import math { tau }
import shading { Vec2, abs, direction, floor, fract, mix, sqrt, step }

pub const front_row = 0.53
pub const back_row = 0.89
pub const block_count = 24.0

// A gangway runs round between the lower tier and the upper one.
pub const gangway = 0.7
const gangway_width = 0.02

// A section may have this many more fans than another, which is too few to see.
const longest_lead = 100

// The stands have a section for each station, and `filled` counts the fans in each. `fewest` is
// what the emptiest had when they were last compared, which saves doing that for every fan.
pub type Ushers { filled: List<Int>, fewest: Int = 0 }
  // The sections fill alike, whichever stations the fans come from.
  claim every count in @filled { @fewest <= count <= @fewest + longest_lead }

pub fn Ushers.new(station_count: Size) -> Ushers {
  Ushers { filled: List.filled(station_count, 0) }
}

// Finds the next fan a section. It's its own station's, unless that's filling too fast.
pub fn Ushers.show_in(edit self, station: Size) -> Size {
  var chosen = station
  if @filled[station] == @fewest + longest_lead {
    var emptiest = station
    for section, count in @filled {
      if count < @filled[emptiest] { emptiest = section }
    }

    // `fewest` may be out of date. If the others have caught up since, the limit rises with it, and
    // the fan's own section has room after all.
    if @filled[emptiest] > @fewest { @fewest = @filled[emptiest] } else { chosen = emptiest }
  }

  @filled[chosen] += 1
  chosen
}

// The stands fill from the front as `lateness` goes from 0 to 1. The sections take turns to have a
// block, so the stations' colors make stripes.
pub fn seat(lateness: F32, section: F32, section_count: F32, quirk: Vec2) -> Vec2 {
  choice = quirk.x * block_count / section_count
  block = floor(choice) * section_count + section
  angle = (block + mix(0.06, 0.94, fract(choice))) * tau / block_count

  // Some sit a few rows from where they should, and the ends of the range are folded back in.
  depth = 1 - abs(1 - abs(lateness + (fract(quirk.y * 91) * 2 - 1).powi(5) * 0.22))
  radius =
    sqrt(mix(front_row * front_row, (back_row - gangway_width) * (back_row - gangway_width), depth))
  direction(angle) * (radius + step(gangway - gangway_width / 2, radius) * gangway_width)
}
