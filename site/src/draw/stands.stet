// Where the seats are. Distances here are from the center spot, and the stadium's wall is at 1.
import math { tau }
import shading { Vec2, abs, direction, floor, fract, mix, sqrt, step }

pub const front_row = 0.53
pub const back_row = 0.89
pub const block_count = 24.0

// A gangway runs round between the lower tier and the upper one.
pub const gangway = 0.7
const gangway_width = 0.02

// The stands fill from the front as `lateness` goes from 0 to 1. The stations take turns to have a
// block, so their colors make stripes.
pub fn seat(lateness: F32, station: F32, station_count: F32, quirk: Vec2) -> Vec2 {
  choice = quirk.x * block_count / station_count
  block = floor(choice) * station_count + station
  angle = (block + mix(0.06, 0.94, fract(choice))) * tau / block_count

  // Some sit a few rows from where they should, and the ends of the range are folded back in.
  depth = 1 - abs(1 - abs(lateness + (fract(quirk.y * 91) * 2 - 1).powi(5) * 0.22))
  radius =
    sqrt(mix(front_row * front_row, (back_row - gangway_width) * (back_row - gangway_width), depth))
  direction(angle) * (radius + step(gangway - gangway_width / 2, radius) * gangway_width)
}
