// Small networks for tests. Places 0 and 1 are stations, and place 6 is the stadium.
import ../rules/network { Network, Walkway, Width }

pub type Place = Int where 0 <= it <= 6

// Where a walkway starts, where it ends, and how wide it is.
pub type SampleWalkway = (Place, Place, Width)

pub fn network_of(walkways: [SampleWalkway]) -> Network {
  Network(
    [:station, :station, :junction, :junction, :junction, :junction, :stadium],
    walkways.map(((from, to, width)) => Walkway { from, to, width }),
    3,
  )
}
