// Small networks for tests. Places 0 and 1 are stations, and place 6 is the stadium.
import ../rules/network { Network, Walkway, Width }

pub type Place = Int where 0 <= it <= 6

// Where a walkway starts, where it ends, and how wide it is.
pub type Link = (Place, Place, Width)

pub fn network_of(links: [Link]) -> Network {
  Network(
    [:station, :station, :junction, :junction, :junction, :junction, :stadium],
    links.map(((from, to, width)) => Walkway { from, to, width }),
    3,
  )
}
