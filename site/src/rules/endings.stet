// What it is for an evening to be over, and why two counts are enough to tell. Nothing here runs.
import ./crowd { Crowd }
import ./ways { has_way }

// No fan is on a train, is walking, or is waiting where there's a way to the stadium.
pub spec fn nobody_is_coming(crowd: Crowd) -> Bool {
  crowd.origins.size == 80_000
    and (every rows in crowd.walking {
      every row in rows { row.is_empty() }
    })
    and every place in 0..crowd.queues.size { is_settled(crowd, place) }
}

spec fn is_settled(crowd: Crowd, place: Int) -> Bool {
  require 0 <= place < crowd.queues.size

  crowd.queues[place].is_empty()
    or place == crowd.network.stadium()
    or not has_way(crowd.network, place)
}

pub spec fn waiting_cut_off(crowd: Crowd) -> Int { cut_off_among(crowd, crowd.queues.size) }

// Those who are waiting cut off at the first few places.
spec fn cut_off_among(crowd: Crowd, places: Int) -> Int {
  require 0 <= places <= crowd.queues.size

  range_list(0, places)
    .sum(place => if has_way(crowd.network, place) { 0 } else { crowd.queues[place].size })
}

// Each fan is in just one spot, so if these two make up the whole crowd, no other spot has any.
pub proof fn two_counts_tell(crowd: Crowd) {
  require crowd.network.places.has(:stadium)

  spec inside = crowd.queues[crowd.network.stadium()].size
  claim nobody_is_coming(crowd) == (inside + waiting_cut_off(crowd) == 80_000)

  ways.the_stadium_has_a_way(crowd.network)
  counts_cover_settled_places(crowd, crowd.queues.size)
  spec walkers = crowd.walking.sum(rows => rows.sum(row => row.size))
  prove crowd.queues.sum(queue => queue.size) + walkers == crowd.origins.size
  prove (walkers == 0) == every rows in crowd.walking {
    every row in rows { row.is_empty() }
  }
}

proof fn counts_cover_settled_places(crowd: Crowd, places: Int) {
  require crowd.network.places.has(:stadium), has_way(crowd.network, crowd.network.stadium())
  require 0 <= places <= crowd.queues.size

  spec stadium = crowd.network.stadium()
  spec counted = cut_off_among(crowd, places)
    + if stadium < places { crowd.queues[stadium].size } else { 0 }
  spec queuing = crowd.queues[..places].sum(queue => queue.size)
  claim counted <= queuing
  claim (counted == queuing) == every place in 0..places { is_settled(crowd, place) }

  if places > 0 { counts_cover_settled_places(crowd, places - 1) }
}
