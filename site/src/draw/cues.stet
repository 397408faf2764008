// Tells the GPU where the crowd has each fan. There are eighty thousand to send after every beat,
// so each one's cue is packed into a single number.
import shading
import ../rules/crowd { Crowd, Row, fan_count }
import ./stands { Ushers }

pub type Activity = on_train | waiting | walking | inside

pub type Origin = u32 where it < 4
pub type Spot = u32 where it < 2048
pub type Rank = u32 where it < 131_072

// `origin` is the station that the fan came by. `spot` is a walkway if the fan is walking, a place
// if it's waiting, and a section of the stands if it's inside. `rank` is the fan's position in its
// queue, or its step and its lane.
pub data Cue { activity: Activity, origin: Origin, spot: Spot, rank: Rank }

const lanes_in_rank = 16

pub fn Cue.step(self) -> u32 { @rank / lanes_in_rank }

pub fn Cue.lane(self) -> u32 { @rank % lanes_in_rank }

fn Cue.pack(self) -> u32 {
  u32(Int(@activity)) | (@origin << 2) | (@spot << 4) | (@rank << 15)
}

pub fn unpack(word: u32) -> Cue {
  activity: Activity = match word & 3 {
    0 => :on_train
    1 => :waiting
    2 => :walking
    else => :inside
  }

  Cue { activity, origin: (word >> 2) & 3, spot: (word >> 4) & 2047, rank: word >> 15 }
}

pub proof fn survives_packing(cue: Cue) { claim unpack(cue.pack()) == cue }

pub fn for_crowd(crowd: Crowd) -> List<u32> {
  var words = List.filled(fan_count, u32(0))

  // Those who are inside stay in the order that they came, so each gets the same section each time.
  var ushers = Ushers(crowd.network.places.count(kind => kind == :station))
  for place, queue in crowd.queues {
    is_inside = crowd.network.places[place] == :stadium
    for rank, fan in queue {
      origin = crowd.origins[fan]
      words[fan] = if is_inside {
        word_for(:inside, origin, ushers.show_in(origin), rank)
      } else {
        word_for(:waiting, origin, place, rank)
      }
    }
  }

  for id, rows in crowd.walking {
    for ahead, row in rows {
      first_rank = (rows.size - 1 - ahead) * lanes_in_rank
      for k, fan in row {
        lane = lane_of(row, k, crowd.network.walkways[id].width)
        words[fan] = word_for(:walking, crowd.origins[fan], id, first_rank + lane)
      }
    }
  }

  words
}

fn word_for(activity: Activity, origin: Int, spot: Int, rank: Int) -> u32 {
  Cue { activity, origin: u32(origin), spot: u32(spot), rank: u32(rank) }.pack()
}

// A row that doesn't fill its walkway spreads out, and each does so a little differently.
fn lane_of(row: Row, k: Int, width: Int) -> Int {
  shift = (shading.random(row[0]) * F32(width)).to_int_clamped(0, width - 1)
  (k * width + shift) / row.size
}
