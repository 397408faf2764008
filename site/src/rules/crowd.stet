// Where each of the fans is, from one beat to the next. The rules here hold however the crowd is
// directed, which is the job of stewards.stet.
import ./network { Network }

pub const fan_count = 80_000

// Fans are numbered in the order that they get off the trains.
pub type Fan = Size

// The fans who stepped onto a walkway in the same beat, and walk along it side by side.
pub type Row = List<Fan>

// Each place has a queue, and the stadium's is the fans who are inside. Each walkway has a row for
// every beat that it takes to walk, and the first is the next to step off. `origins` has the
// station of each fan who has come to town.
pub type Crowd {
  pub readonly network: Network,
  pub readonly queues: List<List<Fan>>,
  pub readonly walking: List<List<Row>>,
  pub readonly origins: List<Size> = [],
}
  claim @queues.size == @network.places.size and @walking.size == @network.walkways.size
  claim every rows in @walking { rows.size > 0 }
  // No walkway ever has more fans abreast than its width.
  claim every id, rows in @walking {
    every row in rows { row.size <= @network.walkways[id].width }
  }
  // As many fans are in town as have got off the trains.
  claim headcount(@queues) + @walking.sum(rows => headcount(rows)) == @origins.size
  claim @origins.size <= fan_count
  // Each of those is in just one spot, so none is lost or swapped for a copy of another.
  claim every fan: Fan {
    sightings(@queues, fan) + @walking.sum(rows => sightings(rows, fan)) == Int(fan < @origins.size)
  }

spec fn headcount(groups: [List<Fan>]) -> Int { groups.sum(group => group.size) }

spec fn sightings(groups: [List<Fan>], fan: Fan) -> Int {
  groups.sum(group => group.count(it => it == fan))
}

// `lengths` says how many beats each walkway takes.
pub fn Crowd.new(take network: Network, lengths: [Size]) -> Crowd {
  require lengths.size == network.walkways.size, lengths.all(length => length > 0)

  queues = List.filled(network.places.size, List<Fan>())
  Crowd { network, queues, walking: lengths.map(length => List.filled(length, List<Fan>())) }
}

pub fn Crowd.on_trains(self) -> Int { fan_count - @origins.size }

// Lets one fan off a train, if any are left.
pub fn Crowd.alight(edit self, station: Size) {
  require @network.places.get(station) == :station
  claim @origins.size == min(old @origins.size + 1, fan_count) and @walking == old @walking
  claim every place, queue in @queues { place == station or queue == (old @queues)[place] }

  if @origins.size == fan_count { return }
  @queues[station].push(@origins.size)
  @origins.push(station)
}

// What one walkway did to a place's queue in a beat: who stepped off it there, less who stepped on.
spec fn exchange(before: Crowd, after: Crowd, id: Int, place: Int) -> Int {
  require 0 <= id < before.walking.size, id < after.walking.size

  (walkway, rows) = (before.network.walkways[id], after.walking[id])
  (if walkway.to == place { before.walking[id][0].size } else { 0 })
    - (if walkway.from == place { rows[rows.size - 1].size } else { 0 })
}

// The fan is in this place's queue, or has just stepped from it onto one of the first few walkways.
spec fn waits_or_leaves(crowd: Crowd, fan: Fan, place: Int, walkways: Int) -> Bool {
  require 0 <= place < crowd.queues.size, walkways <= crowd.walking.size

  crowd.queues[place].has(fan) or any id in 0..walkways { has_set_out(crowd, fan, place, id) }
}

spec fn has_set_out(crowd: Crowd, fan: Fan, place: Int, id: Int) -> Bool {
  require 0 <= id < crowd.walking.size

  rows = crowd.walking[id]
  crowd.network.walkways[id].from == place and rows[rows.size - 1].has(fan)
}

// The walkway has admitted as many as were wanted and would fit. It takes fewer only if all who
// were waiting where it begins have set out, by it or by an earlier one.
spec fn has_admitted(before: Crowd, after: Crowd, id: Int, wanted: Int) -> Bool {
  require 0 <= id < before.walking.size, id < after.walking.size

  (walkway, rows) = (before.network.walkways[id], after.walking[id])
  (admitted, room) = (rows[rows.size - 1].size, min(wanted, walkway.width))
  admitted == room
    or (admitted < room and every fan in before.queues[walkway.from] {
      any other in 0..=id { has_set_out(after, fan, walkway.from, other) }
    })
}

// Everyone takes a step. `wanted` says how many fans each walkway should admit.
pub fn Crowd.beat(edit self, wanted: [Size]) {
  require wanted.size == @walking.size
  claim @network == old @network and @origins == old @origins

  // Every fan who enters a place either leaves it or waits there.
  claim every place, queue in @queues {
    queue.size
      == (old @queues)[place].size
        + range_list(0, wanted.size).sum(id => exchange(old self, self, id, place))
  }

  // That's true of each fan by name, whether it has just stepped off or was already waiting.
  claim every id, walkway in @network.walkways {
    every fan in (old @walking)[id][0] { waits_or_leaves(self, fan, walkway.to, wanted.size) }
  }

  claim every place, queue in old @queues {
    every fan in queue { waits_or_leaves(self, fan, place, wanted.size) }
  }

  // Every row moves up by one, with the same fans in it.
  claim every id, rows in @walking { has_moved_up((old @walking)[id], rows) }

  // Nobody is kept waiting beside a lane that they were wanted in.
  claim every id, count in wanted { has_admitted(old self, self, id, count) }

  for done, count in wanted {
    invariant @network == old @network and @origins == old @origins
    invariant every id in 0..done { has_moved_up((old @walking)[id], @walking[id]) }
    invariant every id in 0..done { has_admitted(old self, self, id, wanted[id]) }
    invariant every id in done..wanted.size { @walking[id] == (old @walking)[id] }
    invariant every place, queue in @queues {
      queue.size
        == (old @queues)[place].size
          + range_list(0, done).sum(id => exchange(old self, self, id, place))
    }

    invariant every id in 0..done {
      every fan in (old @walking)[id][0] {
        waits_or_leaves(self, fan, @network.walkways[id].to, done)
      }
    }

    invariant every place, queue in old @queues {
      every fan in queue { waits_or_leaves(self, fan, place, done) }
    }

    spec before = self
    @advance(done, count)
    prove every place in 0..@queues.size {
      range_list(0, done).sum(id => exchange(old self, self, id, place))
        == range_list(0, done).sum(id => exchange(old self, before, id, place))
    }
  }
}

spec fn has_moved_up(before: [Row], after: [Row]) -> Bool {
  after.size == before.size and every k in 1..before.size { after[k - 1] == before[k] }
}

fn Crowd.advance(edit self, id: Size, wanted: Size) {
  proved require id < @walking.size
  claim @network == old @network and @origins == old @origins
  claim has_moved_up((old @walking)[id], @walking[id])
  claim every other, rows in @walking { other == id or rows == (old @walking)[other] }
  claim every place, queue in @queues {
    queue.size == (old @queues)[place].size + exchange(old self, self, id, place)
  }

  claim every fan in (old @walking)[id][0] { @queues[@network.walkways[id].to].has(fan) }
  claim every place, queue in old @queues {
    every fan in queue { @queues[place].has(fan) or has_set_out(self, fan, place, id) }
  }

  spec waiting = (old @queues)[(old @network).walkways[id].from]
  spec room = min(wanted, (old @network).walkways[id].width)
  claim @walking[id][@walking[id].size - 1] == waiting[..min(room, waiting.size)]

  walkway = @network.walkways[id]
  admitted = min(min(wanted, walkway.width), @queues[walkway.from].size)
  @walking[id].push(@queues[walkway.from][..admitted])
  @queues[walkway.from].remove_range(0, admitted)
  @queues[walkway.to].append(@walking[id].remove(0))
}

// Everyone whose lane is still there stays on the same step of it. The others join the back of the
// queue where their walkway begins, and nobody else moves.
pub spec fn has_adapted(before: Crowd, after: Crowd) -> Bool {
  (network, ids) = (after.network, range_list(0, after.walking.size))
  after.origins == before.origins
    and after.walking.size == before.walking.size
    and after.queues.size == before.queues.size
    and (every id, walkway in network.walkways {
      is_trimmed(before.walking[id], after.walking[id], walkway.width)
    })
    and every place, queue in after.queues {
      queue
        == before.queues[place] + ids.flat_map(id => sent_back(before.walking, network, id, place))
    }
}

// Takes on new widths. Those who were in a lane that has gone go back to wait where it began.
pub fn Crowd.adapt_to(edit self, take network: Network) {
  require network.places.size == @queues.size, network.walkways.size == @walking.size
  claim @network == network and has_adapted(old self, self)

  // Nobody skips ahead, since a queue grows only at the start of a walkway that was narrowed.
  claim every place, queue in @queues {
    queue == (old @queues)[place] or any id, walkway in network.walkways {
      walkway.from == place and walkway.width < (old @network).walkways[id].width
    }
  }

  // Nobody is taken off a walkway that wasn't narrowed.
  claim every id, walkway in network.walkways {
    if walkway.width >= (old @network).walkways[id].width { @walking[id] == (old @walking)[id] }
  }

  for id, walkway in network.walkways {
    turn_back(edit @walking[id], walkway.width, edit @queues[walkway.from])
  }

  @network = network
}

spec fn is_trimmed(before: [Row], after: [Row], width: Size) -> Bool {
  after.size == before.size and every k, row in before { after[k] == row[..min(row.size, width)] }
}

spec fn outer_lanes(rows: [Row], width: Size) -> [Fan] {
  rows.flat_map(row => row[min(row.size, width)..])
}

// The fans whom one walkway's new width sends back to a place.
spec fn sent_back(walking: [List<Row>], network: Network, id: Int, place: Int) -> [Fan] {
  require 0 <= id < walking.size, walking.size == network.walkways.size

  walkway = network.walkways[id]
  if walkway.from == place { outer_lanes(walking[id], walkway.width) } else { [] }
}

fn turn_back(edit rows: List<Row>, width: Size, edit queue: List<Fan>) {
  claim is_trimmed(old rows, rows, width) and queue == old queue + outer_lanes(old rows, width)
  claim rows.size == old rows.size and every row in rows { row.size <= width }
  claim headcount(rows) + queue.size == headcount(old rows) + old queue.size
  claim every fan: Fan {
    sightings(rows, fan) + queue.count(it => it == fan)
      == sightings(old rows, fan) + (old queue).count(it => it == fan)
  }

  for k in 0..rows.size {
    if rows[k].size <= width { continue }
    queue.extend(rows[k][width..])
    rows[k].truncate(width)
  }
}
