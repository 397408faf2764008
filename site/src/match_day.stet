// One evening's crowd, from the first train until everyone is inside or cut off.
import ./puzzle { Puzzle }
import ./rules/crowd { Crowd, fan_count, has_adapted }
import ./rules/endings { nobody_is_coming, waiting_cut_off }
import ./rules/stewards { Stewards, skips_cut_off_stations }
import ./rules/ways { has_way }

// A town opens this many beats into the evening, so that there's already a crowd to see.
pub const head_start = 1164.0

// `partial` is how much of the next beat has gone by, and `arriving` is how many fans got in during
// the last one.
pub type MatchDay {
  pub readonly crowd: Crowd,
  stewards: Stewards,
  pub readonly beats: Int = 0,
  pub readonly partial: F32 = 0,
  pub readonly arriving: Int = 0,
}
  claim @stewards.know(@crowd.network)

// The crowd walks on the puzzle's widths, and is directed by the puzzle's flow.
pub spec fn MatchDay.follows(self, puzzle: Puzzle) -> Bool {
  @crowd.network == puzzle.flow.network
    and @stewards == Stewards(puzzle.flow, puzzle.town.lengths())
}

// However many get in from a backlog, no more than the flow step onto the marked walkways in a
// beat.
pub proof fn the_line_limits_the_crowd(day: MatchDay, puzzle: Puzzle) {
  require day.follows(puzzle)

  spec walking = day.crowd.walking
  claim puzzle.flow.marked.sum(id => walking[id][walking[id].size - 1].size) <= puzzle.flow.total
}

pub fn MatchDay.new(puzzle: Puzzle) -> MatchDay {
  claim result.follows(puzzle)

  lengths = puzzle.town.lengths()
  MatchDay { crowd: Crowd(puzzle.flow.network, lengths), stewards: Stewards(puzzle.flow, lengths) }
}

pub fn MatchDay.reroute(edit self, puzzle: Puzzle) {
  claim @follows(puzzle) and has_adapted(old @crowd, @crowd)

  @crowd.adapt_to(puzzle.flow.network)
  @stewards = Stewards(puzzle.flow, puzzle.town.lengths())
}

pub fn MatchDay.inside(self) -> Int { @crowd.queues[@crowd.network.stadium()].size }

pub fn MatchDay.is_full(self) -> Bool { @inside() == fan_count }

pub fn MatchDay.is_cut_off(self, place: Size) -> Bool {
  require place < @crowd.queues.size
  claim result == not has_way(@crowd.network, place)

  @stewards.is_cut_off[place]
}

pub fn MatchDay.fans_cut_off(self) -> Int {
  claim result == waiting_cut_off(@crowd)

  @stewards.fans_cut_off(@crowd)
}

// Every fan is inside or cut off. It can turn false again, if a way is opened for some of them.
pub fn MatchDay.is_over(self) -> Bool {
  claim result == nobody_is_coming(@crowd)
  claim if result { @inside() + waiting_cut_off(@crowd) == 80_000 }

  settled = @inside() + @fans_cut_off()
  proof endings.two_counts_tell(@crowd)
  settled == fan_count
}

// The count of beats stops while the evening is over.
pub fn MatchDay.pass(edit self, beats: F32) {
  claim @crowd.network == old @crowd.network and @stewards == old @stewards
  claim skips_cut_off_stations(old @crowd, @crowd)
  claim if old @is_over() { @crowd == old @crowd and @beats == old @beats }

  @partial += beats
  while @partial >= 1 {
    @partial -= 1
    if @is_over() { continue }
    before = @inside()
    @stewards.direct(edit @crowd)
    @beats += 1
    @arriving = @inside() - before
  }
}
