// Says why a crowd is standing at a place, where the line doesn't explain it.
import ./match_day { MatchDay }
import ./puzzle { Puzzle }

// Fewer than this at a plaza are only passing through.
const least_backlog = 100

pub table Reason | words: Str {
  cut_off        | "cut off"
  backlog        | "backlog"
}

pub data Tag { key place: Size, reason: Reason, waiting: Int }

pub fn all_in(day: MatchDay, puzzle: Puzzle) -> List<Tag> {
  var tags = List<Tag>()
  for place, kind in day.crowd.network.places {
    waiting = day.crowd.queues[place].size
    if day.is_cut_off(place) {
      if waiting > 0 { tags.push(Tag { place, reason: :cut_off, waiting }) }
    } else if kind == :junction and not puzzle.flow.is_near[place] and waiting >= least_backlog {
      tags.push(Tag { place, reason: :backlog, waiting })
    }
  }

  tags
}
