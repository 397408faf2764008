// Says why a crowd is standing at a place, where the line doesn't explain it.
import ./match_day { MatchDay }
import ./puzzle { Puzzle }
import ./rules/ways { has_way }

// Fewer than this at a plaza are only passing through.
const least_backlog = 100

pub table Reason | words: Str {
  cut_off        | "cut off"
  backlog        | "backlog"
}

pub data Tag { key place: Size, reason: Reason, waiting: Int }

spec fn is_due(day: MatchDay, puzzle: Puzzle, tag: Tag) -> Bool {
  require tag.place < day.crowd.queues.size

  (network, place) = (day.crowd.network, tag.place)
  tag.waiting == day.crowd.queues[place].size and match tag.reason {
    :cut_off => tag.waiting > 0 and not has_way(network, place)
    :backlog => tag.waiting >= 100
      and has_way(network, place)
      and network.places[place] == :junction
      and puzzle.flow.is_near.get(place) == false
  }
}

pub fn all_in(day: MatchDay, puzzle: Puzzle) -> List<Tag> {
  claim every tag in result {
    tag.place < day.crowd.queues.size and is_due(day, puzzle, tag)
  }

  claim every tag: Tag {
    if tag.place < day.crowd.queues.size and is_due(day, puzzle, tag) { result.has(tag) }
  }

  claim every k in 1..result.size { result[k - 1].place < result[k].place }

  var tags = List<Tag>()
  for place, kind in day.crowd.network.places {
    waiting = day.crowd.queues[place].size
    if day.is_cut_off(place) {
      if waiting > 0 { tags.push(Tag { place, reason: :cut_off, waiting }) }
    } else if kind == :junction and not puzzle.flow.is_near[place] and waiting >= least_backlog {
      tags.push(Tag { place, reason: :backlog, waiting })
    }
  }

  tags
}

// A backlog is beyond the bright line, so its tag would give that away in a hunt.
pub fn on_show(tags: [Tag], is_hunting: Bool) -> List<Tag> {
  claim if not is_hunting { result == tags }
  claim if is_hunting { result == tags.filter(tag => tag.reason != :backlog) }

  tags.filter(tag => tag.reason == :cut_off or not is_hunting)
}
