// What the page tells of the evening that's being drawn: its tally, its tags and its end.
import ../commentary
import ../lessons { Lesson }
import ../match_day { MatchDay }
import ../tags { Tag, all_in, on_show }
import ./session

pub data Tally { inside: Int = 0, arriving: Int = 0, fans_cut_off: Int = 0, beats: Int = 0 }

pub var tally = Tally {}

// The tags come with each frame, so a town that has just been opened mustn't show the last one's,
// nor those that it had before a link was opened.
live opening = (session.current.lesson, session.links_opened)
var tagged_opening: (Lesson, Int)? = none
var latest_tags = List<Tag>()

pub live tags: List<Tag> = if @tagged_opening == @opening {
  on_show(@latest_tags, session.is_hunting)
} else {
  []
}

// The beat on which the evening ended, for as long as it stays over.
var last_beat: Int? = none

// Call this on each frame.
pub fn follow(day: MatchDay) {
  announce_end(day)
  (@tagged_opening, @latest_tags) = (@opening, all_in(day, session.current))
  @tally = Tally {
    inside: day.inside(),
    arriving: day.arriving,
    fans_cut_off: day.fans_cut_off(),
    beats: day.beats,
  }
}

fn announce_end(day: MatchDay) {
  if day.is_over() and @last_beat != day.beats { session.tell(commentary.describe_ending(day)) }
  @last_beat = if day.is_over() { day.beats } else { none }
}
