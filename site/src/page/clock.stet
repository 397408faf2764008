// How fast the beats go by, and how far the evening has got.
import ../commentary
import ../lessons { Lesson }
import ../match_day { MatchDay }
import ../tags { Tag, all_in, on_show }
import ./session

pub table Pace | label: Str | beats_a_second: F32 {
  paused       | "Pause"    | 0
  slow         | "Slow"     | 2
  steady       | "Steady"   | 20
  fast         | "Fast"     | 160
}

pub data Tally { inside: Int = 0, arriving: Int = 0, stranded: Int = 0, beats: Int = 0 }

pub var pace = Pace.steady
var pace_to_resume = Pace.steady
pub var tally = Tally {}

// The tags come with each frame, so a town that has just been opened mustn't show the last one's,
// nor those that it had before a link was opened.
live opening = (session.current.lesson, session.links_opened)
var tagged_opening: (Lesson, Int)? = none
var latest_tags = List<Tag>()

pub live tags: List<Tag> = if @tagged_opening == @opening {
  on_show(@latest_tags, session.is_hunting)
} else {
  []
}

// The beat on which the evening ended, for as long as it stays over.
var last_beat: Int? = none

pub fn set_pace(chosen: Pace) {
  @pace = chosen
  if chosen != :paused { @pace_to_resume = chosen }
}

pub fn toggle_pause() {
  @pace = if @pace == :paused { @pace_to_resume } else { :paused }
}

pub fn report(day: MatchDay) {
  if day.is_over() and @last_beat != day.beats { session.tell(commentary.describe_ending(day)) }
  @last_beat = if day.is_over() { day.beats } else { none }
  (@tagged_opening, @latest_tags) = (@opening, all_in(day, session.current))

  @tally = Tally {
    inside: day.inside(),
    arriving: day.arriving,
    stranded: day.stranded(),
    beats: day.beats,
  }
}
