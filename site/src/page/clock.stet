// How fast the beats go by.

pub table Pace | label: Str | beats_a_second: F32 {
  paused       | "Pause"    | 0
  slow         | "Slow"     | 2
  steady       | "Steady"   | 20
  fast         | "Fast"     | 160
}

pub var pace = Pace.steady
var pace_to_resume = Pace.steady

pub fn set_pace(chosen: Pace) {
  @pace = chosen
  if chosen != :paused { @pace_to_resume = chosen }
}

pub fn toggle_pause() {
  @pace = if @pace == :paused { @pace_to_resume } else { :paused }
}
