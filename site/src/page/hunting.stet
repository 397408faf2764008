// Starts and ends a hunt, for the button and the key alike.
import ./demonstration
import ./pointer
import ./session

pub fn toggle() {
  demonstration.run.stop()

  // A place that was tapped is still in hand, as the start of a walkway.
  pointer.let_go()
  if session.is_hunting { session.end_hunt() } else { session.start_hunt() }
}
