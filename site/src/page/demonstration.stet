// Plays the adviser's moves, slowly enough to follow.
import ../adviser
import ./session

const pause_after_move = 2500ms

// It stops at the goal, or as soon as someone else changes the town.
pub action run() {
  skip if running

  was_solved = session.current.is_solved()
  while was_solved or not session.current.is_solved() {
    moves = adviser.improvement(session.current) else return give_up()

    for move in moves {
      session.move(move.from, move.to)
      expected = copy session.current
      await sleep(pause_after_move)
      if session.current != expected { return }
    }
  }
}

fn give_up() {
  stuck = "The adviser can't get past {session.current.flow.total} a beat from here."
  if session.current.is_solved() { return session.tell(stuck) }
  session.tell("{stuck} Start over, and it can reach the goal.")
}

// In a hunt, Show me moves the student's line, and no width.
pub fn toggle() {
  if session.is_hunting { return session.show_next_line() }
  if run.running { run.stop() } else { run() }
}
