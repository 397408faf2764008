// Opens the link that's in the page's address.
import router
import ../link
import ./demonstration
import ./pointer
import ./session

// Playing leaves a link in the address, so pasting it again changes nothing there. The browser
// sends popstate even then.
pub fn follow_address() {
  loop {
    open(router.fragment())
    await Window.wait_for(["popstate"])
  }
}

fn open(ending: Str) {
  if ending.is_empty() { return }
  puzzle = link.open(ending) else return session.complain("That link can't be opened.")
  demonstration.run.stop()
  pointer.let_go()
  pointer.leave()
  session.open_linked(puzzle)
}
