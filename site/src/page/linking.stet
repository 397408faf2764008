// Opens the link that's in the page's address, and copies one for the town as it stands.
import browser
import router
import widgets/dialog
import ../link
import ./demonstration
import ./pointer
import ./session

// The clipboard is behind a port, so that a test can have it refuse.
pub port Copier {
  write(text: Str) within 1m -> copied | refused
}

pub data BrowserCopier {}

pub BrowserCopier is Copier {
  fn write(self, text: Str) -> Copier.write {
    if await Clipboard.write(text) { :copied } else { :refused }
  }
}

// A link that the browser wouldn't copy, for as long as it's shown.
var uncopied: Text? = none

// Playing leaves a link in the address, so pasting it again changes nothing there. The browser
// sends popstate even then.
pub fn follow_address() {
  loop {
    open(router.fragment())
    await Window.wait_for(["popstate"])
  }
}

fn open(ending: Str) {
  if ending.is_empty() { return }
  puzzle = link.open(ending) else return session.complain("That link can't be opened.")
  demonstration.run.stop()
  pointer.let_go()
  pointer.leave()
  @uncopied = none
  session.open_linked(puzzle)
}

pub action copy_link() {
  skip if running

  whole = "{window.location.href.cut('#').0}#{link.ending_for(session.current)}"
  if await Copier.write(whole) is :copied { return session.tell("Link copied.") }
  session.complain("This browser wouldn't copy the link.")
  @uncopied = whole
}

// A remark wouldn't do, since it can't be selected, and the next one would take its place.
pub view UncopiedLink() {
  if @uncopied is some(whole) {
    <dialog.Dialog aria-label="Link to this town" on.close={@uncopied = none}>
      <h2>"Link to this town"</h2>
      <p>"This browser wouldn't copy the link, so copy it from here."</p>
      <textarea
        aria-label="Link"
        rows="4"
        readonly
        autofocus
        value={whole}
        on.mount={element.select()}
      ></textarea>
      <footer><button on.click={@uncopied = none}>"Close"</button></footer>
    </dialog.Dialog>
  }
}
