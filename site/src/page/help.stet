// The keyboard's shortcuts, and a dialog that explains the game.
import widgets/dialog
import widgets/shortcuts { Command }
import ./clock
import ./demonstration
import ./hunting
import ./pointer
import ./session

type Action = pause | undo | show_me | hunt | let_go | help

const commands = [
  Command { id: Action.pause, label: "Pause or go on", keys: "p" },
  Command { id: Action.undo, label: "Undo", keys: "mod+z" },
  Command { id: Action.show_me, label: "Show me, or stop", keys: "s" },
  Command { id: Action.hunt, label: "Find the line, or end the hunt", keys: "l" },
  Command { id: Action.let_go, label: "Let go", keys: "escape" },
  Command { id: Action.help, label: "How to play", keys: "?" },
]

var listener = shortcuts.Listener()
var is_open = false

pub fn open() { @is_open = true }

pub fn press(event: KeyEvent) {
  chosen = @listener.press(event, commands) else return
  match chosen {
    :pause => clock.toggle_pause()
    :undo => session.step_back()
    :show_me => demonstration.toggle()
    :hunt => hunting.toggle()
    :let_go => pointer.let_go()
    :help => open()
  }
}

pub view Help() {
  if @is_open {
    <dialog.Dialog aria-label="How to play" on.close={@is_open = false}>
      <h2 tabindex="-1" autofocus>"How to play"</h2>
      <p>
        "Get as many fans as you can to the stadium on each beat, with the width that there is."
      </p>
      <ul>
        <li><b>"Click a walkway"</b>" to widen it from the spare pile."</li>
        <li><b>"Drag from one walkway to another"</b>" to move a unit of width."</li>
        <li>
          <b>"Drag from a walkway to open ground,"</b>" or right-click it, to take a unit back."
        </li>
        <li><b>"Drag from one place to another"</b>" to draw a walkway, for one spare unit."</li>
      </ul>
      <Reasons/>
      <Hunts/>
      <Links/>
      <h3>"Keys"</h3>
      <p>
        "Tab to a walkway and press + or −. To draw one, press Enter on each of its ends. In a "
        "hunt, Enter on a plaza moves it across your line instead."
      </p>
      <shortcuts.Sheet commands={commands}/>
      <footer><button on.click={@is_open = false}>"Close"</button></footer>
    </dialog.Dialog>
  }
}

view Reasons() {
  <h3>"Why the line matters"</h3>
  <p>
    "A label such as 3/5 means that the greatest flow sends 3 fans a beat along a walkway that "
    "admits 5. Draw any line between the stations and the stadium. Every fan has to cross it, so "
    "the flow can't be more than the width that leads across it."
  </p>
  <p>
    "The bright line has the least such width, and the flow always equals that exactly. This is "
    "the max-flow min-cut theorem. If several lines tie, you see the one nearest the stations."
  </p>
  <p>
    "After a change, more than that may get in for a while. They're a backlog of fans who were "
    "already past the line."
  </p>
  <h3>"Why a crowd is standing"</h3>
  <p>
    "A jam behind the line is waiting to cross it. A tag such as "<b>"260 backlog"</b>" marks an "
    "old jam of 100 or more beyond the line, and not a narrow place that the line has missed. A "
    "backlog can stand for as long as the ways on from it are full."
  </p>
  <p>
    "A tag such as "<b>"852 cut off"</b>" counts fans who have no open way to the stadium. Nobody "
    "gets off a train at a station that's cut off. The match starts without those who are waiting, "
    "unless you open a way for them."
  </p>
}

view Hunts() {
  <h3>"Find the line yourself"</h3>
  <p>
    <b>"Find the line"</b>" starts or ends a hunt. The bright line is hidden, and you get a green "
    "one with only the stations behind it. Click or tap any plaza to move it to the other side. "
    "The places behind your line have green rings. You can still change widths, and drag to draw."
  </p>
  <p>
    "Your line adds up the walkways that lead from behind it to beyond it. One that crosses it "
    "backward counts for nothing, and says "<b>"+0"</b>". The sum is always the flow, plus the "
    "width on your line that's unused, plus the fans who are coming back across it. Get rid of "
    "both, and you've found a narrowest line."
  </p>
  <h3>"When lines tie"</h3>
  <p>
    <b>"5 lines tie"</b>" means that five lines are all the narrowest, and the flow won't rise "
    "until every one of them is wider. Lines that mark the same walkways count as one. A hunt "
    "counts those that you've found, until a width changes. In a hunt, "<b>"Show me"</b>" goes "
    "round them all, but that doesn't count as finding them."
  </p>
}

view Links() {
  <h3>"Send a town as a link"</h3>
  <p>
    <b>"Copy link"</b>", the button with the chain, copies a link to this town with its widths as "
    "they stand. Load a link, or paste it into this page's address, to open it. That replaces what "
    "you'd done in that town, and can't be undone. "
    <b>"Start over"</b>
    " brings back the town's own "
    "widths."
  </p>
  <p>
    "To type a link, end the page's address with something like "
    <code>"#village/Market-Church=5/Market-Pond=3"</code>". Name riverside, village, wrong-way, "
    "one-bridge or ring, and then any walkways, from start to end, with their widths. Capitals and "
    "the walkways' order don't matter. A width of 0 closes a walkway, and one that the town lacks "
    "is drawn. The spare pile gives or takes the difference, so a link can only hold what you could "
    "build by hand."
  </p>
}
