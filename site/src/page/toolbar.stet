// The panel along the bottom: the spare width, a remark on the last move, and the buttons.
import icons { Icon }
import ./clock { Pace }
import ./demonstration
import ./help
import ./hunting
import ./linking
import ./session

pub view Toolbar() {
  <footer>
    <Budget/>
    <div class="words">
      <p class="remark" class.refusal={session.remark.is_refusal} role="status">
        {session.remark.text}
      </p>
      <p class="hint">
        if session.is_hunting {
          "Click a plaza to change its side · click a walkway to widen it · drag between places to draw"
        } else {
          "Click a walkway to widen it · drag between walkways to move width · drag between places to draw"
        }
      </p>
    </div>
    <button class="find" aria-pressed={session.is_hunting} on.click={hunting.toggle()}>
      "Find the line"
    </button>
    <div class="buttons">
      <button class="primary show-me" on.click={demonstration.toggle()}>
        if demonstration.run.running { "Stop" } else { "Show me" }
      </button>
      <IconButton
        label="Undo"
        disabled={not session.history.can_undo()}
        on.click={session.step_back()}
      >
        <Icon name={icons.undo_2}/>
      </IconButton>
      <IconButton label="Start over" on.click={session.start_over()}>
        <Icon name={icons.refresh_ccw}/>
      </IconButton>
      <PaceButtons/>
      <IconButton label="Copy link" on.click={linking.copy_link()}>
        <Icon name={icons.link}/>
      </IconButton>
      <IconButton label="How to play" on.click={help.open()}>
        <Icon name={icons.circle_question_mark}/>
      </IconButton>
    </div>
  </footer>
}

view IconButton(label: Str, children: view(), ...button) {
  <button class="ghost icon" aria-label={label} data-tip={label} ...>children()</button>
}

// A larger pile is only counted.
const most_planks_shown = 14

view Budget() {
  network = session.current.flow.network
  built = network.walkways.sum(walkway => walkway.width)

  <div class="budget">
    <div id="spare-pile" class="planks">
      for _ in 0..min(network.spare, most_planks_shown) { <i></i> }
      if network.spare == 0 { "Nothing to spare" }
    </div>
    <p><b>"{network.spare} spare"</b>" + {built} built = {network.budget}"</p>
  </div>
}

view PaceButtons() {
  <div class="segmented" role="group" aria-label="Pace">
    for pace in Pace.all {
      <button
        class="icon"
        aria-label={pace.label}
        data-tip={pace.label}
        aria-pressed={pace == clock.pace}
        on.click={clock.set_pace(pace)}
      >
        match pace {
          :paused => <Icon name={icons.pause}/>
          :slow => <Icon name={icons.snail}/>
          :steady => <Icon name={icons.play}/>
          :fast => <Icon name={icons.fast_forward}/>
        }
      </button>
    }
  </div>
}
