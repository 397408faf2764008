// The panel along the bottom: the spare width, a remark on the last move, and the buttons.
import icons { Icon }
import ./clock { Pace }
import ./demonstration
import ./session

pub view Toolbar() {
  <footer>
    <Budget/>
    <p class="remark" class.refusal={session.remark.is_refusal} role="status">
      {session.remark.text}
    </p>
    <div class="buttons">
      <button class="primary show-me" on.click={demonstration.toggle()}>
        if demonstration.run.running { "Stop" } else { "Show me" }
      </button>
      <button
        class="ghost icon"
        aria-label="Undo"
        data-tip="Undo"
        disabled={not session.history.can_undo()}
        on.click={session.step_back()}
      >
        <Icon name={icons.undo_2}/>
      </button>
      <button
        class="ghost icon"
        aria-label="Start over"
        data-tip="Start over"
        on.click={session.start_over()}
      >
        <Icon name={icons.refresh_ccw}/>
      </button>
      <PaceButtons/>
    </div>
  </footer>
}

// A larger pile is only counted.
const most_planks_shown = 14

view Budget() {
  network = session.current.flow.network
  built = network.walkways.sum(walkway => walkway.width)

  <div class="budget">
    <div id="spare-pile" class="planks">
      for _ in 0..min(network.spare, most_planks_shown) { <i></i> }
      if network.spare == 0 { "Nothing to spare" }
    </div>
    <p><b>"{network.spare} spare"</b>" + {built} built = {network.budget}"</p>
  </div>
}

view PaceButtons() {
  <div class="segmented" role="group" aria-label="Pace">
    for pace in Pace.all {
      <button
        class="icon"
        aria-label={pace.label}
        data-tip={pace.label}
        aria-pressed={pace == clock.pace}
        on.click={clock.set_pace(pace)}
      >
        match pace {
          :paused => <Icon name={icons.pause}/>
          :slow => <Icon name={icons.snail}/>
          :steady => <Icon name={icons.play}/>
          :fast => <Icon name={icons.fast_forward}/>
        }
      </button>
    }
  </div>
}
