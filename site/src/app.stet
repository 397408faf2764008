// The page: it steps and draws the world on each frame, and lays the controls over it.
import browser
import gpu
import graphics
import shading { vec2 }
import widgets/tabs
import widgets/tooltips
import ./page/clock
import ./page/evening
import ./page/help { Help }
import ./page/labels { Labels }
import ./page/linking { BrowserCopier, Copier, UncopiedLink }
import ./page/pointer
import ./page/scoreboard { Scoreboard }
import ./page/session
import ./page/toolbar { Toolbar }
import ./world { World }

with Copier = BrowserCopier {}

// A hidden tab gets no frames, so the gap between two is limited.
const longest_frame_ms = 250.0

var screen: HTMLCanvasElement? = none
var has_gpu: Bool? = none

// A browser may take its GPU away, as after a long sleep, and then have none for a while.
task find_gpu {
  loop {
    @has_gpu = await gpu.start()
    if @has_gpu == true {
      await gpu.lost()
      @has_gpu = none
    }

    await sleep(2s)
  }
}

task open_links { await linking.follow_address() }

task play {
  run while @has_gpu == true and @screen is some(canvas)
  restart on session.links_opened

  var world = World(session.current)
  var last_frame = await Window.next_frame()
  loop {
    now = await Window.next_frame()
    seconds = F32(min(now - last_frame, longest_frame_ms) / 1000.0)
    last_frame = now
    graphics.resize_to_display(canvas)
    session.resize(vec2(F32(canvas.client_width), F32(canvas.client_height)))
    world.follow(session.current, pointer.hand, session.line)
    world.step(seconds, seconds * clock.pace.beats_a_second)
    evening.follow(world.day)
    world.draw(canvas, session.framing)
  }
}

view Page() {
  <main class="dark" on.keydown={help.press(event)}>
    <Scoreboard/>
    <tabs.Panel id="towns"><Stage/></tabs.Panel>
    <Toolbar/>
    <Help/>
    <UncopiedLink/>
    <tooltips.Tooltips/>
  </main>
}

view Stage() {
  <div
    class="stage"
    class.on-width={pointer.hand.over is :holder(_)}
    class.on-place={pointer.hand.over is :place(_)}
    class.carrying={pointer.hand.held is :holder(_)}
    on.pointerdown={pointer.press(event)}
    on.pointermove={pointer.move(event)}
    on.pointerup={pointer.lift(event)}
    on.pointercancel={pointer.cancel(event)}
    on.pointerleave={pointer.leave()}
    on.contextmenu.prevent={pointer.narrow(event)}
  >
    <canvas
      role="img"
      aria-label="A town at night, where fans stream along walkways from the stations to a stadium."
      on.mount={@screen = element}
    ></canvas>
    if @has_gpu == true { <Labels key={session.current.lesson}/> }
    if @has_gpu == false {
      <p class="no-gpu">"This page needs a browser that has WebGPU."</p>
    }
  </div>
}
