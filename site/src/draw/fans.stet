// The eighty thousand, each a dot in its station's color. The crowd's rules say where a fan is, and
// here the GPU walks it there.
import gpu
import graphics { RenderPass }
import math { tau }
import shading {
  Quad, Rgba, Vec2, clamp, cos, direction, exp, fract, mix, random, sin, smoothstep, sqrt, vec2,
  white,
}
import ../geometry { Segment }
import ../match_day { MatchDay }
import ../rules/crowd { Crowd, fan_count }
import ../town { Town, lane_width, stadium_radii, stride }
import ./cues { Cue }
import ./light { Setting, station_color }
import ./railways
import ./stands

// `quirk` is two random numbers from 0 to 1, and `seated` goes from 0 to 1 as the fan sits down.
// `set_out_from` is where its latest walk began. `opacity` fades once the match is over.
data Dot {
  quirk: Vec2,
  at: Vec2 = Vec2.zero(),
  set_out_from: Vec2 = Vec2.zero(),
  origin: u32 = 0,
  is_in_town: Bool = false,
  seated: F32 = 0,
  opacity: F32 = 0,
}

data Track { path: Segment, lanes: F32, steps: F32 }

// What happened in one frame. `easing` is how much of the way to its goal each dot goes.
data Tick { beats: F32, partial: F32, easing: F32, stadium: Vec2, station_count: F32 }

// `words` has each fan's packed cue.
pub type Fans { dots: gpu.Buffer<Dot>, words: gpu.Buffer<u32> }

pub fn Fans.new() -> Fans {
  Fans {
    words: gpu.Buffer.of(List.filled(fan_count, u32(0))),
    dots: gpu.Buffer.filled_by(fan_count, fan => Dot {
      quirk: vec2(random(2 * fan), random(2 * fan + 1)),
    }),
  }
}

// Call this whenever the crowd has changed.
pub fn Fans.take_cues(edit self, crowd: Crowd) { @words = gpu.Buffer.of(cues.for_crowd(crowd)) }

pub fn Fans.follow(edit self, day: MatchDay, town: Town, beats: F32, seconds: F32) {
  places = gpu.Buffer.of(town.sites.map(site => site.at))
  tracks = gpu.Buffer.of(List.filled_by(town.paths.size, id => Track {
    path: town.paths[id],
    lanes: F32(day.crowd.network.walkways[id].width),
    steps: F32(day.crowd.walking[id].size),
  }))

  tick = Tick {
    beats,
    partial: day.partial,
    easing: 1 - exp(-beats * 0.2 - seconds * 3),
    stadium: town.stadium(),
    station_count: F32(town.sites.count(site => site.kind == :station)),
  }

  @dots.each((fan, edit dot) => {
    cue = cues.unpack(@words.items()[fan])
    if cue.activity != :on_train { (dot.origin, dot.seated, dot.opacity) = (cue.origin, 0, 1) }
    match cue.activity {
      :on_train => dot.opacity = max(dot.opacity - seconds * (0.3 + dot.quirk.y), 0)
      :waiting => dot.mill_about(places.items()[cue.spot], cue, tick)
      :walking => dot.walk(tracks.items()[cue.spot], cue, tick)
      :inside => dot.find_seat(cue, tick)
    }

    dot.is_in_town = cue.activity != :on_train
  })
}

fn Dot.walk(edit self, track: Track, cue: Cue, tick: Tick) {
  step = F32(cue.step()) + tick.partial
  sway = sin(step * 0.21 + @quirk.y * 40)
  across = (F32(cue.lane()) + 0.5 - track.lanes / 2 + sway * 0.16) * lane_width
  goal = track.path.start.mix(track.path.end, (step + @quirk.x * 0.6) / track.steps)
    + track.path.heading().perpendicular() * across
  @at = if @is_in_town { @at.mix(goal, tick.easing) } else { goal }
  @set_out_from = track.path.start
}

// A queue is a slow whirlpool. Fans join it at the rim, and leave from the middle.
fn Dot.mill_about(edit self, place: Vec2, cue: Cue, tick: Tick) {
  if not @is_in_town {
    @at = railways.beside(place, tick.stadium).mix(place, 0.3) + vec2(0, @quirk.y * 13 - 6.5)
    @set_out_from = @at
  }

  radius = sqrt(F32(cue.rank)) * 0.165
  joined = smoothstep(1.2, 0.4, (@at - place).length() - radius)
  swirl = direction(tick.beats * joined * (0.01 + @quirk.x * 0.17))
  @at = place + (@at - place).rotate(swirl)
  inward = place + (@at - place).normalize_or_zero() * radius - @at

  // A fan whose lane has gone hurries all the way back, even if the beats have stopped.
  urgency = if @set_out_from == place { 1 } else { smoothstep(8, 10, inward.length()) }
  hurry = urgency * tick.easing * inward.length()
  @at += inward.normalize_or_zero()
    * min(inward.length(), tick.beats * stride * (0.6 + @quirk.x * 0.9) + hurry)
}

// A fan goes round the concourse until it's behind its seat, and then straight down.
fn Dot.find_seat(edit self, cue: Cue, tick: Tick) {
  seat = stands.seat(F32(cue.rank) / fan_count, F32(cue.spot), tick.station_count, @quirk)
  here = if @is_in_town { (@at - tick.stadium) / stadium_radii } else { seat }
  pace = tick.beats * (0.012 + @quirk.y * 0.01)
  turn = here.cross(seat).atan2(here.dot(seat))
  ring = if turn.abs() > pace + 0.01 {
    mix(stands.back_row + 0.02, 0.985, @quirk.y)
  } else {
    seat.length()
  }

  radius = here.length() + clamp(ring - here.length(), -pace / 2, pace / 2)
  sidestep = if radius > 1.02 { 0 } else { clamp(turn, -pace, pace) }
  @at = tick.stadium + here.normalize_or_zero().rotate(direction(sidestep)) * radius * stadium_radii
  @seated = smoothstep(stands.back_row + 0.02, stands.back_row, radius)
}

pub fn Fans.draw(self, edit pass: RenderPass, setting: Setting) {
  pass.draw_quads(
    @dots,
    :alpha,
    dot => Quad.square(dot.at, if dot.opacity > 0 { dot.radius() + setting.pixel } else { 0 }),
    (pixel, dot) => dot.color_at(pixel.position_2d(), setting),
  )
}

fn Dot.radius(self) -> F32 { mix(0.16, 0.075, @seated) }

fn Dot.color_at(self, point: Vec2, setting: Setting) -> Rgba {
  // A wave goes round the stands, and now and then a camera flashes.
  bearing = (@at - setting.stadium).normalize_or_zero()
  wave = smoothstep(0.96, 1, bearing.dot(direction(setting.time * 0.6)))
  flash = smoothstep(0.9999992, 1, cos(setting.time * 0.012 + @quirk.y * tau))
  shirt = station_color(@origin).mix(white, @quirk.x.powi(6) * 0.4)
  tone = fract(@quirk.x * 37)
  brightness = mix(0.75 + tone * 0.9, (0.16 + tone * tone * 0.75) * (1 + wave * 1.6), @seated)
  (shirt * brightness + white * flash * @seated * 9).with_alpha(
    setting.inside((point - @at).length() - @radius()) * @opacity
  )
}
