// The bright line, or the student's. It's the shore of a landscape, in which the near side of the
// cut lies at -1 and the far side at 1. Each walkway pins the land to a slope between its two ends,
// so the shore crosses a walkway just where those are on different sides.
import gpu
import graphics { Frame, RenderPass, Texture }
import shading {
  Rgb, Rgba, Vec2, abs, exp, fract, mix, noise, rgb, rgba, saturate, smoothstep, sqrt, transparent,
  vec2, white,
}
import ../geometry { Segment }
import ../lens { Lens }
import ../puzzle { Puzzle }
import ../town { stadium_radii }
import ./film { extent }
import ./light { Setting, hunt_color, line_color }

// The landscape is smooth, so a few pixels for each pace are enough to map it.
const map_detail = 1.6

// `tint` lights the ground behind the line, and `dashes` is how brightly they bridge its gaps.
pub data Ink { color: Rgb, tint: Rgb, dashes: F32 }

pub const bright_ink = Ink { color: line_color, tint: rgb(0.008, 0, 0.006), dashes: 0 }
pub const hunt_ink = Ink { color: hunt_color, tint: rgb(0.002, 0.026, 0.008), dashes: 0.8 }

// Each place has two heights: x for the line as it is, and y for where it last was. `leap` fades
// from 1 after the line has moved.
pub type Contour { is_near: List<Bool>, heights: List<Vec2>, leap: F32 = 0 }

fn height_of(is_near: Bool) -> F32 {
  if is_near { -1 } else { 1 }
}

pub fn Contour.new(is_near: [Bool]) -> Contour {
  Contour { is_near, heights: is_near.map(it => vec2(height_of(it), height_of(it))) }
}

// As a place rises or sinks, the line sweeps across it.
pub fn Contour.follow(edit self, is_near: [Bool], seconds: F32) {
  if is_near != @is_near {
    for place, edit height in @heights { height.y = height_of(@is_near[place]) }
    (@is_near, @leap) = (is_near, 1)
  }

  @leap = max(@leap - seconds / 3, 0)
  for place, edit height in @heights {
    height.x = mix(height_of(is_near[place]), height.x, exp(-seconds * 3.5))
  }
}

data Slope { path: Segment, start_height: Vec2, end_height: Vec2 }

fn Contour.slopes(self, puzzle: Puzzle) -> List<Slope> {
  var slopes = puzzle.open_walkways().map(id => {
    walkway = puzzle.flow.network.walkways[id]
    Slope {
      path: puzzle.town.paths[id],
      start_height: @heights[walkway.from],
      end_height: @heights[walkway.to],
    }
  })

  // A place is on one side or the other even if all of its walkways are closed.
  for place, site in puzzle.town.sites {
    slopes.push(Slope {
      path: Segment { start: site.at, end: site.at },
      start_height: @heights[place],
      end_height: @heights[place],
    })
  }

  slopes
}

fn pull(distance: F32) -> F32 { 1 / sqrt(distance * distance + 0.3).powi(3) }

// An average of the slopes and the stadium, in which whatever is nearest counts for the most.
fn height_at(point: Vec2, slopes: [Slope], stadium: Vec2) -> Vec2 {
  var weight = pull(max(((point - stadium) / stadium_radii).length() - 1, 0) * stadium_radii.y)
  var sum = vec2(weight, weight)
  for slope in slopes {
    share = pull(slope.path.distance_to(point))
    sum += slope.start_height.mix(slope.end_height, smoothstep(0, 1, slope.path.progress_at(point)))
      * share
    weight += share
  }

  sum / weight
}

// The line fades out beyond the town, and has a gap wherever a walkway crosses it backward. A
// marked walkway can run close beside one of those, so there's no gap where a marked one is the
// nearest.
fn strength_at(point: Vec2, slopes: [Slope]) -> F32 {
  var nearest: F32 = 1000, nearest_marked: F32 = 1000, gap: F32 = 0
  for slope in slopes {
    distance = slope.path.distance_to(point)
    rise = slope.end_height.x - slope.start_height.x
    nearest = min(nearest, distance)
    gap = max(gap, saturate(-rise) * smoothstep(6, 2.5, distance))

    // A walkway that isn't marked counts as a pace farther off, so nothing jumps during a leap.
    nearest_marked = min(nearest_marked, distance + saturate(1 - rise))
  }

  smoothstep(70, 40, nearest) * (1 - gap * smoothstep(0, 1, nearest_marked - nearest))
}

fn distance_to_town(point: Vec2, slopes: [Slope]) -> F32 {
  var nearest: F32 = 1000
  for slope in slopes { nearest = min(nearest, slope.path.distance_to(point)) }
  nearest
}

// A map of how far each point is from the line (r) and from the last one (g), of the line's
// strength there (b), and of how far it is from the nearest walkway or place (a).
pub fn Contour.survey(self, edit frame: Frame, puzzle: Puzzle, lens: Lens) -> Texture {
  (slopes, stadium) = (gpu.Buffer.of(@slopes(puzzle)), puzzle.town.stadium())
  size = lens.camera().size * map_detail
  frame.render_to_texture(extent(size.x), extent(size.y), transparent, (edit pass) => {
    pass.camera = lens.camera()
    pass.fill_with_alpha(:replace, pixel => survey_at(pixel.position_2d(), slopes.items(), stadium))
  })
}

// Dividing the height by the steepness gives a distance, which keeps the line's thickness even.
fn survey_at(point: Vec2, slopes: [Slope], stadium: Vec2) -> Rgba {
  height = height_at(point, slopes, stadium)
  east = (height_at(point + vec2(0.1, 0), slopes, stadium) - height) * 10
  south = (height_at(point + vec2(0, 0.1), slopes, stadium) - height) * 10
  distance = height / ((east * east + south * south).map(sqrt) + 0.002)
  rgba(distance.x, distance.y, strength_at(point, slopes), distance_to_town(point, slopes))
}

pub fn Contour.draw(self, edit pass: RenderPass, map: Texture, ink: Ink, setting: Setting) {
  leap = @leap
  pass.fill_with_alpha(
    :add,
    pixel => color_at(pixel.position_2d(), map.sample(pixel.uv), leap, ink, setting),
  )
}

fn color_at(point: Vec2, surveyed: Rgba, leap: F32, ink: Ink, setting: Setting) -> Rgba {
  (distance, strength) = (surveyed.r, surveyed.b)
  tint = ink.tint * smoothstep(0.5, -0.5, distance)
  afterglow = ink.color * setting.stroke(surveyed.g, 0.25) * leap * 0.6
  if abs(distance) > 20 { return (tint + afterglow * strength).opaque() }

  // Two faint threads wander about the core, so that the line crackles.
  drift = vec2(setting.time * 0.5, setting.time * -0.9)
  (one, other) = (noise(point * 0.3 + drift), noise(point * 0.22 - drift + 40))
  threads = setting.stroke(distance + (one - 0.5) * 2.6, 0.09)
    + setting.stroke(distance + (other - 0.5) * 3.2, 0.07)
  halo = exp(-abs(distance) * 2) * 0.7 + exp(-abs(distance) * 0.35) * 0.035 * (0.5 + one)
  core = ink.color.mix(white, 0.25) * setting.stroke(distance, 0.34) * 3.5
  flash = 1 + leap.powi(4) * 2.5
  glow = afterglow + (core + ink.color * (halo + threads * 0.7)) * flash

  // The dashes are spaced by their distance from the walkway that they cross.
  dash = setting.stroke((fract(surveyed.a / 1.4) - 0.5) * 1.4, 0.8) * smoothstep(8, 6, surveyed.a)
  bridge = ink.color.mix(white, 0.25) * setting.stroke(distance, 0.3) * dash * ink.dashes
  (tint + bridge.mix(glow, strength)).opaque()
}
