// Everything that's on the canvas. It follows the puzzle, and is drawn from the ground up.
import browser
import gpu
import graphics { Frame, RenderPass }
import shading { Vec2, exp, transparent }
import ./draw/buildings { Lot }
import ./draw/contour { Contour, bright_ink, hunt_ink }
import ./draw/fans { Fans }
import ./draw/film
import ./draw/fireworks { Fireworks }
import ./draw/ground
import ./draw/light { Setting, paint, station_color }
import ./draw/planks { Flight }
import ./draw/plazas { Plaza }
import ./draw/railways { Railway }
import ./draw/stadium { Stadium }
import ./draw/walkways { Deck }
import ./hand { Hand }
import ./lens { Lens }
import ./match_day { MatchDay, head_start }
import ./puzzle { Puzzle }
import ./rules/crowd { has_adapted }
import ./shown_line { ShownLine }

// A town that has no river has one here, far out of sight.
const no_river = -1000.0

// The dots find their places over the head start's last beats, which go by in these small steps.
const settling_steps = 16
const beats_a_step = 4.0

// Once an evening is over, the match lasts this many seconds, and then the next evening begins.
const match_seconds = 15.0

// `time` is in seconds. The trains' `timetable` is in beats, so they stop when the crowd does.
// The `contour` sweeps toward the `line`.
pub type World {
  pub readonly puzzle: Puzzle,
  pub readonly day: MatchDay,
  fans: Fans,
  lots: gpu.Buffer<Lot>,
  decks: List<Deck>,
  plazas: List<Plaza>,
  line: ShownLine,
  contour: Contour,
  hand: Hand = Hand {},
  flights: List<Flight> = [],
  fireworks: Fireworks = Fireworks(),
  seconds_played: F32 = 0,
  time: F64 = 0.0,
  timetable: F64 = 0.0,
}
  // The crowd that's drawn walks on the walkways that are drawn.
  claim @day.follows(@puzzle)

pub spec fn World.shows(self, puzzle: Puzzle) -> Bool {
  @puzzle.lesson == puzzle.lesson and @puzzle.flow.network == puzzle.flow.network
}

pub fn World.new(take puzzle: Puzzle) -> World {
  claim result.shows(puzzle)

  line = ShownLine(puzzle, none)
  var world = World {
    decks: puzzle.town.paths.map(path => Deck { path }),
    plazas: plazas.all_in(puzzle.town),
    day: MatchDay(puzzle),
    fans: Fans(),
    lots: gpu.Buffer.of(buildings.lots(puzzle.town)),
    contour: Contour(line.is_near),
    line,
    puzzle,
  }

  world.ease(1)
  world.move_crowd(head_start - F32(settling_steps) * beats_a_step, 0)
  for _ in 0..settling_steps { world.move_crowd(beats_a_step, 0) }
  world
}

pub fn World.follow(edit self, puzzle: Puzzle, hand: Hand, line: ShownLine) {
  // This holds however the puzzle came about: by a move, an undo, a fresh start or another town.
  claim @shows(puzzle) and @line == line

  // In the same town, the evening goes on with the same fans, whatever becomes of a hunt.
  claim if puzzle.lesson == old @puzzle.lesson {
    if old @shows(puzzle) {
      @day.crowd == old @day.crowd
    } else {
      has_adapted(old @day.crowd, @day.crowd)
    }
  }

  @hand = hand
  if puzzle.lesson != @puzzle.lesson {
    self = World(puzzle)
  } else if puzzle.flow.network != @puzzle.flow.network {
    @flights += planks.flights_between(@puzzle.flow.network, puzzle.flow.network)
    if puzzle.is_solved() and not @puzzle.is_solved() { @fireworks.launch(9) }
    @puzzle = puzzle
    @day.reroute(puzzle)

    // Opening a way for fans who were cut off puts off the match, which will start afresh.
    if not @day.is_over() { @seconds_played = 0 }
    @fans.take_cues(@day.crowd)
  }

  is_swapped = line.is_students != @line.is_students
  if line != @line { @line = line }

  // A sweep or a fade from one line to the other would give the bright one away.
  if is_swapped {
    @contour = Contour(line.is_near)
    @ease(1)
  }
}

pub fn World.step(edit self, seconds: F32, beats: F32) {
  claim identical(@puzzle, old @puzzle)

  @time += seconds
  @timetable = (@timetable + beats) % railways.beats_between_trains
  @move_crowd(beats, seconds)
  if @day.is_over() { @play_match(seconds, beats) }
  @fireworks.step(seconds)
  @contour.follow(@line.is_near, seconds)
  @ease(1 - exp(-seconds * 9))
  for edit flight in @flights { flight.age += seconds / 0.45 }
  @flights.retain(flight => flight.age < 2)
}

fn World.move_crowd(edit self, beats: F32, seconds: F32) {
  before = @day.beats
  @day.pass(beats)
  if @day.beats != before { @fans.take_cues(@day.crowd) }
  @fans.follow(@day, @puzzle.town, beats, seconds)
}

fn World.play_match(edit self, seconds: F32, beats: F32) {
  if beats == 0 { return }
  if @seconds_played == 0 { @fireworks.launch(30) }
  @seconds_played += seconds
  if @seconds_played > match_seconds {
    (@day, @seconds_played) = (MatchDay(@puzzle), 0)
    @fans.take_cues(@day.crowd)
    @fans.follow(@day, @puzzle.town, 0, 0)
  }
}

// Moves the picture part of the way toward the puzzle.
fn World.ease(edit self, easing: F32) {
  for id, edit deck in @decks { deck.follow(@puzzle, id, @hand, @line, easing) }
  for edit plaza in @plazas { plaza.follow(@puzzle, @hand, @line, easing) }
}

pub fn World.draw(self, canvas: HTMLCanvasElement, lens: Lens) {
  var frame = Frame(canvas)
  (width, height) = if lens.is_tall {
    (frame.height, frame.width)
  } else {
    (frame.width, frame.height)
  }

  setting = Setting {
    // The clock starts again each hour, since an F32 that kept growing would lose its fractions.
    time: F32(@time % 3600.0),
    pixel: lens.camera().size.x / F32(width),
    stadium: @puzzle.town.stadium(),
    river_x: @puzzle.town.river_x else no_river,
  }

  ink = if @line.is_students { hunt_ink } else { bright_ink }
  line_map = @contour.survey(edit frame, @puzzle, lens)
  scene = frame.render_to_texture(width, height, transparent, (edit pass) => {
    pass.camera = lens.camera()
    pass.fill(pixel => ground.color_at(pixel.position_2d(), setting))
    paint(edit pass, @lots, setting)
    @draw_network(edit pass, setting)
    @draw_railways(edit pass, setting)
    paint(edit pass, gpu.Buffer.of([Stadium { at: setting.stadium }]), setting)
    paint(edit pass, gpu.Buffer.of(stadium.figures(setting)), setting)
    @fans.draw(edit pass, setting)
    @contour.draw(edit pass, line_map, ink, setting)
    paint(edit pass, gpu.Buffer.of(@fireworks.sparks(setting.stadium)), setting)
    @draw_planks(edit pass, lens.spare_pile(), setting)
  })

  film.develop(frame, scene, lens)
}

fn World.draw_network(self, edit pass: RenderPass, setting: Setting) {
  paint(edit pass, gpu.Buffer.of(@decks.filter(deck => deck.is_visible())), setting)
  paint(edit pass, gpu.Buffer.of(@plazas), setting)
}

fn World.draw_railways(self, edit pass: RenderPass, setting: Setting) {
  var lines = List<Railway>()
  for place, site in @puzzle.town.sites {
    if site.kind != :station { continue }
    lines.push(Railway {
      at: railways.beside(site.at, setting.stadium),
      color: station_color(u32(place)),
      beats: F32(@timetable),
      lights: if @day.crowd.on_trains() > 0 { 1 } else { 0 },
    })
  }

  paint(edit pass, gpu.Buffer.of(lines), setting)
}

fn World.draw_planks(self, edit pass: RenderPass, pile: Vec2, setting: Setting) {
  paint(edit pass, gpu.Buffer.of(@flights.map(flight => flight.plank(@puzzle.town, pile))), setting)
  if planks.tether(@hand, @puzzle, pile) is some(tether) {
    paint(edit pass, gpu.Buffer.of([tether]), setting)
  }
}
