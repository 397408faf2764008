// Steps that the page's tests share. Places are given in the town's own paces.
import shading { Vec2, vec2 }
import test_tabs { BrowserTab, TestColor, css, open_blank_tab, wait }
import ../lens { Lens }
import ../lessons { Lesson }

// `lesson` is the town that the steps aim at. It's Riverside until `go_to` says otherwise.
pub data Visit { tab: BrowserTab, lesson: Lesson, lens: Lens }

fn aimed_at(tab: BrowserTab, lesson: Lesson, window: Vec2) -> Visit {
  Visit { tab, lesson, lens: Lens(lesson.town(), window) }
}

// A GPU that's done in software is slow, so frames are few, and only drawn when a test looks. With
// no GPU at all, the page has just its panels.
pub fn visit(
  width: Int = 1000,
  height: Int = 600,
  by_touch: Bool = false,
  address: Str = "/",
  has_gpu: Bool = true,
) -> Visit {
  tab = open_blank_tab()
  if has_gpu {
    tab.add_gpu()
    tab.set_frame_rate(5)
    tab.set_gpu_drawing(false)
  }

  if by_touch { tab.add_touch_screen() }
  tab.resize(width, height)
  tab.visit(address)
  wait(600ms)
  aimed_at(tab, :riverside, vec2(F32(width), F32(height)))
}

pub fn Visit.go_to(self, lesson: Lesson, by_touch: Bool = false) -> Visit {
  if by_touch { @tab.tap(lesson.title) } else { @tab.click(lesson.title) }
  aimed_at(@tab, lesson, @lens.window)
}

pub fn Visit.resize(self, width: Int, height: Int) -> Visit {
  @tab.resize(width, height)
  aimed_at(@tab, @lesson, vec2(F32(width), F32(height)))
}

// An address that differs only in its ending doesn't load the page again.
pub fn Visit.paste(self, ending: Str) { @tab.visit("/#{ending}") }

pub fn Visit.look(self) {
  @tab.set_gpu_drawing(true)
  wait(400ms)
  @tab.set_gpu_drawing(false)
}

pub fn Visit.color(self, x: F32, y: F32) -> TestColor {
  pixel = @lens.to_window(vec2(x, y))
  @tab.color_at(css("canvas"), F64(pixel.x), F64(pixel.y))
}

// Twelve colors from along a line, for finding things as small as a fan.
pub fn Visit.colors_along(self, from: (F32, F32), to: (F32, F32)) -> List<TestColor> {
  List.filled_by(12, k => {
    point = vec2(from.0, from.1).mix(vec2(to.0, to.1), F32(k) / 11)
    @color(point.x, point.y)
  })
}

// The number that an element's text begins with.
pub fn number_in(tab: BrowserTab, selector: Str) -> Int {
  tab.texts(css(selector))[0].cut(' ').0.replace(",", "").to_int() else panic("that's no number")
}

pub fn fans_inside(tab: BrowserTab) -> Int { number_in(tab, ".attendance strong") }

pub fn Visit.point(self, x: F32, y: F32) {
  pixel = @lens.to_window(vec2(x, y))
  @tab.point_at(css("canvas"), F64(pixel.x), F64(pixel.y))
}

pub fn Visit.drag(self, from: (F32, F32), to: (F32, F32)) {
  @point(from.0, from.1)
  @tab.pointer_down()
  @point(to.0, to.1)
  @tab.pointer_up()
}

pub fn Visit.equation(self) -> Text { @tab.texts(css(".equation > *")).join("") }

// What the sum comes to. That's the flow, except in a hunt.
pub fn Visit.total(self) -> Int { number_in(@tab, ".equation strong") }

// The words beside a hunt's sum, such as "Flow 9".
pub fn Visit.flow_badge(self) -> List<Text> { @tab.texts(css(".flow-rate")) }

// The line's sum and the arrivals, after 480 beats at the fast pace.
pub fn Visit.once_settled(self) -> (Text, Text) {
  wait(3s)
  (@equation(), @tab.texts(css(".arriving"))[0])
}

pub fn Visit.budget(self) -> Text { @tab.texts(css(".budget p"))[0] }

pub fn Visit.remark(self) -> Text { @tab.texts(css(".remark"))[0] }

// The count of beats, as it's printed.
pub fn Visit.beats(self) -> Text {
  after = @tab.texts(css(".attendance .caption"))[0].cut_text("on beat ").1 else panic("no count")
  after.cut_text(", ").0
}

// Opens a town, with no beat gone by since its head start.
pub fn Visit.pause_at(self, lesson: Lesson) -> Visit {
  @tab.click("Pause")
  town = @go_to(lesson)
  wait(400ms)
  town
}

pub fn Visit.close(self, walkway: Str) {
  while @tab.is_visible(walkway) { @tab.press_in(walkway, "-") }
}

pub fn Visit.draw(self, from: Str, to: Str) {
  for place in [from, to] { @tab.press_in(place, "enter") }
}

pub fn Visit.click_on(self, place: Str) {
  at = @position_of(place)
  @drag((at.x, at.y), (at.x, at.y))
}

// Puts a finger down on one pixel and lifts it at another, which is a tap if they're the same.
pub fn Visit.swipe(self, from: Vec2, to: Vec2) {
  @tab.finger_down(css("canvas"), F64(from.x), F64(from.y))
  if from != to { @tab.finger_move(css("canvas"), F64(to.x), F64(to.y)) }
  @tab.finger_up()
}

pub fn Visit.tap_at(self, pixel: Vec2) { @swipe(pixel, pixel) }

// Swipes from the middle of one place to the middle of another.
pub fn Visit.touch(self, from: Str, to: Str) {
  @swipe(@lens.to_window(@position_of(from)), @lens.to_window(@position_of(to)))
}

fn Visit.position_of(self, place: Str) -> Vec2 {
  site = @lesson.town().sites.first_where(it => it.name == place) else panic("no such place")
  site.at
}

pub fn Visit.tags(self) -> List<Text> { @tab.texts(css(".tag")) }

pub fn Visit.tag_at(self, place: Str) -> Text? {
  @tab.texts(css(".tag[aria-label='At {place}']")).first()
}
