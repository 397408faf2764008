// Passes the mouse or a finger to the hand, and the hand's moves to the session.
import page
import shading { Vec2, vec2 }
import extra/gestures
import ../hand { Hand }
import ../target { Aim, Target, target_of }
import ./patches
import ./session

pub var hand = Hand {}
var pointers = gestures.Pointers.new()
var last_focused: Target = :ground

pub fn press(event: PointerEvent) {
  if event.button != 0 { return }
  @pointers.press(event)
  point(event)
  if @pointers.count() == 1 { @hand.press() } else { let_go() }
}

pub fn move(event: PointerEvent) {
  _ = @pointers.move(event)
  point(event)
}

pub fn lift(event: PointerEvent) {
  if event.button != 0 { return }
  point(event)
  release(@pointers.lift(event))
}

pub fn cancel(event: PointerEvent) {
  @pointers.cancel(event)
  let_go()
}

pub fn leave() { @hand.over = :ground }

pub fn let_go() { @hand.held = :ground }

// A right click narrows a walkway. A finger that rests before it drags sends the same event.
pub fn narrow(event: PointerEvent) {
  if event.touch { return }
  point(event)
  @pointers = gestures.Pointers.new()
  let_go()
  if @hand.over is :holder(from) { session.move(from, :spare) }
}

// From the keyboard, the focus stands in for the pointer, and Enter for a tap.
pub fn focus(target: Target, at: Vec2) {
  (@hand.over, @hand.at, @last_focused) = (target, at, target)
}

pub fn tap(target: Target) {
  @hand.over = target
  @hand.press()
  release(true)
}

fn release(is_tap: Bool) {
  if is_tap and session.is_hunting and @hand.held is :place(place) {
    let_go()
    return session.change_side(place)
  }

  chosen = @hand.release(session.current, is_tap) catch refusal { return session.refuse(refusal) }

  if chosen is some(it) { session.move(it.from, it.to) }
}

fn point(event: PointerEvent) {
  aim = Aim {
    pixel: vec2(F32(event.x), F32(event.y)),
    is_on_pile: is_on("#spare-pile", event),
    focused: if is_on(".unnamed:focus-visible", event) { @last_focused } else { none },
  }

  @hand.at = session.framing.to_town(aim.pixel)
  @hand.over = target_of(aim, patches.layout, patches.names)
}

fn is_on(selector: Str, event: PointerEvent) -> Bool {
  box = page.rect(selector) else return false
  0.0 <= event.client_x - box.x <= box.width and 0.0 <= event.client_y - box.y <= box.height
}
