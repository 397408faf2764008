// The words and numbers that lie over the town. They're buttons for the sake of the keyboard, and
// the pointer goes straight through them.
import shading { Vec2, vec2 }
import ../town { Site, plaza_radius }
import ./pointer
import ./session

pub view Labels() {
  <div
    class="labels"
    class.small={session.framing.scale < 4.5}
    class.tiny={session.framing.scale < 3.5}
  >
    for id in session.current.open_walkways() { <WalkwayLabel id={id}/> }
    for place in 0..session.current.town.sites.size { <PlaceLabel place={place}/> }
  </div>
}

// A marked walkway is always full, so it shows only its width.
view WalkwayLabel(id: Size) {
  flow = session.current.flow
  walkway = flow.network.walkways.get(id) else return
  at = session.framing.to_window(session.current.town.paths[id].middle())
  is_marked = flow.marked.has(id)

  <button
    class="plain walkway"
    aria-label={session.current.town.walkway_name(id)}
    aria-description="Carries {flow.loads[id]} of {walkway.width}{if is_marked { ", on the line" } else { "" }}"
    on.focus={pointer.focus(:holder(:walkway(id)), session.framing.to_town(at))}
    on.click={pointer.tap(:holder(:walkway(id)))}
    on.keydown={resize_by_key(id, event)}
    class.marked={is_marked}
    class.full={flow.loads[id] == walkway.width}
    style.left="{at.x}px"
    style.top="{at.y}px"
  >
    if not is_marked { <small>"{flow.loads[id]}/"</small> }
    "{walkway.width}"
  </button>
}

// With Ctrl or Command, these keys zoom the page.
fn resize_by_key(id: Size, event: KeyEvent) {
  if event.ctrl or event.meta { return }
  if event.key is "+" | "=" { session.move(:spare, :walkway(id)) }
  if event.key == "-" { session.move(:walkway(id), :spare) }
}

view PlaceLabel(place: Size) {
  site = session.current.town.sites.get(place) else return
  at = name_position(site)

  <button
    class="plain place {site.kind.name}"
    on.focus={pointer.focus(:place(place), site.at)}
    on.click={pointer.tap(:place(place))}
    style.left="{at.x}px"
    style.top="{at.y}px"
  >
    {site.name}
  </button>
}

// A name goes above or below its place, whichever is farther from the walkways.
fn name_position(site: Site) -> Vec2 {
  middle = session.framing.to_window(site.at)
  drop = vec2(0, plaza_radius * session.framing.scale + 11)
  if room_around(middle - drop) > room_around(middle + drop) {
    middle - drop
  } else {
    middle + drop
  }
}

fn room_around(pixel: Vec2) -> F32 {
  (point, paths) = (session.framing.to_town(pixel), session.current.town.paths)
  session.current.open_walkways().map(id => paths[id].distance_to(point)).min() else 0
}
