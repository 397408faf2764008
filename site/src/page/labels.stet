// The words and numbers that lie over the town.
import shading { Vec2, vec2 }
import ../town { Site, plaza_radius }
import ./session

pub view Labels() {
  <div class="labels" class.small={session.framing.scale < 4.5}>
    for id in session.current.open_walkways() { <WalkwayLabel id={id}/> }
    for place in 0..session.current.town.sites.size { <PlaceLabel place={place}/> }
  </div>
}

// A marked walkway is always full, so it shows only its width.
view WalkwayLabel(id: Size) {
  flow = session.current.flow
  walkway = flow.network.walkways.get(id) else return
  at = session.framing.to_window(session.current.town.paths[id].middle())
  is_marked = flow.marked.has(id)

  <span
    class="walkway"
    class.marked={is_marked}
    class.full={flow.loads[id] == walkway.width}
    style.left="{at.x}px"
    style.top="{at.y}px"
  >
    if not is_marked { <small>"{flow.loads[id]}/"</small> }
    "{walkway.width}"
  </span>
}

view PlaceLabel(place: Size) {
  site = session.current.town.sites.get(place) else return
  at = name_position(site)

  <span class="place {site.kind.name}" style.left="{at.x}px" style.top="{at.y}px">{site.name}</span>
}

// A name goes below its place, unless a walkway is there and none is above.
fn name_position(site: Site) -> Vec2 {
  middle = session.framing.to_window(site.at)
  drop = vec2(0, plaza_radius * session.framing.scale + 11)
  if is_clear(middle - drop) and not is_clear(middle + drop) {
    middle - drop
  } else {
    middle + drop
  }
}

fn is_clear(pixel: Vec2) -> Bool {
  session.current.walkway_at(session.framing.to_town(pixel), 3) is none
}
