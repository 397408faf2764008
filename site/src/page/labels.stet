// The words and numbers that lie over the town. All but the tags are buttons, for the sake of the
// keyboard. The pointer goes straight through them, and target.stet works out what it's on.
import ../layout { Patch }
import ../name_layout { name_position }
import ../tags { Tag }
import ./evening
import ./patches
import ./pointer
import ./session

pub view Labels() {
  <div class="labels" style.font-size="{patches.layout.font_size()}px">
    for tag in evening.tags {
      patch = patches.tags.get(tag.place) else continue
      <PlaceTag tag={tag} patch={patch}/>
    }
    for id in session.current.open_walkways() { <WalkwayLabel id={id}/> }
    for place in 0..session.current.town.sites.size {
      <PlaceLabel place={place} patch={patches.names.get(place)}/>
    }
  </div>
}

table Crossing | words: Str {
  uncrossed    | ""
  marked       | ", on the line"
  counted      | ", on your line"
  backward     | ", crosses your line backward and counts for nothing"
}

fn crossing_of(id: Size) -> Crossing {
  line = session.line
  if line.backward.has(id) { return :backward }
  if not line.marked.has(id) { return :uncrossed }
  if line.is_students { :counted } else { :marked }
}

// A walkway on the bright line is always full, so it shows only its width.
view WalkwayLabel(id: Size) {
  flow = session.current.flow
  walkway = flow.network.walkways.get(id) else return
  at = session.framing.to_window(session.current.town.paths[id].middle())
  crossing = crossing_of(id)

  <button
    class="plain walkway {crossing.name}"
    aria-label={session.current.town.walkway_name(id)}
    aria-description="Carries {flow.loads[id]} of {walkway.width}{crossing.words}"
    on.focus={pointer.focus(:holder(:walkway(id)), session.framing.to_town(at))}
    on.click={pointer.tap(:holder(:walkway(id)))}
    on.keydown={resize_by_key(id, event)}
    class.full={flow.loads[id] == walkway.width}
    style.left="{at.x}px"
    style.top="{at.y}px"
  >
    if crossing != :marked { <small>"{flow.loads[id]}/"</small> }
    "{walkway.width}"
  </button>
}

// With Ctrl or Command, these keys zoom the page.
fn resize_by_key(id: Size, event: KeyEvent) {
  if event.ctrl or event.meta { return }
  if event.key is "+" | "=" { session.move(:spare, :walkway(id)) }
  if event.key == "-" { session.move(:walkway(id), :spare) }
}

// A name that has no patch is shown only while it has the focus.
view PlaceLabel(place: Size, patch: Patch?) {
  site = session.current.town.sites.get(place) else return
  at = patch?.middle else name_position(patches.layout, site)
  line = session.line
  is_behind: Bool? = if line.is_students { line.is_near.get(place) == true } else { none }

  <button
    class="plain place {site.kind.name}"
    class.unnamed={patch is none}
    class.behind={is_behind == true}
    aria-description={is_behind.map(it => if it { "Behind your line" } else { "Beyond your line" })}
    on.focus={pointer.focus(:place(place), site.at)}
    on.click={pointer.tap(:place(place))}
    style.left="{at.x}px"
    style.top="{at.y}px"
  >
    {site.name}
  </button>
}

// A string ties it to its place, since on a phone it may be nearer to another.
view PlaceTag(tag: Tag, patch: Patch) {
  site = session.current.town.sites.get(tag.place) else return
  home = session.framing.to_window(site.at)

  <svg class="string" class.cut-off={tag.reason == :cut_off} aria-hidden="true">
    <line x1={home.x} y1={home.y} x2={patch.middle.x} y2={patch.middle.y}/>
    <circle cx={home.x} cy={home.y} r="2.5"/>
  </svg>
  <p
    class="tag"
    class.cut-off={tag.reason == :cut_off}
    role="note"
    aria-label="At {site.name}"
    style.left="{patch.middle.x}px"
    style.top="{patch.middle.y}px"
    style.width="{patch.size.x}px"
    style.height="{patch.size.y}px"
  >
    <b>{tag.waiting.with_commas()}</b>" {tag.reason.words}"
  </p>
}
