// Where the tags and the names are in the window, for drawing them and for pointing at them.
import ../layout { Layout, Patch }
import ../name_layout { name_patches }
import ../tag_layout { tag_patches }
import ./evening
import ./session

pub live layout = Layout {
  puzzle: session.current,
  lens: session.framing,
  is_hunting: session.is_hunting,
}

// The tags' numbers change on each beat, but things are laid out again only if their places do.
live tagged = evening.tags.map(tag => tag.place)

pub live tags: Map<Size, Patch> = tag_patches(@layout, @tagged)
pub live names: Map<Size, Patch> = name_patches(@layout, @tags.values())
