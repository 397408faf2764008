// Where the tags and the names are in the window, for drawing them and for pointing at them.
import ../layout { Patch }
import ./evening
import ./session

// The tags' numbers change on each beat, but things are laid out again only if their places do.
live tagged = evening.tags.map(tag => tag.place)

pub live tags: Map<Size, Patch> =
  layout.tag_patches(session.current, session.framing, @tagged, is_hunting: session.is_hunting)

pub live names: Map<Size, Patch> = layout.name_patches(
  session.current,
  session.framing,
  @tags.values(),
  is_hunting: session.is_hunting,
)
