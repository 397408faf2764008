// Whether the GPU has been told where this crowd has each fan.
pub fn has_cues_for(fans: Fans, crowd: Crowd) -> Bool { fans.words.read() == cues.for_crowd(crowd) }

// Where each fan is drawn.
pub fn positions(fans: Fans) -> List<Vec2> { fans.dots.read().map(dot => dot.at) }
