// Whether the GPU has been told where this crowd has each fan.
pub fn has_cues_for(fans: Fans, crowd: Crowd) -> Bool { fans.words.read() == cues.for_crowd(crowd) }
