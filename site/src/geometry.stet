// Distances to simple shapes, for the rules and the shaders alike.
import shading { Vec2, saturate }

pub data Segment { start: Vec2, end: Vec2 }

pub fn Segment.length(self) -> F32 { (@end - @start).length() }

pub fn Segment.heading(self) -> Vec2 { (@end - @start).normalize_or_zero() }

pub fn Segment.middle(self) -> Vec2 { @start.mix(@end, 0.5) }

// How far along the segment its nearest point is, from 0 to 1.
pub fn Segment.progress_at(self, point: Vec2) -> F32 {
  saturate((point - @start).dot(@end - @start) / max((@end - @start).length_squared(), 0.0001))
}

pub fn Segment.distance_to(self, point: Vec2) -> F32 {
  (point - @start.mix(@end, @progress_at(point))).length()
}

// Segments that only meet at an end don't cross.
pub fn Segment.crosses(self, other: Segment) -> Bool {
  @separates(other.start, other.end) and other.separates(@start, @end)
}

fn Segment.separates(self, one: Vec2, other: Vec2) -> Bool {
  @heading().cross(one - @start) * @heading().cross(other - @start) < -0.01
}
