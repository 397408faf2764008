import ./lessons { Lesson }

// Whether two paths meet away from their ends, found by solving for where their lines meet. The
// proofs take `crosses` at its word, so this is what checks it.
pub fn meet_midway(one: Segment, other: Segment) -> Bool {
  (a, b, apart) = (one.end - one.start, other.end - other.start, other.start - one.start)
  determinant = a.x * b.y - a.y * b.x
  if determinant == 0 { return false }
  along_one = (apart.x * b.y - apart.y * b.x) / determinant
  along_other = (apart.x * a.y - apart.y * a.x) / determinant
  0.001 < along_one < 0.999 and 0.001 < along_other < 0.999
}

test "any two walkways that could be drawn cross just if they meet away from their ends" {
  paths = each(Lesson.all).town().paths
  expect paths.any(one => paths.any(other => meet_midway(one, other)))
  for one in paths {
    for other in paths { expect one.crosses(other) == meet_midway(one, other) }
  }
}
