import ./helpers/models { meet_midway }
import ./lessons { Lesson }

test "any two walkways that could be drawn cross just if they meet away from their ends" {
  paths = each(Lesson.all).town().paths
  expect paths.any(one => paths.any(other => meet_midway(one, other)))
  for one in paths {
    for other in paths { expect one.crosses(other) == meet_midway(one, other) }
  }
}
