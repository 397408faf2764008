import ./rules/flow { Flow }
import ./town { stadium_radii }

fn marked_names(lesson: Lesson) -> List<Text> {
  town = lesson.town()
  Flow(town.network).marked.map(id => town.walkway_name(id))
}

expect Lesson.all.map(lesson => Flow(lesson.town().network).total) == [17, 9, 16, 12, 20]

test "no two of a town's walkways cross" {
  town = each(Lesson.all).town()
  open = List.filled_by(town.paths.size, id => id).filter(id => town.network.walkways[id].width > 0)
  for one in open {
    expect not open.any(other => town.paths[one].crosses(town.paths[other]))
  }
}

test "no walkway that could be drawn passes through a place, or the wrong way through a gate" {
  town = each(Lesson.all).town()
  for id, walkway in town.network.walkways {
    (path, start, end) = (town.paths[id], town.sites[walkway.from], town.sites[walkway.to])
    expect start.kind != :stadium and end.kind != :station
    expect town.place_at(path.start) == walkway.from and town.place_at(path.end) == walkway.to
    for step in 0..100 {
      point = path.start.mix(path.end, F32(step) / 100)
      expect ((point - town.stadium()) / stadium_radii).length() > 1
      passed = town.place_at(point) else continue
      expect passed == walkway.from or passed == walkway.to
    }
  }
}

test "no bridge is on Riverside's line" {
  expect marked_names(:riverside) == [
    "South to Tannery",
    "Market to Quay",
    "Fountain to Quay",
    "Fountain to Wharf",
    "Mill to Quay",
    "Chapel to Bandstand",
  ]
}

test "the one bridge is all of its town's line" {
  expect marked_names(:one_bridge) == ["Quay to Statue"]
}

test "three walkways go the wrong way" {
  flow = Flow(Lesson.wrong_way.town().network)
  expect flow.network.walkways.count(
    it => it.width > 0 and flow.is_near[it.to] and not flow.is_near[it.from]
  ) == 3
}
