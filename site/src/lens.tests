import ./lessons { Lesson }

test "every place is in the window, clear of the panels, and under the pointer that's on it" {
  town = each(Lesson.all).town()
  window = each(vec2(1440, 900), vec2(1366, 620), vec2(390, 800))
  lens = Lens(town, window)
  for site in town.sites {
    pixel = lens.to_window(site.at)
    expect 10 < pixel.x < window.x - 10 and 100 < pixel.y < window.y - 100
    expect (lens.to_town(pixel) - site.at).length() < 0.01
  }
}

test "each layout of the panels is picked in the windows that it's for" {
  (width, height, panels) = each(
    (559, 320, Panels.stacked),
    (720, 720, Panels.stacked),
    (560, 320, Panels.tight_sideways),
    (640, 280, Panels.sideways),
    (839, 500, Panels.sideways),
    (1400, 359, Panels.sideways),
    (840, 360, Panels.low),
    (839, 501, Panels.narrow),
    (1001, 501, Panels.long_remark),
    (1000, 501, Panels.roomy),
    (1400, 900, Panels.roomy),
  )

  expect panels_in(vec2(F32(width), F32(height))) == panels
}
