import ./lessons { Lesson }

test "every place is in the window, clear of the panels, and under the pointer that's on it" {
  town = each(Lesson.all).town()
  window = each(vec2(1440, 900), vec2(1366, 620), vec2(390, 800))
  lens = Lens(town, window)
  for site in town.sites {
    pixel = lens.to_window(site.at)
    expect 10 < pixel.x < window.x - 10 and 100 < pixel.y < window.y - 100
    expect (lens.to_town(pixel) - site.at).length() < 0.01
  }
}
