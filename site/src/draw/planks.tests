import ../helpers/names { walkway }

test "a plank flies from where the width was to where it is" {
  before = Puzzle(:village)
  (from, to) = (walkway(before, "Upper", "Market"), walkway(before, "Lower", "Pond"))
  var after = Puzzle(:village)
  after.move(:walkway(from), :walkway(to))
  [flight] = flights_between(before.flow.network, after.flow.network) else panic("one should fly")
  expect flight.plank(before.town, Vec2.zero()).at == vec2(48, 23.5)
  expect Flight { ..flight, age: 1 }.plank(before.town, Vec2.zero()).at == vec2(47, 62)
}
