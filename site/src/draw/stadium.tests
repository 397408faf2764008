test "the players and the ball stay on the grass" {
  setting = Setting {
    time: F32(each(0..60)) * 59.3,
    pixel: 0.1,
    stadium: vec2(100, 40),
    river_x: 0,
  }

  expect figures(setting).all(it => box_distance(it.at - setting.stadium, half_pitch) < 0.5)
}
