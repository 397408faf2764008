fn corridor(first: Width, second: Width, spare: Size) -> Network {
  Network(
    [:station, :junction, :stadium],
    [Walkway { from: 0, to: 1, width: first }, Walkway { from: 1, to: 2, width: second }],
    spare,
  )
}

test "width moves between walkways and the spare pile, and the budget stays" {
  var network = corridor(5, 2, 1)
  expect network.move_width(:walkway(0), :walkway(1))
  expect network.move_width(:spare, :walkway(1))
  expect network == corridor(4, 4, 0)
  expect network.budget == 8
}

test "width can't come from an empty holder, or go to a full one" {
  var network = corridor(12, 1, 0)
  expect not network.move_width(:spare, :walkway(1))
  expect not network.move_width(:walkway(1), :walkway(0))
  expect not network.move_width(:walkway(1), :walkway(1))
  expect network == corridor(12, 1, 0)
}
