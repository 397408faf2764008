import ../helpers/samples { network_of }

// Ten fans are at a station, with a wide walkway and then a narrow one ahead of them.
fn ten_fans() -> Crowd {
  var crowd = Crowd(network_of([(0, 2, 3), (2, 6, 1)]), [2, 1])
  for _ in 0..10 { crowd.alight(0) }
  crowd
}

test "a walkway admits no more than its width, and the rest wait their turn" {
  var crowd = ten_fans()
  for _ in 0..4 { crowd.beat([99, 99]) }
  expect crowd.walking == [[[6, 7, 8], [9]], [[1]]]
  expect crowd.queues[2] == [2, 3, 4, 5]
  expect crowd.queues[6] == [0]
}

test "narrowing a walkway sends its outer lane back" {
  var crowd = ten_fans()
  for _ in 0..2 { crowd.beat([3, 0]) }
  crowd.adapt_to(network_of([(0, 2, 2), (2, 6, 2)]))
  expect crowd.walking[0] == [[0, 1], [3, 4]]
  expect crowd.queues[0] == [6, 7, 8, 9, 2, 5]
}

test "closing the last walkway lets nobody in early, and leaves the one before it alone" {
  var crowd = ten_fans()
  for _ in 0..4 { crowd.beat([3, 1]) }
  crowd.adapt_to(network_of([(0, 2, 4), (2, 6, 0)]))
  expect crowd.walking == [[[6, 7, 8], [9]], [[]]]
  expect crowd.queues[2] == [2, 3, 4, 5, 1]
  expect crowd.queues[6] == [0]
}

test "the trains bring eighty thousand fans and no more" {
  var crowd = ten_fans()
  for _ in 0..80_000 { crowd.alight(1) }
  expect (crowd.on_trains(), crowd.queues[1].size) == (0, 79_990)
}
