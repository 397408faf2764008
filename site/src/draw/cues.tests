import ../helpers/samples { network_of }

test "each fan's cue says where the crowd has it" {
  var crowd = Crowd(network_of([(2, 6, 1), (1, 2, 3)]), [1, 2])
  for _ in 0..14 { crowd.alight(1) }
  for _ in 0..5 { crowd.beat([1, 3]) }
  cues = for_crowd(crowd)[..15].map(unpack)
  expect cues[0] == Cue { activity: :inside, origin: 1, spot: 1, rank: 0 }
  expect cues[5] == Cue { activity: :waiting, origin: 1, spot: 2, rank: 3 }
  expect (cues[11].activity, cues[11].spot, cues[11].step(), cues[11].lane()) == (:walking, 1, 1, 2)
  expect cues[14].activity == :on_train
}

test "no two fans in a row share a lane, or walk beside the walkway" {
  width = each(1..=12)
  (size, first) = (each(1..=width), each(0, 7, 500))
  row = List.filled_by(size, k => Size(first + k))
  lanes = List.filled_by(size, k => lane_of(row, k, width))
  expect Set.of(lanes).size == size and lanes.all(lane => 0 <= lane < width)
}
