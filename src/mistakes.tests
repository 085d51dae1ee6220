test "two characters are look-alikes only if one group has both" {
  look_alikes = LookAlikes { groups: [[0, 1], [1, 2]] }
  expect look_alikes.mistaken_for(0) == [1]
  expect look_alikes.mistaken_for(1) == [0, 2]
  expect look_alikes.mistaken_for(3) == []
}
