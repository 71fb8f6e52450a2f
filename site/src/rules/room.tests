import ./samples { brass, oak }

expect first_obstacle([oak(20, 440, 390)]) is none
expect first_obstacle([oak(20, 39, 390)]) == :edge
expect first_obstacle([oak(20, 700, 741)]) == :edge
expect first_obstacle([oak(8, 600, 390)]) == :donkey
expect first_obstacle([oak(20, 440, 390), brass(30, 440, 390)]) == :donkey
expect first_obstacle([oak(20, 225, 380)]) == :house(:mill)
expect first_obstacle([oak(8, 378, 350)]) == :post(:mill)

test "wheels of a kind either mesh or keep clear" {
  at_distance = [0, 77, 78, 81, 82, 88, 89].map(
    gap => obstacle(oak(20, 650 + gap, 100), [oak(20, 650, 100)]) is none
  )
  expect at_distance == [false, false, true, true, false, false, true]
}

test "brass passes over oak, but their shafts need room" {
  expect obstacle(brass(20, 680, 100), [oak(20, 650, 100)]) is none
  expect obstacle(brass(20, 660, 100), [oak(20, 650, 100)]) == :shaft
}

test "the largest wheel fits on every machine's shaft" (machine: Machine) {
  expect obstacle(Wheel { at: village.post(machine), teeth: 48 }, []) is none
}
