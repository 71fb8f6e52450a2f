import ./samples { brass, oak }

expect Plan {}.price() == 0
expect Plan { wheels: [oak(20, 0, 0)] }.price() == 7 + 2

test "a second wheel on a shaft doesn't pay for the shaft again" {
  expect Plan { wheels: [oak(20, 0, 0), brass(48, 0, 0)] }.price() == 7 + 58 + 2
}

test "a machine's shaft has its own price" {
  expect Plan { wheels: [oak(20, 850, 170)] }.price() == 7 + 250
}

test "a cam comes on top of its clutch" {
  plan = Plan {}.after(:couple(:mill, :clutch(true))).after(:couple(:saw, :cam([true; 6])))
  expect plan.price() == 40 + 120
}

test "a flywheel is sold with the last wheel on its shaft" {
  (low, high) = (oak(20, 0, 0), brass(48, 0, 0))
  plan = Plan { wheels: [low, high], flywheels: [low.at] }.after(:remove_wheel(low))
  expect plan.price() == 58 + 2 + 600
  expect plan.after(:remove_wheel(high)) == Plan {}
}
