import ./ratio { Teeth }
import ./samples { brass, oak, to_mill, whole_town }
import ./wheel { great_wheel }

expect settle(Works.bare(), oak(20, 390, 350)) == village.post(:mill)
expect settle(Works.bare(), oak(20, 785, 390)) == Point { x: 760, y: 390 }
expect settle(Works.bare(), brass(20, 785, 390)) == Point { x: 785, y: 390 }

test "a wheel held near the great wheel meshes with it, from any side" {
  for degrees in 0..360 {
    held = Wheel { at: step(great_wheel.at, F64(degrees).to_radians(), 170.0), teeth: 15 }
    expect Wheel { ..held, at: settle(Works.bare(), held) }.meshes_with(great_wheel)
  }
}

test "a gap can be bridged on either side, by a wheel that's large enough" {
  works = Works(Plan { wheels: [to_mill[0]] })
  expect bridges(works, oak(15, 0, 0)) == []
  spots = bridges(works, oak(20, 0, 0))
  expect spots == [Point { x: 440, y: 391 }, Point { x: 456, y: 321 }]
  expect settle(works, oak(20, 445, 300)) == spots[1]
  expect bridges(Works(Plan { wheels: to_mill }), oak(20, 0, 0)) == []
}

// Building the works for every gap here would run far past the test's time limit.
test "the rings are found quickly on a crowded green" {
  // A field of turning oak and brass wheels lies beside a still one, with a narrow lane between.
  var wheels = List<Wheel>()
  for column in 0..13 {
    for row in 0..23 {
      (x, y) = (736 + column * 32 + if column > 3 { 16 } else { 0 }, 38 + row * 32)
      for wheel in [oak(8, x, y), brass(8, x, y)] {
        if room.obstacle(wheel, wheels) is none { wheels.push(wheel) }
      }
    }
  }

  works = Works(Plan { wheels })
  for teeth in [20, 24, 30, 40, 48] {
    expect bridges(works, oak(teeth, 0, 0)) + bridges(works, brass(teeth, 0, 0)) == []
  }
}

test "each of two wheels on a shaft can be pointed at" {
  wheels = [oak(40, 0, 0), brass(8, 0, 0)]
  expect wheel_under(wheels, Point { x: 5, y: 0 }) == wheels[1]
  expect wheel_under(wheels, Point { x: 60, y: 0 }) == wheels[0]
  expect wheel_under(wheels, Point { x: 90, y: 0 }) is none
}

test "either of two stacked wheels is sold by its own teeth" (lower: Teeth, upper: Teeth) {
  plan = Plan { wheels: [oak(lower, 0, 0), brass(upper, 0, 0)] }
  for wheel in plan.wheels {
    // An oak wheel is hidden by a brass one of just the same size.
    seen = if lower == upper { plan.wheels[1] } else { wheel }
    expect sale_at(plan, Point { x: wheel.radius() + 4, y: 0 }) == some(:remove_wheel(seen))
  }
}

test "a flywheel is sold by any point of its tire, on any shaft of the town" {
  for at in whole_town().shafts() {
    plan = Plan { ..whole_town(), flywheels: [at] }
    for degrees in 0..360 by 5 {
      for radius in [21.0, 27.0, 33.0] {
        pointer = step(at, F64(degrees).to_radians(), radius)
        expect sale_at(plan, pointer) == some(:remove_flywheel(at))
      }
    }
  }
}

test "a flywheel is lifted and put down by its tire, which doesn't hide the next shaft" {
  (own, next) = (oak(8, 100, 100), oak(8, 132, 100))
  plan = Plan { wheels: [own, next], flywheels: [own.at] }
  tire = Point { x: 70, y: 100 }
  expect flywheel_under(plan, tire) == own.at and shaft_under(plan, tire) == own.at
  expect shaft_under(plan, next.at) == next.at

  beyond = Point { x: 145, y: 100 }
  expect flywheel_under(plan, beyond) is none and shaft_under(plan, beyond) == next.at
  expect shaft_under(plan, great_wheel.at) is none
}
