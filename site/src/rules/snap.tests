import ./plan { Plan }
import ./samples { brass, oak, to_mill }
import ./wheel { great_wheel }

expect settle(Works.bare(), oak(20, 390, 350)) == village.post(:mill)
expect settle(Works.bare(), oak(20, 785, 390)) == Point { x: 760, y: 390 }
expect settle(Works.bare(), brass(20, 785, 390)) == Point { x: 785, y: 390 }

test "a wheel held near the great wheel meshes with it, from any side" {
  for degrees in 0..360 {
    held = Wheel { at: step(great_wheel.at, F64(degrees).to_radians(), 170.0), teeth: 15 }
    expect Wheel { ..held, at: settle(Works.bare(), held) }.meshes_with(great_wheel)
  }
}

test "a gap can be bridged on either side, by a wheel that's large enough" {
  works = Works(Plan { wheels: [to_mill[0]] })
  expect bridges(works, oak(15, 0, 0)) == []
  spots = bridges(works, oak(20, 0, 0))
  expect spots == [Point { x: 440, y: 391 }, Point { x: 456, y: 321 }]
  expect settle(works, oak(20, 445, 300)) == spots[1]
  expect bridges(Works(Plan { wheels: to_mill }), oak(20, 0, 0)) == []
}

test "each of two wheels on a shaft can be pointed at" {
  wheels = [oak(40, 0, 0), brass(8, 0, 0)]
  expect wheel_under(wheels, Point { x: 5, y: 0 }) == wheels[1]
  expect wheel_under(wheels, Point { x: 60, y: 0 }) == wheels[0]
  expect wheel_under(wheels, Point { x: 90, y: 0 }) is none
}
