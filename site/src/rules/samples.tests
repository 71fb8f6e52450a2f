// Wheels and layouts that several tests use.
import ./ratio { Teeth }
import ./wheel { Coordinate, Point, Wheel }

pub fn oak(teeth: Teeth, x: Coordinate, y: Coordinate) -> Wheel {
  Wheel { at: Point { x, y }, teeth }
}

pub fn brass(teeth: Teeth, x: Coordinate, y: Coordinate) -> Wheel {
  Wheel { at: Point { x, y }, teeth, material: :brass }
}
