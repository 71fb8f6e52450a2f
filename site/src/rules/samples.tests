// Wheels and layouts that several tests use.
import ./ratio { Teeth }
import ./wheel { Coordinate, Point, Wheel }

pub fn oak(teeth: Teeth, x: Coordinate, y: Coordinate) -> Wheel {
  Wheel { at: Point { x, y }, teeth }
}

pub fn brass(teeth: Teeth, x: Coordinate, y: Coordinate) -> Wheel {
  Wheel { at: Point { x, y }, teeth, material: :brass }
}

// These turn the millstone at ×3, the press at ×3/2 and the saw at ×10.
pub const to_mill: List<Wheel> = [oak(20, 378, 340), oak(20, 440, 390)]
pub const to_press: List<Wheel> = [oak(40, 850, 420), oak(20, 755, 348)]

pub const to_saw: List<Wheel> = [
  oak(20, 690, 258),
  oak(12, 742, 221),
  brass(40, 742, 221),
  brass(20, 850, 170),
]
