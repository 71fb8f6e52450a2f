// Toothed wheels, and how two of them touch.
import json { Json }
import ./ratio { Teeth }

pub type Coordinate = Int where -10_000 <= it <= 10_000
pub data Point { x: Coordinate, y: Coordinate }

pub fn Point.near(x: F64, y: F64) -> Point {
  Point {
    x: x.round().to_int_clamped(-10_000, 10_000),
    y: y.round().to_int_clamped(-10_000, 10_000),
  }
}

pub fn Point.squared_distance(self, other: Point) -> Int {
  (across, down) = (@x - other.x, @y - other.y)
  across * across + down * down
}

pub fn Point.is_within(self, distance: Int, other: Point) -> Bool {
  @squared_distance(other) < distance * distance
}

// The direction of another point, in radians.
pub fn Point.bearing_of(self, other: Point) -> F64 { F64(other.y - @y).atan2(F64(other.x - @x)) }

// Oak wheels lie low and brass ones ride above them, so each meshes only with its own kind.
pub type Material = oak | brass

// Wheels at the same point are fixed to the same shaft.
pub data Wheel { at: Point, teeth: Teeth, material: Material = :oak }

// The donkey walks inside this one, and everything else is driven from its rim.
pub const great_wheel = Wheel { at: Point { x: 600, y: 390 }, teeth: 60 }

// This takes in a flywheel's tire, which is wider than the smallest wheels.
pub const flywheel_reach = 35

// How far from a perfect fit two wheels may be, and still mesh.
const play = 2

// All teeth are the same size, so a wheel's radius follows from their number.
pub fn Wheel.radius(self) -> Int { @teeth * 2 }

pub fn Wheel.meshes_with(self, other: Wheel) -> Bool {
  // The train's claims and its slow model both rely on this, so it's stated again from the teeth.
  spec fit = 2 * (@teeth + other.teeth)
  spec across = @at.x - other.at.x
  spec down = @at.y - other.at.y
  spec do_rims_meet = (fit - 2) * (fit - 2) <= across * across + down * down < (fit + 2) * (fit + 2)
  claim result == (@material == other.material and do_rims_meet)

  reach = @radius() + other.radius()
  @material == other.material
    and @at.is_within(reach + play, other.at)
    and not @at.is_within(reach - play, other.at)
}

pub Point is Json
pub Material is Json
pub Wheel is Json
