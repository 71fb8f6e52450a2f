// Finds what someone means by pointing at a spot. These only propose, and `Works` decides.
import ./plan { Change, Plan }
import ./room
import ./village { Machine }
import ./wheel { Point, Wheel, flywheel_reach }
import ./works { Works }

// How far the pointer may be from a shaft, or from a place to mesh, and still be drawn to it.
const shaft_reach = 24
const mesh_reach = 36

// Where to put a wheel that's held at `held.at`. A shaft comes first, and then a gap to bridge.
pub fn settle(works: Works, held: Wheel) -> Point {
  shafts = works.plan.shafts() + Machine.all.map(village.post)
  if nearest(shafts, held.at, shaft_reach) is some(at) { return at }
  if nearest_with_room(works, held, gaps(works, held)) is some(at) { return at }

  mates = works.train.wheels.filter(other => other.material == held.material)
  if nearest_with_room(works, held, mates.map(mate => beside(mate, held))) is some(at) { return at }
  nearest_with_room(works, held, nooks(mates, mates, held)) else held.at
}

// The places where this wheel would set a still one turning.
pub fn bridges(works: Works, held: Wheel) -> List<Point> {
  gaps(works, held).filter(at => {
    // Most gaps have no room, and that's much quicker to find out than by building the works.
    wheel = Wheel { ..held, at }
    if room.obstacle(wheel, works.plan.wheels) is not none { return false }
    _ = Works(works.plan.after(:add_wheel(wheel))) catch _ { return false }
    true
  })
}

// Where wheels overlap, this is the one whose hub is nearest, or the smaller on a shared shaft.
pub fn wheel_under(wheels: [Wheel], pointer: Point) -> Wheel? {
  under = wheels.filter(wheel => wheel.at.is_within(wheel.radius() + 6, pointer))
  under.min_by(wheel => (wheel.at.squared_distance(pointer), wheel.teeth, wheel.material != :brass))
}

// Flywheels lie above the wheels, and each is sold before the wheels of its shaft.
pub fn sale_at(plan: Plan, pointer: Point) -> Change? {
  if nearest(plan.flywheels, pointer, flywheel_reach) is some(at) { return :remove_flywheel(at) }
  sold = try wheel_under(plan.wheels, pointer)
  if plan.flywheels.has(sold.at) { :remove_flywheel(sold.at) } else { :remove_wheel(sold) }
}

// A flywheel is lifted by whatever would sell it.
pub fn flywheel_under(plan: Plan, pointer: Point) -> Point? {
  if sale_at(plan, pointer) is some(:remove_flywheel(at)) { at } else { none }
}

// A flywheel's tire counts as its shaft, unless the hub of a wheel that's under it is nearer.
pub fn shaft_under(plan: Plan, pointer: Point) -> Point? {
  shafts = [nearest(plan.flywheels, pointer, flywheel_reach), wheel_under(plan.wheels, pointer)?.at]
  shafts.filter_map(at => at).min_by(at => at.squared_distance(pointer))
}

fn nearest(points: [Point], pointer: Point, reach: Int) -> Point? {
  points.filter(at => at.is_within(reach, pointer)).min_by(at => at.squared_distance(pointer))
}

fn nearest_with_room(works: Works, held: Wheel, points: [Point]) -> Point? {
  open = points.filter(at => {
    at.is_within(mesh_reach, held.at)
      and room.obstacle(Wheel { ..held, at }, works.plan.wheels) is none
  })

  nearest(open, held.at, mesh_reach)
}

fn gaps(works: Works, held: Wheel) -> List<Point> {
  mates = works.train.wheels.filter(other => other.material == held.material)
  turning = mates.filter(mate => works.ratio_at(mate.at) is not none)
  nooks(turning, mates.filter(mate => not turning.has(mate)), held)
}

// The places where the held wheel meshes with one of `these` and one of `those` at once.
fn nooks(these: [Wheel], those: [Wheel], held: Wheel) -> List<Point> {
  var found = List<Point>()
  for a in these {
    for b in those {
      (from_a, from_b) = (F64(a.radius() + held.radius()), F64(b.radius() + held.radius()))
      apart = F64(a.at.squared_distance(b.at)).sqrt()
      if a == b or apart > from_a + from_b { continue }

      // This is the law of cosines, for the triangle of the three hubs.
      cosine = (from_a * from_a + apart * apart - from_b * from_b) / (2.0 * from_a * apart)
      turn = cosine.clamp(-1.0, 1.0).acos()
      for side in [-turn, turn] { found.push(step(a.at, a.at.bearing_of(b.at) + side, from_a)) }
    }
  }

  found
}

fn beside(mate: Wheel, held: Wheel) -> Point {
  step(mate.at, mate.at.bearing_of(held.at), F64(mate.radius() + held.radius()))
}

fn step(from: Point, bearing: F64, distance: F64) -> Point {
  Point.near(F64(from.x) + distance * bearing.cos(), F64(from.y) + distance * bearing.sin())
}
