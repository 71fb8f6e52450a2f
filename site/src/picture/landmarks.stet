// What stands on the green besides the works. None of it is in a wheel's way, so it gives way.
import ../rules/plan { Plan }
import ../rules/wheel { Coordinate, Point }

// Each is drawn within its `reach` of its place.
pub table Kind | reach: Int {
  tree         | 31
  olive        | 31
  home         | 40
}

pub data Landmark { kind: Kind, key at: Point }

fn landmark(kind: Kind, x: Coordinate, y: Coordinate) -> Landmark {
  Landmark { kind, at: Point { x, y } }
}

const all: List<Landmark> = [
  landmark(:home, 52, 320), landmark(:home, 88, 382),
  landmark(:tree, 590, 37), landmark(:tree, 785, 41), landmark(:tree, 830, 55),
  landmark(:tree, 34, 684), landmark(:tree, 92, 696), landmark(:tree, 262, 739),
  landmark(:tree, 1172, 734), landmark(:tree, 790, 749),
  landmark(:olive, 1150, 374), landmark(:olive, 1178, 434), landmark(:olive, 1140, 479),
  landmark(:olive, 1108, 279),
]

// These take in the tips of a wheel's teeth, and a flywheel's tire.
const tooth_reach = 5
const flywheel_reach = 35

pub fn standing(plan: Plan) -> List<Landmark> { all.filter(it => not it.is_covered(plan)) }

fn Landmark.is_covered(self, plan: Plan) -> Bool {
  plan.wheels.any(wheel => wheel.at.is_within(wheel.radius() + tooth_reach + @kind.reach, @at))
    or plan.flywheels.any(at => at.is_within(flywheel_reach + @kind.reach, @at))
}
