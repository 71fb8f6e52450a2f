// What stands on the green besides the works. None of it is in a wheel's way, so it gives way.
import ../rules/plan { Plan }
import ../rules/rank { Rank }
import ../rules/wheel { Coordinate, Point, flywheel_reach }

// Each is drawn within its `reach` of its place, once the town has this many charters.
pub table Kind | reach: Int | charters: Int {
  tree         | 31         | 0
  olive        | 31         | 0
  home         | 40         | 0
  stall        | 34         | 1
  well         | 28         | 1
  town_hall    | 56         | 2
  townhouse    | 44         | 2
  lamp         | 22         | 2
  cathedral    | 100        | 3
  statue       | 46         | 3
  boat         | 26         | 3
}

pub data Landmark { kind: Kind, key at: Point }

fn landmark(kind: Kind, x: Coordinate, y: Coordinate) -> Landmark {
  Landmark { kind, at: Point { x, y } }
}

const all: List<Landmark> = [
  landmark(:home, 52, 320), landmark(:home, 88, 382),
  landmark(:tree, 590, 37), landmark(:tree, 795, 41), landmark(:tree, 838, 55),
  landmark(:tree, 34, 684), landmark(:tree, 92, 696), landmark(:tree, 262, 739),
  landmark(:tree, 1172, 734), landmark(:tree, 790, 749),
  landmark(:olive, 1150, 374), landmark(:olive, 1178, 434), landmark(:olive, 1140, 479),
  landmark(:olive, 1108, 279),
  landmark(:stall, 975, 252), landmark(:stall, 1044, 252), landmark(:stall, 1058, 520),
  landmark(:stall, 901, 746), landmark(:well, 170, 402),
  landmark(:town_hall, 180, 706), landmark(:townhouse, 724, 48), landmark(:townhouse, 48, 252),
  landmark(:townhouse, 656, 736),
  landmark(:lamp, 25, 425), landmark(:lamp, 250, 388), landmark(:lamp, 905, 70),
  landmark(:lamp, 575, 756),
  landmark(:cathedral, 110, 104), landmark(:statue, 1156, 552), landmark(:boat, 1152, 140),
]

// This takes in the tips of a wheel's teeth.
const tooth_reach = 5

pub fn standing(plan: Plan, rank: Rank) -> List<Landmark> {
  all.filter(it => it.kind.charters <= rank.charters and not it.is_covered(plan))
}

fn Landmark.is_covered(self, plan: Plan) -> Bool {
  plan.wheels.any(wheel => wheel.at.is_within(wheel.radius() + tooth_reach + @kind.reach, @at))
    or plan.flywheels.any(at => at.is_within(flywheel_reach + @kind.reach, @at))
}
